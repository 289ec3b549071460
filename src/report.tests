import ./layout { Piece }
import ./roller { Roller }
import ./samples {
  alone, assorted, bar_roller, block, box_roller, named, plain, scattered, slotted_square,
  square_without, with_pack, workshop, workshop_with,
}
import ./shape { Orientation }

fn report_on(layout: Layout) -> Text { lines(layout, survey.of(layout)).join("\n") }

test "the report has the yield, the mix, the lanes and each problem" {
  layout = workshop_with([(0, 12, 0), (0, 50, 95), (1, 50, 12), (2, 80, 50)])
  expect report_on(layout) == """
    Roller 100 mm wide and 100 mm around
    Gap 3 mm, strand width 4 mm

    Yield 15.0%
      Product             1,500 mm²
      Scrap in the web    8,400 mm²
      Scrap left behind     100 mm²
      Whole surface      10,000 mm²

    Mix per turn: 4 biscuits
      Square  2  800 mm²
      Bar     1  400 mm²
      Frame   1  300 mm²

    Oven lanes per turn
      Lane 1  1  400 mm²
      Lane 2  0    0 mm²
      Lane 3  2  800 mm²
      Lane 4  1  300 mm²

    Web leaves scrap behind
      Square is under 3 mm from the side, at 12, 0
      Square is under 3 mm from another cut, at 50, 95
      Bar is under 3 mm from another cut, at 50, 12
      100 mm² of scrap stays behind, at 75, 45
      A strand 2.0 mm wide may tear, at 0, 0
      A strand 2.0 mm wide may tear, at 39, 5
    """
}

test "the report has each of the survey's figures and problems" (seed: u64) {
  layout = each(scattered(seed), assorted(seed))
  found = survey.of(layout)
  rows = lines(layout, found).map(line => line.words().list().join(" "))
  areas = found.dough.areas
  expect rows[4..8] == [
    "Product {areas.product.with_commas()} mm²",
    "Scrap in the web {areas.web.with_commas()} mm²",
    "Scrap left behind {areas.loose.with_commas()} mm²",
    "Whole surface {(areas.product + areas.web + areas.loose).with_commas()} mm²",
  ]

  for shape, load in found.production.mix {
    expect rows.has("{layout.shapes[shape].name} {load.count} {load.area.with_commas()} mm²")
  }

  for lane, load in found.production.lanes {
    expect rows.has("Lane {lane + 1} {load.count} {load.area.with_commas()} mm²")
  }

  listed = rows.last_items(found.problems.size)
  expect rows[rows.size - listed.size - 1] == web_verdict(found)
  for index, problem in found.problems {
    expect listed[index].ends_with(", at {problem.x}, {problem.y}")
    expect listed[index].contains(match problem.trouble {
      :overloaded_lane(lane, excess) => "Lane {lane + 1} is {excess.with_commas()} mm² over"
      :overlap(piece) => "{layout.shapes[layout.pieces[piece].shape].name} overlaps"
      :too_close(_) => "under {layout.roller.gap} mm from another cut"
      :near_side(_) => "under {layout.roller.gap} mm from the side"
      :loose_scrap(size) => "{size.with_commas()} mm² of scrap"
      :thin_strand(squared) => "{((F64(squared).sqrt() * 10.0).floor() / 10.0).to_fixed(1)} mm wide"
      :separate_ribbon(size) => "{size.with_commas()} mm² of web"
    })
  }
}

test "dough under two pieces counts once in the yield" {
  text = report_on(workshop_with([(0, 50, 50), (0, 50, 50)]))
  expect text.contains("Yield 4.0%") and text.contains("Square overlaps another cut, at 50, 50")
}

// Surveys one block in the middle of a 20 mm roller that asks for no gap.
fn around_block(width: Int, height: Int) -> (Text, Bool) {
  roller = Roller { width: 20, circumference: 20, gap: 0 }
  var layout = Layout.new(roller, named("Block", block(width, height)))
  layout.add_piece(Piece { shape: 0, x: 10, y: 0 }) catch e { panic("{e.message}") }
  found = survey.of(layout)
  (web_verdict(found), found.is_sound())
}

test "the verdict says what happens to the web" {
  expect around_block(12, 16) == ("Web lifts off whole", true)
  expect around_block(12, 18) == ("Web may tear in places", false)
  expect around_block(14, 10) == ("Web may tear right across", false)
  expect around_block(10, 20) == ("Web is in 2 ribbons", false)
  expect around_block(20, 10) == ("No web continues", false)
  expect around_block(20, 20) == ("No scrap is left", true)
}

test "each ribbon is listed from left to right, but for the leftmost of the largest" {
  expect report_on(bar_roller([15, 40])).lines().last_items(3) == [
    "Web is in 3 ribbons",
    "  200 mm² of web runs as a separate ribbon, at 0, 0",
    "  300 mm² of web runs as a separate ribbon, at 45, 0",
  ]
}

test "a ribbon's area includes its strands, and it's listed after them" {
  var layout = bar_roller([7])
  layout.set_roller(Roller { ..layout.roller, strand: 4 })
  expect report_on(layout).lines().last_items(3) == [
    "Web is in 2 ribbons",
    "  A strand 2.0 mm wide may tear, at 0, 0",
    "  40 mm² of web runs as a separate ribbon, at 0, 0",
  ]
}

test "a lane is a problem once it's over the limit, and the web's verdict stays as it was" {
  expect report_on(box_roller(plain([86, 110, 134]), lane_limit: 12))
    .ends_with("Web lifts off whole")
  expect report_on(box_roller(plain([86, 110, 134]), lane_limit: 8)).lines().last_items(6) == [
    "Oven lanes per turn, limit 800 mm²",
    "  Lane 1  0      0 mm²",
    "  Lane 2  3  1,200 mm²",
    "",
    "Web lifts off whole",
    "  Lane 2 is 400 mm² over its limit, at 74, 0",
  ]
}

test "overloaded lanes come first, from left to right, each at its left edge rounded down" {
  var layout = box_roller(plain([134, 62, 62]))
  layout.set_roller(Roller { ..layout.roller, lanes: 3, lane_limit: 3 })
  expect report_on(layout).lines().last_items(4) == [
    "  Lane 2 is 500 mm² over its limit, at 49, 0",
    "  Lane 3 is 100 mm² over its limit, at 98, 0",
    "  Plain overlaps another cut, at 62, 12",
    "  Plain overlaps another cut, at 62, 12",
  ]
}

test "the packs follow the mix, with a row for each shape that's in the pack or has pieces" {
  layout = workshop_with([(0, 20, 20), (0, 50, 20), (0, 80, 20), (2, 50, 60)])
  expect report_on(with_pack(layout, [2, 0, 0])).lines()[12..19] == [
    "  Frame   1    300 mm²",
    "",
    "Packs per turn: 1, with 2 spare",
    "  Square  2 a pack  1 spare",
    "  Frame   0 a pack  1 spare",
    "",
    "Oven lanes per turn",
  ]

  expect report_on(with_pack(layout, [1, 12, 1])).lines()[14..18] == [
    "Packs per turn: 0, with 4 spare",
    "  Square   1 a pack  3 spare",
    "  Bar     12 a pack  0 spare",
    "  Frame    1 a pack  1 spare",
  ]
}

test "an empty roller is all web" {
  text = report_on(workshop())
  expect text.contains("Yield 0.0%") and text.ends_with("Web lifts off whole")
}

// Returns the verdict and the problems, without their places.
fn warnings(layout: Layout) -> List<Text> {
  found = survey.of(layout)
  [web_verdict(found)]
    + found.problems.map(problem => "{describe(layout, problem).cut_text(", at ").0}")
}

// What's said of a layout whose only thin place is this wide.
fn warnings_for(thin_width: Int, strand_width: Int) -> List<Text> {
  if strand_width <= thin_width { return ["Web lifts off whole"] }
  ["Web may tear in places", "A strand {thin_width}.0 mm wide may tear"]
}

test "a slot is warned of at every strand width above its own" {
  strand = each(0..=20)
  expect warnings(alone(slotted_square(), strand)) == warnings_for(2, strand)
  long_slot = square_without((x, y) => x is 19..=22 and y < 20)
  expect warnings(alone(long_slot, strand)) == warnings_for(4, strand)
}

test "a slot that crosses the wraparound, or lies along it, is one strand" {
  strand = each(0..=20)
  piece = each(
    Piece { shape: 0, x: 60, y: 18 },
    Piece { shape: 0, x: 60, y: 0, orientation: Orientation { quarter_turns: 1 } },
  )
  expect warnings(alone(slotted_square(), strand, piece)) == warnings_for(2, strand)
}

test "the neck of a pocket is warned of at every strand width above its own" {
  strand = each(0..=20)
  pocket = square_without((x, y) => (x == 20 and y == 0) or (x is 16..=23 and y is 1..=8))
  expect warnings(alone(pocket, strand)) == warnings_for(1, strand)
}

test "each slot of a comb is warned of" {
  // There are five slots in each edge.
  comb = square_without((x, y) => {
    (x is 10..=29 and x % 4 >= 2 and y is not 5..=34)
      or (y is 10..=29 and y % 4 >= 2 and x is not 5..=34)
  })

  expect warnings(alone(comb, each(3..=20)))[1..]
    == List.filled(20, "A strand 2.0 mm wide may tear")
}

test "an L lifts off whole at every strand width" {
  ell = square_without((x, y) => x >= 20 and y < 20)
  expect warnings(alone(ell, each(0..=20))) == ["Web lifts off whole"]
}
