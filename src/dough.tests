import ./samples { Placing, Small, at, block, drawn, placed, square_without }

table symbol(fate: Fate) -> Str {
  :product => "#"
  :web     => "."
  :strand  => "!"
  :hanging => "?"
  :loose   => "x"
}

fn picture(roller: Roller, cutters: [Cutter]) -> Text {
  rows = examine(roller, cutters).fates.chunks(roller.width)
  rows.map(row => row.map(fate => symbol(fate)).join("")).join(" ")
}

test "a hole on the wraparound is marked on both sides of it, and counts once" {
  roller = Roller { width: 5, circumference: 5, strand: 0 }
  ring = [at(drawn("### #.# #.# ###"), 1, 3)]
  expect picture(roller, ring) == ".#x#. .###. ..... .###. .#x#."
  expect examine(roller, ring).loose_scraps.size == 1
  expect examine(roller, ring).areas == Areas { product: 10, web: 13, loose: 2 }
}

test "scrap that's trapped against a side of the sheet stays behind" {
  roller = Roller { width: 4, circumference: 4, strand: 0 }
  expect picture(roller, [at(drawn("## .# ##"), 0, 0)]) == "##.. x#.. ##.. ...."
}

test "a pocket with a narrow mouth hangs from a strand" {
  roller = Roller { width: 11, circumference: 8, strand: 2 }
  jar = [at(drawn("###.### #.....# #.....# #.....# #######"), 2, 0)]
  expect picture(roller, jar).starts_with("..###!###.. ..#?????#.. ..#?????#..")
  expect not examine(roller, jar).depends_on_strands
}

test "a web can depend on its strands, be in ribbons, or be cut right through" {
  roller = Roller { width: 20, circumference: 20, strand: 3 }
  expect examine(roller, [at(block(16, 5), 2, 0)]).depends_on_strands
  expect not examine(roller, [at(block(15, 5), 2, 0)]).depends_on_strands
  expect examine(roller, [at(block(4, 20), 8, 7)]).ribbons.size == 2
  severed = examine(roller, [at(block(20, 2), 0, 19)])
  expect severed.ribbons.size == 0 and severed.areas == Areas { product: 40, web: 0, loose: 360 }
}

test "rolling the whole layout around changes no finding" (
  placings: List<Placing>,
  extra: Small,
  rows: Small,
  room: Small,
) {
  roller = Roller { width: 15, circumference: extra + 1, strand: room / 3 }
  cutters = placed(placings, roller.circumference)
  before = examine(roller, cutters)
  after =
    examine(roller, cutters.map(cutter => Cutter { ..cutter, top: roller.wrap(cutter.top + rows) }))
  split = roller.wrap(-rows) * roller.width
  expect after.fates == before.fates[split..] + before.fates[..split]
  expect after.areas == before.areas and after.ribbons.size == before.ribbons.size
  expect after.loose_scraps.size == before.loose_scraps.size
  expect after.strands.size == before.strands.size
  expect before.loose_scraps.sum(scrap => scrap.area) == before.areas.loose
}

// A rectangle that's cut away from a biscuit.
data Bite { left: Small, top: Small, width: Small, height: Small }

fn Bite.takes(self, x: Int, y: Int) -> Bool {
  0 <= x - @left <= @width and 0 <= y - @top <= @height
}

test "raising the strand width only adds warnings, and changes nothing else" (
  bites: List<Bite>,
  placings: List<Placing>,
  top: Small,
  one: Clearance,
  other: Clearance,
) {
  bitten = square_without((x, y) => bites.first_items(4).any(bite => bite.takes(x - 5, y)))
  cutters = placed(placings, 55) + [at(bitten, 12, 5 * top % 55)]
  roller = Roller { width: 60, circumference: 55 }
  before = examine(Roller { ..roller, strand: min(one, other) }, cutters)
  after = examine(Roller { ..roller, strand: max(one, other) }, cutters)
  for square, was in before.fates {
    now = after.fates[square]
    expect now == was or (was, now) is (:web, :hanging) | (:web, :strand) | (:hanging, :strand)
  }

  expect before.strands.is_empty() or not after.strands.is_empty()
  expect after.depends_on_strands or not before.depends_on_strands
  expect after.areas == before.areas and after.loose_scraps == before.loose_scraps
  expect after.ribbons.size == before.ribbons.size
}
