// Puts a survey into words.
import unicode
import ./dough
import ./layout { Layout }
import ./mask { Mask }
import ./packs { Packs }
import ./production { Load }
import ./roller { Clearance }
import ./survey { Problem, Survey }

// Returns the yield in tenths of a percent. It's rounded down, so 100% means no scrap at all.
pub fn yield_tenths(found: Survey) -> Int {
  spec surface = found.dough.fates.size
  claim result * surface <= 1000 * found.dough.areas.product < (result + 1) * surface

  found.dough.areas.product * 1000 / found.dough.fates.size
}

pub fn percent(tenths: Int) -> Text { "{tenths / 10}.{tenths % 10}%" }

pub fn area(square_mm: Int) -> Text { "{square_mm.with_commas()} mm²" }

pub fn web_verdict(found: Survey) -> Text {
  dough = found.dough
  if dough.areas.web + dough.areas.loose == 0 { return "No scrap is left" }
  if dough.ribbons.size == 0 { return "No web continues" }
  if dough.ribbons.size > 1 { return "Web is in {dough.ribbons.size} ribbons" }
  if dough.depends_on_strands { return "Web may tear right across" }
  if not dough.loose_scraps.is_empty() { return "Web leaves scrap behind" }
  if not dough.strands.is_empty() { return "Web may tear in places" }
  "Web lifts off whole"
}

// Each verdict is only given when it's so, and the good one is given whenever it is.
pub proof fn the_verdict_is_true(found: Survey, scrap: Mask, strand_width: Clearance) {
  require dough.is_dough_of(found.dough, scrap, strand_width)

  spec (verdict, fates) = (web_verdict(found), found.dough.fates)
  claim (verdict == "Web lifts off whole")
    == (dough.has_web(scrap) and dough.lifts_off_whole(scrap, strand_width))
  claim (verdict == "No scrap is left") == every fate in fates { fate == :product }
  claim if verdict == "No web continues" { fates.has(:loose) and not dough.has_web(scrap) }
  claim (verdict == "Web is in {found.dough.ribbons.size} ribbons") == dough.is_in_ribbons(scrap)
  claim if verdict == "Web may tear right across" { fates.has(:strand) and not fates.has(:web) }
  claim if verdict == "Web leaves scrap behind" { fates.has(:loose) }
  claim if verdict == "Web may tear in places" { fates.has(:strand) and not fates.has(:loose) }
}

pub fn describe(layout: Layout, problem: Problem) -> Text {
  gap = layout.roller.gap
  what = match problem.trouble {
    :overloaded_lane(lane, excess) => "Lane {lane + 1} is {area(excess)} over its limit"
    :overlap(piece) => "{name_of(layout, piece)} overlaps another cut"
    :too_close(piece) => "{name_of(layout, piece)} is under {gap} mm from another cut"
    :near_side(piece) => "{name_of(layout, piece)} is under {gap} mm from the side"
    :loose_scrap(size) => "{area(size)} of scrap stays behind"
    :thin_strand(width_squared) => {
      tenths = (width_squared * 100).isqrt()
      "A strand {tenths / 10}.{tenths % 10} mm wide may tear"
    }
    :separate_ribbon(size) => "{area(size)} of web runs as a separate ribbon"
  }

  "{what}, at {problem.x}, {problem.y}"
}

fn name_of(layout: Layout, piece: Size) -> Text { layout.shapes[layout.pieces[piece].shape].name }

pub fn lines(layout: Layout, found: Survey) -> List<Text> {
  (roller, areas) = (layout.roller, found.dough.areas)
  var all: List<Text> = [
    "Roller {roller.width} mm wide and {roller.circumference} mm around",
    "Gap {roller.gap} mm, strand width {roller.strand} mm",
    "",
    "Yield {percent(yield_tenths(found))}",
  ]

  all.append(aligned([
    ["Product", area(areas.product)],
    ["Scrap in the web", area(areas.web)],
    ["Scrap left behind", area(areas.loose)],
    ["Whole surface", area(roller.width * roller.circumference)],
  ]))

  all.extend(["", "Mix per turn: {layout.pieces.size.with_noun("biscuit", "biscuits")}"])
  mix = found.production.mix
  all.append(
    aligned(List.filled_by(mix.size, shape => load_row(layout.shapes[shape].name, mix[shape])))
  )

  if found.packs is some(packs) { all.append(pack_lines(layout, packs, mix)) }

  limit = if roller.most_lane_area() is some(most) { ", limit {area(most)}" } else { "" }
  all.extend(["", "Oven lanes per turn{limit}"])
  lanes = found.production.lanes
  all.append(aligned(List.filled_by(lanes.size, lane => load_row("Lane {lane + 1}", lanes[lane]))))

  all.extend(["", web_verdict(found)])
  for problem in found.problems { all.push("  {describe(layout, problem)}") }
  all
}

fn pack_lines(layout: Layout, packs: Packs, mix: [Load]) -> List<Text> {
  var rows = List<List<Text>>()
  for shape, per_pack in layout.pack {
    if per_pack == 0 and mix[shape].count == 0 { continue }
    rows.push([layout.shapes[shape].name, "{per_pack} a pack", "{packs.spare[shape]} spare"])
  }

  (whole, spare) = (packs.whole.with_commas(), packs.spare.sum().with_commas())
  heading: List<Text> = ["", "Packs per turn: {whole}, with {spare} spare"]
  heading + aligned(rows)
}

fn load_row(title: Str, load: Load) -> List<Text> { [title, "{load.count}", area(load.area)] }

// Indents the rows, with the first column to the left and the others to the right.
fn aligned(rows: [List<Text>]) -> List<Text> {
  widths = List.filled_by(
    rows[0].size,
    column => rows.map(row => unicode.display_width(row[column])).max() else 0,
  )
  rows.map(row => {
    var line = ""
    for column, cell in row {
      padding = " ".repeat(widths[column] - unicode.display_width(cell))
      line.add(if column == 0 { "  {cell}{padding}" } else { "  {padding}{cell}" })
    }

    line
  })
}
