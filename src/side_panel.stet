// The figures beside the roller: the yield, the checks, the mix, the packs and the lanes.
import extra/term_ui as ui
import extra/tui { Run, Style }
import ./desk { Desk }
import ./report
import ./roller_picture

const width = 28
const bar_width = 11

const heading = Style { bold: true, color: :cyan }
const muted = Style { dim: true }
const overloaded = Style { bold: true, color: :red }

type Row = List<Run>

pub fn show(desk: Desk) {
  ui.canvas(width: :fixed(width), (edit frame) => {
    for index, row in rows(desk, frame.rows) { frame.put_row(0, index, row) }
  })
}

fn rows(desk: Desk, height: Size) -> List<Row> {
  var all = yield_rows(desk) + check_rows(desk)
  totals = pack_rows(desk)

  // The two lists share what's left, and either may use what the other doesn't need.
  room = height - all.size - totals.size - 2
  mix = mix_rows(desk)
  mix_room = min(mix.size, max(room - desk.layout.roller.lanes, room / 2))
  all.push(figure("Mix per turn", "{desk.layout.pieces.size}", heading))
  all.append(shortened(mix, mix_room))
  all.append(totals)
  all.push(figure("Oven lanes", "cm²  count", heading))
  all + lane_rows(desk, room - mix_room)
}

fn shortened(take list: List<Row>, room: Int) -> List<Row> {
  if list.size <= room { return list }
  list.truncate(max(room - 1, 0))
  list + [[Run { text: "… more in the report", style: muted }]]
}

// Makes a row with a title on the left and its value on the right.
fn figure(title: Str, value: Str, style: Style = Style {}, columns: Size = width) -> Row {
  room = max(columns - tui.display_width(value), 1)
  shown = tui.truncate(title, room - 1)
  [Run { text: "{shown}{" ".repeat(room - tui.display_width(shown))}{value}", style }]
}

fn yield_rows(desk: Desk) -> List<Row> {
  areas = desk.survey.dough.areas
  [
    figure("Yield", report.percent(report.yield_tenths(desk.survey.value)), heading),
    figure("Product", report.area(areas.product)),
    figure("Scrap", report.area(areas.web + areas.loose)),
  ]
}

fn check_rows(desk: Desk) -> List<Row> {
  found = desk.survey.value
  [
    [
      Run {
        text: report.web_verdict(found),
        style: Style { bold: true, color: if found.dough.is_whole() { :green } else { :red } },
      },
    ],
    check_row("▒", roller_picture.misplaced_style, "Pieces too close", found.misplaced_count()),
    check_row("×", roller_picture.loose_style, "Scraps left behind", found.dough.loose_scraps.size),
    check_row("!", roller_picture.strand_style, "Thin strands", found.dough.strands.size),
  ]
}

fn check_row(mark: Str, style: Style, title: Str, count: Size) -> Row {
  [Run { text: mark, style }] + figure(" {title}", "{count}", Style { dim: count == 0 }, width - 1)
}

fn mix_rows(desk: Desk) -> List<Row> {
  total = desk.layout.pieces.size
  List.filled_by(desk.layout.shapes.size, shape => {
    count = desk.survey.production.mix[shape].count
    share = if count == 0 { "" } else { "{(count * 200 + total) / (2 * total)}%" }
    swatch = Run { text: "█", style: Style { color: roller_picture.shape_color(shape) } }
    is_chosen = shape == desk.chosen
    title = "{if is_chosen { "▸" } else { " " }}{shape + 1} {desk.layout.shapes[shape].name}"
    [swatch]
      + figure(title, "{share}{"{count}".pad_start(7)}", Style { bold: is_chosen }, width - 1)
  })
}

fn pack_rows(desk: Desk) -> List<Row> {
  packs = desk.survey.packs else return []
  [
    figure("Packs per turn", "{packs.whole}", heading),
    figure("Spare pieces", "{packs.spare.sum()}"),
  ]
}

fn lane_rows(desk: Desk, room: Int) -> List<Row> {
  lanes = desk.survey.production.lanes
  heaviest = lanes.map(load => load.area).max() else panic("there's a lane")
  is_over = lanes.map(load => desk.layout.roller.overload(load.area) is not none)

  // If some lanes have to be left out, those that are over the limit are the last to go.
  var order = List.filled_by(lanes.size, lane => lane)
  if lanes.size > room { order.sort_by(lane => not is_over[lane]) }

  listed = order.map(lane => {
    load = lanes[lane]
    (mark, style) = if is_over[lane] { ("▲", overloaded) } else { ("", Style {}) }
    filled = if heaviest == 0 { 0 } else { (load.area * bar_width).ceil_div(heaviest) }
    title = "{"{lane + 1}{mark}".pad_end(3)}{"■".repeat(filled)}"
    figure(title, "{(load.area + 50) / 100}{"{load.count}".pad_start(7)}", style)
  })

  shortened(listed, room)
}
