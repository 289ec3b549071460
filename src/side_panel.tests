import ./app { App }
import ./keyboard { limit_keys }
import ./production { Production }
import ./roller { Roller }
import ./samples { box_roller, plain, scattered, with_pack, workshop, workshop_with }
import ./screens { frame_after, panel_rows, press }
import ./starter

test "the panel has the yield, the checks, the mix and the lanes" {
  var app = App.new(workshop_with([(0, 12, 0), (0, 50, 50), (2, 80, 50)]))
  expect panel_rows(press(edit app, ""))[1..17] == [
    "Yield 11.0%",
    "Product 1,100 mm²",
    "Scrap 8,900 mm²",
    "Web leaves scrap behind",
    "▒ Pieces too close 1",
    "× Scraps left behind 1",
    "! Thin strands 1",
    "Mix per turn 3",
    "█▸1 Square 67% 2",
    "█ 2 Bar 0",
    "█ 3 Frame 33% 1",
    "Oven lanes cm² count",
    "1 ■■■■■■■■■■■ 4 1",
    "2 0 0",
    "3 ■■■■■■■■■■■ 4 1",
    "4 ■■■■■■■■■ 3 1",
  ]
}

test "each figure in the panel is the survey's" (seed: u64) {
  var app = App.new(scattered(seed))
  (rows, found) = (panel_rows(press(edit app, "")), copy app.desk.survey.value)
  (areas, surface) = (found.dough.areas, found.dough.fates.size)
  expect rows[1..9] == [
    "Yield {areas.product * 100 / surface}.{areas.product * 1000 / surface % 10}%",
    "Product {areas.product.with_commas()} mm²",
    "Scrap {(surface - areas.product).with_commas()} mm²",
    report.web_verdict(found),
    "▒ Pieces too close {found.is_misplaced.count(is_misplaced => is_misplaced)}",
    "× Scraps left behind {found.dough.loose_scraps.size}",
    "! Thin strands {found.dough.strands.size}",
    "Mix per turn {app.desk.layout.pieces.size}",
  ]

  Production { mix, lanes } = found.production
  for shape, load in mix { expect rows[9 + shape].ends_with(" {load.count}") }
  for lane, load in lanes {
    row = rows[10 + mix.size + lane]
    square_cm = (F64(load.area) / 100.0).round()
    expect row.starts_with("{lane + 1} ") and row.ends_with(" {square_cm} {load.count}")
  }
}

test "the panel's verdict is green exactly when the scrap lifts off whole, or there's none" (
  seed: u64,
) {
  var app = App.new(scattered(seed))
  frame = frame_after(edit app, "")
  verdict = report.web_verdict(app.desk.survey.value)
  [run] = frame.runs()[4].filter(run => run.text == verdict) else panic("it isn't shown")
  is_good = verdict is "Web lifts off whole" | "No scrap is left"
  expect run.style.color == if is_good { :green } else { :red }
}

test "with a pack, the panel has the packs and the spares, and still has room for four lanes" {
  var app = App.new(with_pack(starter.new_layout(), [5, 0, 0, 0, 0, 0]))
  rows = panel_rows(press(edit app, "f"))
  expect rows[14..18]
    == ["█ 6 Ring 0", "Packs per turn 7", "Spare pieces 1", "Oven lanes cm² count"]
  expect rows[21].starts_with("4 ■")
}

test "a short screen says that its lists go on" {
  var app = App.new(workshop())
  expect press(edit app, "", (80, 16)).contains("… more in the report")
}

test "the panel marks just the lanes that are over the limit" {
  var app = App.new(box_roller(plain([14, 38, 86, 110, 134]), lane_limit: 8))
  screen = press(edit app, "")
  expect screen.contains("1  ■■■■■■■■         8      2")
  expect screen.contains("2▲ ■■■■■■■■■■■     12      3")
  expect not press(edit app, limit_keys(each(0, 12))).contains("▲")
}

test "a lane that's over the limit shows in the panel, even if there's no room for every lane" {
  var layout = box_roller(plain([138]))
  layout.set_roller(Roller { ..layout.roller, lanes: 100, lane_limit: 3 })
  var app = App.new(layout)
  rows = panel_rows(press(edit app, ""))
  expect rows[11..14] == ["Oven lanes cm² count", "94▲■■■■■■■■■■■ 4 1", "1 0 0"]
  expect rows.has("… more in the report")
}
