import ./layout { Layout, Piece }
import ./samples { block, drawn, named, workshop_with }

fn picture(layout: Layout, size: (Int, Int), scale: Size) -> List<Text> {
  var frame = Frame.new(size)
  draw(edit frame, Desk.new(layout), scale)
  frame.text().lines().map(line => "{line.trim_end()}")
}

test "a piece on the wraparound is whole at both ends, with its hole marked" {
  roller = Roller { width: 12, circumference: 12, gap: 1, strand: 1, lanes: 2 }
  var layout = Layout.new(roller, named("Frame", drawn("#### #..# #..# #..# #..# ####")))
  layout.add_piece(Piece { shape: 0, x: 3, y: 1 })
  expect picture(layout, (14, 9), 1) == [
    "   1     2",
    "  █××█",
    "▸ █××█       ◂",
    "  █××█",
    "",
    "       +",
    "",
    "  █××█",
    "▸ █××█       ◂",
  ]
}

test "one square of loose scrap shows at any scale" {
  var layout = Layout.new(Roller {}, named("Docked", drawn("### #.# ###")))
  layout.add_piece(Piece { shape: 0, x: 20, y: 239 })
  expect picture(layout, (310, 130), each(1..=30)).any(line => line.contains("×"))
}

test "pieces that are too close are shaded, and their strand is marked" {
  text = picture(workshop_with([(0, 20, 20), (0, 42, 20)]), (60, 30), 2).join("\n")
  expect text.contains("▒▒▒▒▒!▒▒▒▒▒")
  expect not picture(workshop_with([(0, 20, 20)]), (60, 30), 2).join("\n").contains("▒")
}

test "the fitting scale shows a whole turn, with the wraparound at both ends" (
  columns: u8,
  rows: u8,
) {
  layout = Layout.new(Roller {}, named("Dot", block(1, 1)))
  size = (Int(columns) + 10, Int(rows) / 4 + 6)
  lines = picture(layout, size, fitting_scale(layout.roller, size.0, size.1))
  expect lines.count(line => line.contains("◂")) >= 2
}

test "only a piece that's too thin for the scale is drawn with dots" {
  var layout = Layout.new(Roller {}, named("Stick", block(2, 60)))
  layout.add_piece(Piece { shape: 0, x: 20, y: 100 })
  expect picture(layout, (60, 24), 7).count(line => line.contains("·")) == 5
  expect not picture(workshop_with([(0, 21, 21)]), (60, 24), 3).any(line => line.contains("·"))
}
