// Which piece the keys act on, where there are several at the cursor.
import ./app { App }
import ./keyboard { down, erase, pack_keys, shift_tab }
import ./layout { Piece }
import ./samples { block, box_roller, iced, named, plain, scattered, workshop_with }
import ./screens { positions, press }
import ./starter

test "Tab goes round the pieces, even those that lie on top of each other" {
  var app = App.new(workshop_with([(0, 20, 0), (0, 20, 0), (1, 70, 50)]))
  expect press(edit app, "\t").contains("20, 0 mm   on Square")
  expect press(edit app, "\t\t").contains("70, 50 mm   on Bar")
  expect press(edit app, "\t{shift_tab}").contains("on Bar")
}

test "after p, a key acts on the piece that's named, even with another nested in its middle" {
  var layout = workshop_with([(2, 11, 50)])
  layout.add_shape(named("Dot", block(2, 2)))
  layout.add_piece(Piece { shape: 3, x: 11, y: 50 })
  var app = App.new(layout)
  expect press(edit app, "p").contains("Frame is under 3 mm from the side")
  _ = press(edit app, "x")
  expect positions(app) == [(3, 11, 50)]
}

test "in any layout, p makes the piece that it names the one that a key acts on" (seed: u64) {
  var app = App.new(scattered(seed))
  for problem in copy app.desk.survey.problems {
    app.visit_problem()
    expect app.desk.target() == match problem.trouble {
      :overlap(piece) | :too_close(piece) | :near_side(piece) => piece
      :overloaded_lane(_, _) | :loose_scrap(_) | :thin_strand(_) | :separate_ribbon(_) => {
        app.desk.layout.piece_at(problem.x, problem.y)
      }
    }
  }
}

test "the keys stay on a Heart that's on a Round, through changes that leave it there" {
  var app = App.new(starter.new_layout())
  _ = press(edit app, each("\r 3\r pp", "\r 3\r \t\t", "\r LL3\rHH "))
  changes = ["", "ru", "ruU", "o{down}{down}{erase}5\r", pack_keys([1]), "1fu", "1ens\r\r", "6Dy"]
  expect press(edit app, each(changes) + "1").contains("150, 120 mm   on Heart")
  _ = press(edit app, "x")
  expect positions(app) == [(0, 150, 120)]
}

test "the keys stay on a piece when undo brings back one that comes before it" {
  var app = App.new(starter.new_layout())
  _ = press(edit app, "\r LLLLLL\r 3\r HHHHHHx")
  expect press(edit app, "ppu").contains("210, 120 mm   on Heart")
  _ = press(edit app, "x")
  expect positions(app) == [(0, 150, 120), (0, 210, 120)]
}

test "the keys stay on a piece when T, or its undo or redo, shifts it in the list" {
  var app = App.new(box_roller(plain([86, 14]) + iced([86]), pack: [1, 1]))
  expect press(edit app, "\t\t\t{each("T", "Tu", "TuU")}1").contains("86, 12 mm   on Iced")
}

test "the keys go by what's under the cursor once it moves, or the piece has gone or left it" {
  var app = App.new(starter.new_layout())
  expect press(edit app, "\r LL3\r  HH ").contains("150, 120 mm   on Heart")
  expect press(edit app, each("lh", "x", "xu", "u", "uU")).contains("150, 120 mm   on Round")
}
