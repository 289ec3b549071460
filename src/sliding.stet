// Slides a piece up to the next one, or to a side of the sheet, keeping the roller's clearance.
import ./cutter { Cutter }
import ./layout { Layout, Piece }
import ./roller { Roller }
import ./spacing

// Slides a piece by steps of (right, down), and returns it at the last place where it has room. If
// it starts without room, it stops at the first place that has some. Returns none if there's no
// such place, as when nothing is in its way around the roller.
pub fn slide(layout: Layout, index: Size, right: Int, down: Int) -> Piece? {
  roller = layout.roller
  var others = layout.cutters(), piece = layout.pieces[index]
  had_room = has_room(roller, others.remove(index), others)
  for _ in 0..if right == 0 { roller.circumference } else { roller.width } {
    next = Piece { ..piece, x: piece.x + right, y: roller.wrap(piece.y + down) }
    if not layout.is_within_sides(next) {
      return if had_room { piece } else { none }
    }

    if has_room(roller, layout.cutter(next), others) != had_room {
      return if had_room { piece } else { next }
    }

    piece = next
  }

  none
}

fn has_room(roller: Roller, cutter: Cutter, others: [Cutter]) -> Bool {
  room = roller.clearance()
  cutter.margin(roller) >= room
    and not spacing.cutters_clash(cutter, cutter, true, roller.circumference, room)
    and not others.any(
      other => spacing.cutters_clash(cutter, other, false, roller.circumference, room)
    )
}
