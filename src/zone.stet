// The places around one stamp where another would be too close to it.
import ./places { Places }
import ./roller { Clearance, Roller }
import ./spacing
import ./stamp { Bounds, Stamp }

// A set of offsets. Each strip has those from `start` up to `end` to the right, in one row.
pub type Zone { strips: List<Strip> }
type Strip { down: Int, start: Int, end: Int }

// Returns where the next stamp's corner can't go, measured from the corner of the placed one. From
// any square of that, go to one that clashes with it, and then back from any square of the next
// stamp to its corner. Trying each place in turn would take minutes for a large shape.
pub fn Zone.new(placed: Stamp, next: Stamp, room: Clearance) -> Zone {
  Zone.of(placed).plus(Zone.around_a_square(room)).plus(Zone.of(next).negated())
}

fn Zone.of(cut: Stamp) -> Zone {
  var strips = List<Strip>()
  for down, row in cut.rows {
    for span in row {
      strips.push(Strip { down, start: span.start, end: span.end })
    }
  }

  Zone { strips }
}

// Returns the squares that clash with the one at no offset.
fn Zone.around_a_square(room: Clearance) -> Zone {
  dot = Stamp.of_squares(1, 1, (_, _) => true) else panic("it has a square")
  var strips = List<Strip>()
  for down in -room..=room {
    var reach = 0
    while spacing.stamps_clash(dot, dot, reach + 1, down, room) { reach += 1 }
    strips.push(Strip { down, start: -reach, end: reach + 1 })
  }

  Zone { strips }
}

fn Zone.negated(self) -> Zone {
  Zone {
    strips: @strips.map(strip => Strip {
      down: -strip.down,
      start: 1 - strip.end,
      end: 1 - strip.start,
    }),
  }
}

fn Zone.bounds(self) -> Bounds {
  first = @strips[0]
  var found = Bounds {
    left: first.start,
    right: first.end,
    top: first.down,
    bottom: first.down + 1,
  }

  for strip in @strips {
    (found.left, found.right) = (min(found.left, strip.start), max(found.right, strip.end))
    (found.top, found.bottom) = (min(found.top, strip.down), max(found.bottom, strip.down + 1))
  }

  found
}

// Returns every sum of an offset from each zone.
fn Zone.plus(self, other: Zone) -> Zone {
  (own, others) = (@bounds(), other.bounds())
  (left, top) = (own.left + others.left, own.top + others.top)
  (right, bottom) = (own.right + others.right - 1, own.bottom + others.bottom - 1)

  // The extra column is where a strip that reaches the right edge ends.
  (columns, rows) = (right - left + 1, bottom - top)

  // Two strips add up to a strip. Note how many more of those start at each place than end there.
  var changes = List.filled(columns * rows, 0)
  for a in @strips {
    for b in other.strips {
      row = (a.down + b.down - top) * columns - left
      changes[row + a.start + b.start] += 1
      changes[row + a.end + b.end - 1] -= 1
    }
  }

  var strips = List<Strip>(), depth = 0, start = 0
  for place, change in changes {
    across = left + place % columns
    if depth == 0 { start = across }
    depth += change
    if change < 0 and depth == 0 {
      strips.push(Strip { down: top + place / columns, start, end: across })
    }
  }

  Zone { strips }
}

// Takes the zone out of the free places, for a placed stamp whose corner is at (left, top).
pub fn Zone.rule_out(self, roller: Roller, left: Int, top: Int, edit free: Places) {
  for strip in @strips {
    free.remove(roller.wrap(top + strip.down), left + strip.start, left + strip.end)
  }
}
