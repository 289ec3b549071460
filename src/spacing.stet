// Finds the cutters that overlap, or are closer together than a gap.
//
// Distances are measured on the sheet of dough, where every cutter leaves a cut once in each turn.
// The sheet has no seam, so the wraparound needs no rule of its own.
import ./cutter { Cutter }
import ./roller { Clearance, Length, max_length }
import ./stamp { Span, Stamp }

// How far one stamp's corner is from another's.
pub type Shift = Int where -10 * max_length <= it <= 10 * max_length

// Returns, for each cutter, whether its cut clashes with any other cut in the sheet.
pub fn find_crowded(cutters: [Cutter], circumference: Length, gap: Clearance) -> List<Bool> {
  // Filing the cutters by their left column saves comparing those that are far apart.
  var by_column = List.filled(max_length, List<Size>()), widest = 0
  for index, cutter in cutters {
    by_column[cutter.left].push(index)
    widest = max(widest, cutter.stamp.width)
  }

  var crowded = List<Bool>()
  for index, cutter in cutters {
    first = max(cutter.left - widest - gap, 0)
    end = min(cutter.right() + gap, max_length)
    crowded.push(by_column[first..end].any(column => column.any(other => {
      cutters_clash(cutter, cutters[other], other == index, circumference, gap)
    })))
  }

  crowded
}

// Returns whether a cut by `a` clashes with a cut by `b` from any turn. If they're the same cutter,
// only its cuts from other turns count.
pub fn cutters_clash(
  a: Cutter,
  b: Cutter,
  is_same: Bool,
  circumference: Length,
  gap: Clearance,
) -> Bool {
  // Any earlier or later turn leaves at least the gap between their top and bottom rows.
  first = (a.top - b.top - b.stamp.height() - gap).floor_div(circumference) + 1
  last = (a.top - b.top + a.stamp.height() + gap).floor_div(circumference)
  for turn in first..last + 1 {
    if is_same and turn == 0 { continue }
    down = b.top + turn * circumference - a.top
    if stamps_clash(a.stamp.value, b.stamp.value, b.left - a.left, down, gap) { return true }
  }

  false
}

// Returns whether two cuts clash, when `b` is so far to the right of `a` and so far below it.
pub fn stamps_clash(a: Stamp, b: Stamp, right: Shift, down: Shift, gap: Clearance) -> Bool {
  if right >= a.width + gap or -right >= b.width + gap { return false }

  for a_y in max(down - gap, 0)..min(down + b.height() + gap, a.height()) {
    for b_y in max(a_y - down - gap, 0)..min(a_y - down + gap + 1, b.height()) {
      if rows_clash(a.rows[a_y], b.rows[b_y], right, b_y + down - a_y, gap) { return true }
    }
  }

  false
}

fn rows_clash(a: [Span], b: [Span], right: Shift, down: Shift, gap: Clearance) -> Bool {
  a.any(a_span => b.any(b_span => spans_clash(a_span, b_span, right, down, gap)))
}

fn spans_clash(a: Span, b: Span, right: Shift, down: Shift, gap: Clearance) -> Bool {
  // This is negative if they have a column in common.
  apart = max(b.start + right - a.end, a.start - b.end - right)
  (across, along) = (max(apart, 0), max(down.abs() - 1, 0))
  (apart < 0 and down == 0) or across * across + along * along < gap * gap
}
