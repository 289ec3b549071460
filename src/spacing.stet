// Finds the cutters that overlap, or are closer together than a gap.
//
// Distances are measured on the sheet of dough, where every cutter leaves a cut once in each turn.
// The sheet has no seam, so the wraparound needs no rule of its own.
import ./cutter { Cutter }
import ./roller { Clearance, Length, max_length }
import ./stamp { Span, Stamp }

// How far one stamp's corner is from another's.
pub type Shift = Int where -10 * max_length <= it <= 10 * max_length

// The first square is at (a_x, 0), and the second is at (b_x + right, down). They clash if they're
// the same square, or if the straight line between their nearest points is shorter than the gap.
pub spec fn squares_clash(a_x: Int, b_x: Int, right: Int, down: Int, gap: Int) -> Bool {
  (across, along) = (max((b_x + right - a_x).abs() - 1, 0), max(down.abs() - 1, 0))
  (a_x == b_x + right and down == 0) or across * across + along * along < gap * gap
}

pub spec fn row_squares_clash(a: [Span], b: [Span], right: Int, down: Int, gap: Int) -> Bool {
  any a_span in a {
    any b_span in b { span_squares_clash(a_span, b_span, right, down, gap) }
  }
}

pub spec fn span_squares_clash(a: Span, b: Span, right: Int, down: Int, gap: Int) -> Bool {
  any a_x in a.start..a.end {
    any b_x in b.start..b.end { squares_clash(a_x, b_x, right, down, gap) }
  }
}

// Some square of `a` clashes with some square of `b`.
pub spec fn cuts_clash(a: Stamp, b: Stamp, right: Int, down: Int, gap: Int) -> Bool {
  any a_y in 0..a.rows.size {
    any b_y in 0..b.rows.size {
      row_squares_clash(a.rows[a_y], b.rows[b_y], right, b_y + down - a_y, gap)
    }
  }
}

// The cut that `a` makes clashes with the one that `b` makes `turn` turns later.
pub spec fn clash_in_turn(a: Cutter, b: Cutter, turn: Int, circumference: Int, gap: Int) -> Bool {
  cuts_clash(
    a.stamp.value,
    b.stamp.value,
    b.left - a.left,
    b.top + turn * circumference - a.top,
    gap,
  )
}

pub spec fn clash_on_sheet(
  a: Cutter,
  b: Cutter,
  is_same: Bool,
  circumference: Int,
  gap: Int,
) -> Bool {
  any turn: Int {
    not (is_same and turn == 0) and clash_in_turn(a, b, turn, circumference, gap)
  }
}

pub spec fn is_crowded(cutters: [Cutter], index: Int, circumference: Int, gap: Int) -> Bool {
  0 <= index < cutters.size and any other in 0..cutters.size {
    clash_on_sheet(cutters[index], cutters[other], other == index, circumference, gap)
  }
}

// Rolling two cutters around by the same distance never changes whether they clash, whichever of
// them it takes across the wraparound.
pub proof fn rolling_changes_nothing(
  a: Cutter,
  b: Cutter,
  rolled_a: Cutter,
  rolled_b: Cutter,
  distance: Shift,
  is_same: Bool,
  circumference: Length,
  gap: Clearance,
) {
  require identical(rolled_a, Cutter { ..a, top: (a.top + distance).floor_mod(circumference) })
  require identical(rolled_b, Cutter { ..b, top: (b.top + distance).floor_mod(circumference) })
  require if is_same { a.top == b.top }
  claim clash_on_sheet(rolled_a, rolled_b, is_same, circumference, gap)
    == clash_on_sheet(a, b, is_same, circumference, gap)

  lead = (b.top + distance).floor_div(circumference) - (a.top + distance).floor_div(circumference)
  prove rolled_b.top - rolled_a.top + lead * circumference == b.top - a.top
  prove every turn: Int {
    clash_in_turn(a, b, turn, circumference, gap)
      == clash_in_turn(rolled_a, rolled_b, turn + lead, circumference, gap)
  }

  prove every turn: Int {
    clash_in_turn(rolled_a, rolled_b, turn, circumference, gap)
      == clash_in_turn(a, b, turn - lead, circumference, gap)
  }
}

pub proof fn overlapping_is_crowded(cutters: [Cutter], index: Int, circumference: Int, gap: Int) {
  claim if is_crowded(cutters, index, circumference, 0) {
    is_crowded(cutters, index, circumference, gap)
  }
}

// Returns, for each cutter, whether its cut clashes with any other cut in the sheet.
pub fn find_crowded(cutters: [Cutter], circumference: Length, gap: Clearance) -> List<Bool> {
  claim result.size == cutters.size
  claim every index in 0..cutters.size {
    result[index] == is_crowded(cutters, index, circumference, gap)
  }

  // Filing the cutters by their left column saves comparing those that are far apart.
  var by_column = List.filled(max_length, List<Size>()), widest = 0
  for index, cutter in cutters {
    invariant every done in 0..index {
      by_column[cutters[done].left].has(done) and cutters[done].stamp.width <= widest
    }

    by_column[cutter.left].push(index)
    widest = max(widest, cutter.stamp.width)
  }

  var crowded = List<Bool>()
  for index, cutter in cutters {
    invariant crowded.size == index
    invariant every done in 0..index {
      crowded[done] == is_crowded(cutters, done, circumference, gap)
    }

    first = max(cutter.left - widest - gap, 0)
    end = min(cutter.right() + gap, max_length)
    crowded.push(by_column[first..end].any(column => column.any(other => {
      cutters_clash(cutter, cutters[other], other == index, circumference, gap)
    })))
  }

  crowded
}

// Returns whether a cut by `a` clashes with a cut by `b` from any turn. If they're the same cutter,
// only its cuts from other turns count.
pub fn cutters_clash(
  a: Cutter,
  b: Cutter,
  is_same: Bool,
  circumference: Length,
  gap: Clearance,
) -> Bool {
  claim result == clash_on_sheet(a, b, is_same, circumference, gap)

  // Any earlier or later turn leaves at least the gap between their top and bottom rows.
  first = (a.top - b.top - b.stamp.height() - gap).floor_div(circumference) + 1
  last = (a.top - b.top + a.stamp.height() + gap).floor_div(circumference)
  for turn in first..last + 1 {
    if is_same and turn == 0 { continue }
    down = b.top + turn * circumference - a.top
    if stamps_clash(a.stamp.value, b.stamp.value, b.left - a.left, down, gap) { return true }
  }

  false
}

// Returns whether two cuts clash, when `b` is so far to the right of `a` and so far below it.
pub fn stamps_clash(a: Stamp, b: Stamp, right: Shift, down: Shift, gap: Clearance) -> Bool {
  claim result == cuts_clash(a, b, right, down, gap)

  if right >= a.width + gap or -right >= b.width + gap { return false }

  // Rows that are more than the gap apart can't clash, so those aren't compared.
  prove every a_y in 0..a.height() {
    every b_y in 0..b.height() {
      apart = b_y + down - a_y
      apart.abs() <= gap or not row_squares_clash(a.rows[a_y], b.rows[b_y], right, apart, gap)
    }
  }

  for a_y in max(down - gap, 0)..min(down + b.height() + gap, a.height()) {
    for b_y in max(a_y - down - gap, 0)..min(a_y - down + gap + 1, b.height()) {
      if rows_clash(a.rows[a_y], b.rows[b_y], right, b_y + down - a_y, gap) { return true }
    }
  }

  false
}

fn rows_clash(a: [Span], b: [Span], right: Shift, down: Shift, gap: Clearance) -> Bool {
  claim result == row_squares_clash(a, b, right, down, gap)

  a.any(a_span => b.any(b_span => spans_clash(a_span, b_span, right, down, gap)))
}

fn spans_clash(a: Span, b: Span, right: Shift, down: Shift, gap: Clearance) -> Bool {
  claim result == span_squares_clash(a, b, right, down, gap)

  // The nearest squares of the two spans.
  spec a_x = min(max(b.start + right, a.start), a.end - 1)
  spec b_x = min(max(a_x - right, b.start), b.end - 1)
  proof one_pair_is_enough(a, b, a_x, b_x, right, down, gap)

  // This is negative if they have a column in common.
  apart = max(b.start + right - a.end, a.start - b.end - right)
  (across, along) = (max(apart, 0), max(down.abs() - 1, 0))
  (apart < 0 and down == 0) or across * across + along * along < gap * gap
}

proof fn one_pair_is_enough(a: Span, b: Span, a_x: Int, b_x: Int, right: Int, down: Int, gap: Int) {
  require a.start <= a_x < a.end, b.start <= b_x < b.end
  claim if squares_clash(a_x, b_x, right, down, gap) { span_squares_clash(a, b, right, down, gap) }
}
