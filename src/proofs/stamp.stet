// Why adding up a row's spans is the same as adding up its squares.
part of stamp

proof fn spans_add_up(row: [Span], width: Int) {
  require is_in_order(row), width >= 0, every span in row { span.end <= width }
  claim row.sum(span => span.end - span.start) == range_list(0, width).count(x => has(row, x))
  claim row.sum(span => (span.end - span.start) * (span.start + span.end))
    == range_list(0, width).sum(x => if has(row, x) { 2 * x + 1 } else { 0 })
  decreases row.size

  if row.last() is some(last) {
    before = row[..row.size - 1]
    spans_add_up(before, last.start)
    prove every x in 0..last.start { has(row, x) == has(before, x) }
    prove range_list(0, last.start).sum(x => if has(row, x) { 2 * x + 1 } else { 0 })
      == range_list(0, last.start).sum(x => if has(before, x) { 2 * x + 1 } else { 0 })
    last_span_adds_up(row, last.start, last.end, width)
  }
}

proof fn last_span_adds_up(row: [Span], start: Int, end: Int, x: Int) {
  require 0 <= start <= x, start <= end, every a in start..x { has(row, a) == (a < end) }
  claim range_list(0, x).count(a => has(row, a))
    == range_list(0, start).count(a => has(row, a)) + min(x, end) - start
  claim range_list(0, x).sum(a => if has(row, a) { 2 * a + 1 } else { 0 })
    == range_list(0, start).sum(a => if has(row, a) { 2 * a + 1 } else { 0 })
      + min(x, end) * min(x, end)
      - start * start
  decreases x

  if x > start { last_span_adds_up(row, start, end, x - 1) }
}

proof fn seen_from_the_right(stamp: Stamp, x: Int, y: Int) {
  require 0 <= x < stamp.width, 0 <= y < stamp.height(), stamp.covers(stamp.width - 1 - x, y)
  claim any a in 0..stamp.width { stamp.covers(stamp.width - 1 - a, y) }
}
