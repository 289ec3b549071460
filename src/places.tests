type Column = Int where -70 <= it <= 210
type Width = Int where 1 <= it <= 140
type Row = Int where 0 <= it < 3

test "it agrees with a plain grid" (
  drawn: Width,
  start: Column,
  end: Column,
  column: u8,
  removals: List<(Row, Column, Column)>,
) {
  width = each(drawn, 64, 129)
  (left, right) = each((start, end), (0, width))
  var places = Places.in_columns(Roller { width, circumference: 3 }, left, right)
  var grid = List.filled(3, List.filled_by(width, x => left <= x < right))
  for (y, from, to) in removals.first_items(4) {
    places.remove(y, from, to)
    for x, edit is_free in grid[y] {
      if from <= x < to { is_free = false }
    }
  }

  places.remove_column(column % width)
  for edit row in grid { row[column % width] = false }

  for y, row in grid {
    for x in 0..width {
      expect places.next_in_row(y, x) == row[x..].find(true).map(step => x + step)
      expect places.next_in_column(x, y)
        == grid[y..].find_where(later => later[x]).map(step => y + step)
    }
  }
}
