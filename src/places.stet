// The squares of the roller where a piece could still go. Filling with packs goes over them many
// times, so each takes only a bit.
import ./roller { Length, Roller }

const band_width = 64

// A word has one row of a band of 64 columns, with the leftmost in its lowest bit. The words of
// each band are together, from row 0 down.
pub type Places { width: Length, circumference: Length, words: List<u64> }

// Returns the squares in the columns from `start` up to `end`.
pub fn Places.in_columns(roller: Roller, start: Int, end: Int) -> Places {
  var words = List<u64>()
  for band in 0..roller.width.ceil_div(band_width) {
    words.grow_by(roller.circumference, bits_in(band, start, min(end, roller.width)))
  }

  Places { width: roller.width, circumference: roller.circumference, words }
}

// Returns the band's bits for the columns from `start` up to `end`.
fn bits_in(band: Int, start: Int, end: Int) -> u64 {
  lowest_bits(end - band * band_width) & ~lowest_bits(start - band * band_width)
}

fn lowest_bits(count: Int) -> u64 {
  if count <= 0 { 0 } else if count >= band_width { u64.max_value() } else { (u64(1) << count) - 1 }
}

// Removes the squares of a row from `start` up to `end`, which may be beyond the sides.
pub fn Places.remove(edit self, y: Size, start: Int, end: Int) {
  for band in max(start, 0) / band_width..min(end, @width).ceil_div(band_width) {
    @words[band * @circumference + y] &= ~bits_in(band, start, end)
  }
}

pub fn Places.remove_column(edit self, x: Size) {
  (first, bit) = (x / band_width * @circumference, u64(1) << (x % band_width))
  for edit word in @words[first..first + @circumference] { word &= ~bit }
}

// Returns the first x, from `start` on, that has a place in this row.
pub fn Places.next_in_row(self, y: Size, start: Size) -> Size? {
  for band in start / band_width..@width.ceil_div(band_width) {
    word = @words[band * @circumference + y] & bits_in(band, start, @width)
    if word != 0 { return band * band_width + word.trailing_zeros() }
  }

  none
}

// Returns the first y, from `start` on, that has a place in this column.
pub fn Places.next_in_column(self, x: Size, start: Size) -> Size? {
  (first, bit) = (x / band_width * @circumference, u64(1) << (x % band_width))
  start + try @words[first + start..first + @circumference].find_where(word => (word & bit) != 0)
}
