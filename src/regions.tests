import ./samples { Small, scrap_in, speckled }

// Returns the area of each region, and whether it's endless.
fn summary(picture: Str) -> List<(Int, Bool)> {
  find(scrap_in(picture)).all.map(region => (region.area, region.is_endless))
}

test "a ring's hole is cut off from the web around it" {
  expect summary("..... .###. .#.#. .###.") == [(11, true), (1, false)]
}

test "a hole on the wraparound is one scrap, and isn't endless" {
  expect summary(".#.# .### .#.#") == [(3, true), (2, false)]
}

test "scrap that runs from top to bottom is cut off if its ends don't meet" {
  expect summary(".## ... ##.") == [(5, false)]
}

test "a bar across the whole sheet leaves no web" { expect summary("... ### ...") == [(6, false)] }

test "a corner doesn't join scrap" { expect summary(".# #.") == [(1, false), (1, false)] }

test "the sides of the sheet don't wrap" { expect summary(".#.") == [(1, true), (1, true)] }

test "a scrap that spirals over several turns is still cut off" {
  expect summary("..#..#.. #..#..#. ##..#..#") == [(15, false)]
}

// Lays out more turns of the sheet than a loose scrap could span, and sees whether the scrap around
// a square reaches an end of them.
fn goes_on(mask: Mask, x: Int, y: Int) -> Bool {
  limit = (mask.width + 2) * mask.circumference
  var seen = Set<(Int, Int)>(), waiting: List<(Int, Int)> = [(x, y)]
  while waiting.pop() is some((a, b)) {
    if a < 0 or a >= mask.width or seen.has((a, b)) { continue }
    if not mask.squares[b.floor_mod(mask.circumference) * mask.width + a] { continue }
    if b.abs() > limit { return true }
    seen.add((a, b))
    waiting.extend([(a - 1, b), (a + 1, b), (a, b - 1), (a, b + 1)])
  }

  false
}

test "it agrees with exploring a long sheet" (across: Small, around: Small, seed: u64) {
  mask = speckled(across + 1, around / 2 + 1, seed)
  found = find(mask)
  for square in 0..mask.squares.size {
    expect found.is_endless(square) == goes_on(mask, square % mask.width, square / mask.width)
  }

  for label, region in found.all {
    expect region.area == found.labels.count(each => each == label)
    expect found.labels.find(i32(label)) == region.first
  }
}
