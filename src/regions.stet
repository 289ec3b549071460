// Splits a mask into its connected regions, and tells which of them go on along the sheet forever.
//
// Squares are connected by their sides, since dough that only meets at a corner doesn't hold. A
// region is endless if you can walk from one of its squares to the same square in another turn.
// It isn't enough to touch both the top and the bottom, as a loose scrap on the wraparound does.
import ./mask { Mask, Square }

pub data Region { first: Square, area: Size, is_endless: Bool }

pub const no_region = -1

// `labels` has each square's position in `all`, or `no_region` if it isn't in the mask.
pub data Regions { labels: List<i32>, all: List<Region> }

type Direction = left | right | up | down

// Returns the next square that way, or -1 at a side of the sheet.
fn neighbour(mask: Mask, square: Square, direction: Direction) -> Int {
  size = mask.squares.size
  match direction {
    :left => if square % mask.width == 0 { -1 } else { square - 1 }
    :right => if square % mask.width == mask.width - 1 { -1 } else { square + 1 }
    :up => if square < mask.width { square - mask.width + size } else { square - mask.width }
    :down => if square + mask.width >= size {
      square + mask.width - size
    } else {
      square + mask.width
    }
  }
}

// Returns 1 if that step leads into the next turn, and -1 if it leads into the one before.
fn crossing(mask: Mask, square: Square, direction: Direction) -> Int {
  match direction {
    :left | :right => 0
    :up => if square < mask.width { -1 } else { 0 }
    :down => if square + mask.width >= mask.squares.size { 1 } else { 0 }
  }
}

pub fn find(mask: Mask) -> Regions {
  var labels = List.filled(mask.squares.size, i32(no_region)), all = List<Region>()
  var turns = List.filled(mask.squares.size, i32(0))
  for square, is_in_mask in mask.squares {
    if is_in_mask and labels[square] == no_region {
      all.push(flood(mask, square, i32(all.size), edit labels, edit turns))
    }
  }

  Regions { labels, all }
}

// Labels every square that's connected to `first`, and notes in which turn it was reached. Reaching
// a square in two different turns shows that the region is endless.
fn flood(mask: Mask, first: Square, label: i32, edit labels: [i32], edit turns: [i32]) -> Region {
  var waiting: List<Square> = [first], area = 0, is_endless = false
  labels[first] = label
  turns[first] = 0
  while waiting.pop() is some(square) {
    area += 1
    for direction in Direction.all {
      next = neighbour(mask, square, direction)
      if next < 0 or not mask.squares[next] { continue }
      turn = turns[square] + crossing(mask, square, direction)
      if labels[next] == no_region {
        labels[next] = label
        turns[next] = i32(turn)
        waiting.push(next)
      } else if turns[next] != turn {
        is_endless = true
      }
    }
  }

  Region { first, area, is_endless }
}

pub fn Regions.is_endless(self, square: Square) -> Bool {
  @labels[square] != no_region and @all[@labels[square]].is_endless
}
