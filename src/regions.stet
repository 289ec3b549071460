// Splits a mask into its connected regions, and tells which of them go on along the sheet forever.
//
// Squares are connected by their sides, since dough that only meets at a corner doesn't hold. A
// region is endless if you can walk from one of its squares to the same square in another turn.
// It isn't enough to touch both the top and the bottom, as a loose scrap on the wraparound does.
part proofs/regions

import ./mask { Mask, Square }

// `first` is the leftmost square in the region's top row. For an endless region, that's row 0.
pub data Region { first: Square, area: Size, is_endless: Bool }

pub const no_region = -1

// `labels` has each square's position in `all`, or `no_region` if it isn't in the mask.
pub data Regions { labels: List<i32>, all: List<Region> }

table Direction | across: Int | along: Int {
  left          | -1          | 0
  right         | 1           | 0
  up            | 0           | -1
  down          | 0           | 1
}

// Returns the next square that way, or -1 at a side of the sheet.
fn neighbour(mask: Mask, square: Square, direction: Direction) -> Int {
  size = mask.squares.size
  match direction {
    :left => if square % mask.width == 0 { -1 } else { square - 1 }
    :right => if square % mask.width == mask.width - 1 { -1 } else { square + 1 }
    :up => if square < mask.width { square - mask.width + size } else { square - mask.width }
    :down => if square + mask.width >= size {
      square + mask.width - size
    } else {
      square + mask.width
    }
  }
}

// Returns 1 if that step leads into the next turn, and -1 if it leads into the one before.
fn crossing(mask: Mask, square: Square, direction: Direction) -> Int {
  match direction {
    :left | :right => 0
    :up => if square < mask.width { -1 } else { 0 }
    :down => if square + mask.width >= mask.squares.size { 1 } else { 0 }
  }
}

// The walks below share those two functions with the code, so this ties them to the sheet: a step
// moves exactly one millimetre that way, and only a side of the sheet stops it.
pub proof fn steps_follow_the_sheet(mask: Mask, square: Square, direction: Direction) {
  require square < mask.squares.size

  spec x = square % mask.width + direction.across
  spec y = square / mask.width + direction.along
  spec row = y - crossing(mask, square, direction) * mask.circumference
  claim 0 <= row < mask.circumference
  claim neighbour(mask, square, direction)
    == if 0 <= x < mask.width { row * mask.width + x } else { -1 }
}

// A whole number of any size.
spec data Count { value: Int }

spec fn is_in(mask: Mask, square: Int) -> Bool {
  0 <= square < mask.squares.size and mask.squares[square]
}

// A walk of so many steps stays in the mask, and leads from one square to another that's `turns`
// turns further along the sheet.
spec fn walks(mask: Mask, from: Int, to: Int, turns: Int, steps: Int) -> Bool {
  decreases steps

  if not is_in(mask, from) { return false }
  if steps <= 0 { return from == to and turns == 0 }
  any direction: Direction {
    walks(
      mask,
      neighbour(mask, from, direction),
      to,
      turns - crossing(mask, from, direction),
      steps - 1,
    )
  }
}

spec fn leads(mask: Mask, from: Int, to: Int, turns: Int) -> Bool {
  any steps: Count { walks(mask, from, to, turns, steps.value) }
}

// The square is connected to itself in another turn, and so in endlessly many.
pub spec fn continues(mask: Mask, square: Int) -> Bool {
  any turns: Count {
    turns.value != 0 and leads(mask, square, square, turns.value)
  }
}

pub spec fn continuing_part(mask: Mask) -> Mask {
  Mask { ..mask, squares: range_list(0, mask.squares.size).map(square => continues(mask, square)) }
}

// A path through the mask leads from one square to the other, in some turn.
pub spec fn is_joined(mask: Mask, from: Int, to: Int) -> Bool {
  any turns: Count { leads(mask, from, to, turns.value) }
}

// The region has the area of all that's joined to its first square, and goes on if that does.
pub spec fn is_region_of(mask: Mask, region: Region) -> Bool {
  is_in(mask, region.first)
    and region.area
      == range_list(0, mask.squares.size).count(square => is_joined(mask, region.first, square))
    and region.is_endless == continues(mask, region.first)
}

pub spec fn is_labelled_endless(labels: [i32], all: [Region], square: Int) -> Bool {
  0 <= square < labels.size and 0 <= labels[square] < all.size and all[labels[square]].is_endless
}

// Each square of the mask has the label of its region, and no other square has one.
pub spec fn are_regions_of(mask: Mask, found: Regions) -> Bool {
  found.labels.size == mask.squares.size
    and (every square, label in found.labels {
      no_region <= label < found.all.size
        and (label != no_region) == mask.squares[square]
        // A square's region is endless exactly when the square continues along the sheet.
        and is_labelled_endless(found.labels, found.all, square) == continues(mask, square)
    })
    // Two squares have the same region exactly when they're joined.
    and (every from, label in found.labels {
      every to, other in found.labels {
        is_joined(mask, from, to) == (label != no_region and label == other)
      }
    })
    and every label, region in found.all {
      is_region_of(mask, region) and found.labels[region.first] == label
    }
}

// Each region's first square is its lowest, and the regions are in the order of those.
pub spec fn are_in_order(found: Regions) -> Bool {
  (every square, label in found.labels {
    if 0 <= label < found.all.size { found.all[label].first <= square }
  }) and is_by_first_square(found.all)
}

pub spec fn is_by_first_square(all: [Region]) -> Bool {
  every later in 0..all.size {
    every earlier in 0..later { all[earlier].first < all[later].first }
  }
}

pub fn find(mask: Mask) -> Regions {
  claim are_regions_of(mask, result)
  claim are_in_order(result)

  var labels = List.filled(mask.squares.size, i32(no_region)), all = List<Region>()
  var turns = List.filled(mask.squares.size, i32(0))
  for square, is_in_mask in mask.squares {
    invariant every each in 0..square {
      if mask.squares[each] { labels[each] != no_region }
    }

    invariant every each, label in labels {
      if label != no_region { is_settled(mask, labels, turns, each, all[label].is_endless) }
    }

    invariant every each, label in labels {
      if label != no_region { leads(mask, all[label].first, each, turns[each]) }
    }

    invariant is_by_first_square(all)
    invariant every each, label in labels {
      if label != no_region { all[label].first <= each }
    }

    invariant every label, region in all {
      region.first < square
        and labels[region.first] == label
        and region.area == labelled(labels, label)
    }

    if is_in_mask and labels[square] == no_region {
      spec before = labels
      all.push(flood(mask, square, i32(all.size), edit labels, edit turns))
      prove every label in 0..all.size - 1 {
        labelled(labels, label) == labelled(before, label)
      } by {
        same_squares_labelled(labels, before, label)
      }
    }
  }

  prove every square in 0..mask.squares.size {
    is_labelled_endless(labels, all, square) == continues(mask, square)
  } by {
    labels_are_right(mask, labels, turns, all, square)
  }

  prove every from, label in labels {
    every to, other in labels {
      is_joined(mask, from, to) == (label != no_region and label == other)
    }
  } by {
    labels_show_joins(mask, labels, turns, all, from, to)
  }

  prove every label, region in all {
    region.area == range_list(0, labels.size).count(square => is_joined(mask, region.first, square))
  } by {
    labelled_is_joined(mask, labels, label, region.first)
  }

  Regions { labels, all }
}

// Labels every square that's connected to `first`, and notes in which turn it was reached. Reaching
// a square in two different turns shows that the region is endless.
fn flood(mask: Mask, first: Square, label: i32, edit labels: [i32], edit turns: [i32]) -> Region {
  // The regions that were labelled earlier are complete.
  proved require labels.size == mask.squares.size, turns.size == mask.squares.size, label >= 0
  proved require is_in(mask, first), labels[first] == no_region
  proved require every each, earlier in labels {
    earlier < label
      and if earlier != no_region {
        mask.squares[each] and is_settled(mask, labels, turns, each, true)
      }
  }

  // They stay as they were, and this one is complete too.
  claim result.first == first and labels[first] == label
  claim every each, now in labels {
    if (old labels)[each] != no_region {
      now == (old labels)[each] and turns[each] == (old turns)[each]
    } else {
      now == no_region or now == label
    }
  }

  claim every each, now in labels {
    if now == label {
      mask.squares[each]
        and leads(mask, first, each, turns[each])
        and is_settled(mask, labels, turns, each, result.is_endless)
    }
  }

  claim if result.is_endless { continues(mask, first) }
  claim result.area == labelled(labels, label)

  var waiting: List<Square> = [first], area = 0, is_endless = false
  labels[first] = label
  turns[first] = 0
  while waiting.pop() is some(square) {
    // A walk from `first` reaches each labelled square, in the turn that's noted for it.
    invariant every each, now in labels {
      if now == label { mask.squares[each] and leads(mask, first, each, turns[each]) }
    }

    invariant area + waiting.size == labelled(labels, label)
    invariant every each in waiting { each < labels.size and labels[each] == label }
    invariant every each, now in labels {
      if now == label {
        waiting.has(each) or is_settled(mask, labels, turns, each, is_endless)
      }
    }

    area += 1
    for index, direction in Direction.all {
      invariant labels[first] == label and labels[square] == label
      invariant area + waiting.size == labelled(labels, label)
      invariant every each, now in labels {
        if (old labels)[each] != no_region {
          now == (old labels)[each] and turns[each] == (old turns)[each]
        } else {
          now == no_region or now == label
        }
      }

      invariant every each, now in labels {
        if now == label {
          each == square or waiting.has(each) or is_settled(mask, labels, turns, each, is_endless)
        }
      }

      invariant every done in 0..index {
        agrees(mask, labels, turns, square, Direction.all[done], is_endless)
      }

      next = neighbour(mask, square, direction)
      if next < 0 or not mask.squares[next] { continue }
      turn = turns[square] + crossing(mask, square, direction)
      proof one_step_more(mask, first, square, turns[square], direction)
      proof steps_reverse(mask, square, direction)
      prove labels[next] == no_region or labels[next] == label
      if labels[next] == no_region {
        labels[next] = label
        turns[next] = i32(turn)
        waiting.push(next)
      } else if turns[next] != turn {
        proof two_ways_there(mask, first, next, turn, turns[next])
        is_endless = true
      }
    }
  }

  Region { first, area, is_endless }
}

pub fn Regions.is_endless(self, square: Square) -> Bool {
  @labels[square] != no_region and @all[@labels[square]].is_endless
}

// Returns the part of the mask that's in endless regions.
pub fn Regions.endless_squares(self, mask: Mask) -> Mask {
  claim if are_regions_of(mask, self) { result == continuing_part(mask) }

  Mask { ..mask, squares: List.filled_by(mask.squares.size, square => @is_endless(square)) }
}
