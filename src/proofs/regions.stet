// Why the flood finds exactly the squares that are joined, and those that continue along the sheet.
part of regions

// A step that way leaves the mask, or reaches the same region. Unless the region is endless, it
// also reaches the turn that was noted there.
spec fn agrees(
  mask: Mask,
  labels: [i32],
  turns: [i32],
  square: Int,
  direction: Direction,
  is_endless: Bool,
) -> Bool {
  if not (is_in(mask, square) and labels.size == mask.squares.size and turns.size == labels.size) {
    return false
  }

  next = neighbour(mask, square, direction)
  if not is_in(mask, next) { return true }
  labels[next] == labels[square]
    and (is_endless or turns[next] == turns[square] + crossing(mask, square, direction))
}

spec fn is_settled(mask: Mask, labels: [i32], turns: [i32], square: Int, is_endless: Bool) -> Bool {
  every direction: Direction { agrees(mask, labels, turns, square, direction, is_endless) }
}

spec fn opposite(direction: Direction) -> Direction {
  match direction {
    :left => :right
    :right => :left
    :up => :down
    :down => :up
  }
}

proof fn steps_reverse(mask: Mask, square: Int, direction: Direction) {
  require is_in(mask, square), is_in(mask, neighbour(mask, square, direction))
  claim neighbour(mask, neighbour(mask, square, direction), opposite(direction)) == square
  claim crossing(mask, neighbour(mask, square, direction), opposite(direction))
    == -crossing(mask, square, direction)
}

proof fn one_step(mask: Mask, square: Int, direction: Direction) {
  require is_in(mask, square), is_in(mask, neighbour(mask, square, direction))
  claim leads(mask, square, neighbour(mask, square, direction), crossing(mask, square, direction))

  next = neighbour(mask, square, direction)
  prove walks(mask, square, next, crossing(mask, square, direction), 1)
}

proof fn walks_join(mask: Mask, a: Int, b: Int, c: Int, first: Int, second: Int, steps: Int) {
  require walks(mask, a, b, first, steps), leads(mask, b, c, second)
  claim leads(mask, a, c, first + second)
  decreases steps

  if steps > 0 {
    prove every direction: Direction {
      if walks(
        mask,
        neighbour(mask, a, direction),
        b,
        first - crossing(mask, a, direction),
        steps - 1,
      ) {
        leads(mask, a, c, first + second)
      }
    } by {
      walks_join(
        mask,
        neighbour(mask, a, direction),
        b,
        c,
        first - crossing(mask, a, direction),
        second,
        steps - 1,
      )
      step_first(mask, a, c, first + second, direction)
    }
  }
}

proof fn step_first(mask: Mask, a: Int, b: Int, turns: Int, direction: Direction) {
  require is_in(mask, a),
    leads(mask, neighbour(mask, a, direction), b, turns - crossing(mask, a, direction))
  claim leads(mask, a, b, turns)
  prove every steps: Count {
    if walks(
      mask,
      neighbour(mask, a, direction),
      b,
      turns - crossing(mask, a, direction),
      steps.value,
    ) {
      walks(mask, a, b, turns, max(steps.value, 0) + 1)
    }
  }
}

proof fn join(mask: Mask, a: Int, b: Int, c: Int, first: Int, second: Int) {
  require leads(mask, a, b, first), leads(mask, b, c, second)
  claim leads(mask, a, c, first + second)
  prove every steps: Count {
    if walks(mask, a, b, first, steps.value) { leads(mask, a, c, first + second) }
  } by {
    walks_join(mask, a, b, c, first, second, steps.value)
  }
}

proof fn walks_reverse(mask: Mask, a: Int, b: Int, turns: Int, steps: Int) {
  require walks(mask, a, b, turns, steps)
  claim leads(mask, b, a, -turns)
  decreases steps

  if steps > 0 {
    prove every direction: Direction {
      if walks(
        mask,
        neighbour(mask, a, direction),
        b,
        turns - crossing(mask, a, direction),
        steps - 1,
      ) {
        leads(mask, b, a, -turns)
      }
    } by {
      next = neighbour(mask, a, direction)
      walks_reverse(mask, next, b, turns - crossing(mask, a, direction), steps - 1)
      one_step_more(mask, b, next, -(turns - crossing(mask, a, direction)), opposite(direction))
    }
  }
}

proof fn go_back(mask: Mask, a: Int, b: Int, turns: Int) {
  require leads(mask, a, b, turns)
  claim leads(mask, b, a, -turns)
  prove every steps: Count {
    if walks(mask, a, b, turns, steps.value) { leads(mask, b, a, -turns) }
  } by {
    walks_reverse(mask, a, b, turns, steps.value)
  }
}

proof fn one_step_more(mask: Mask, a: Int, b: Int, turns: Int, direction: Direction) {
  require leads(mask, a, b, turns), is_in(mask, b), is_in(mask, neighbour(mask, b, direction))
  claim leads(mask, a, neighbour(mask, b, direction), turns + crossing(mask, b, direction))

  one_step(mask, b, direction)
  join(mask, a, b, neighbour(mask, b, direction), turns, crossing(mask, b, direction))
}

// Going there one way and back the other ends in a different turn.
proof fn two_ways_there(mask: Mask, a: Int, b: Int, first: Int, second: Int) {
  require leads(mask, a, b, first), leads(mask, a, b, second), first != second
  claim continues(mask, a)

  go_back(mask, a, b, second)
  join(mask, a, b, a, first, -second)
}

proof fn continuing_spreads(mask: Mask, a: Int, b: Int, turns: Int) {
  require continues(mask, a), leads(mask, a, b, turns)
  claim continues(mask, b)

  go_back(mask, a, b, turns)
  prove every lap: Count {
    if lap.value != 0 and leads(mask, a, a, lap.value) { continues(mask, b) }
  } by {
    join(mask, b, a, a, -turns, lap.value)
    two_ways_there(mask, b, a, -turns, -turns + lap.value)
  }
}

// A walk only gets into another turn by way of row 0.
proof fn walks_off_row_0(mask: Mask, a: Int, b: Int, turns: Int, steps: Int, start: Int, way: Int) {
  require every x in 0..mask.width { not is_joined(mask, start, x) }
  require leads(mask, start, a, way), walks(mask, a, b, turns, steps)
  claim turns == 0
  decreases steps

  if steps > 0 {
    prove every direction: Direction {
      if walks(
        mask,
        neighbour(mask, a, direction),
        b,
        turns - crossing(mask, a, direction),
        steps - 1,
      ) {
        turns == 0
      }
    } by {
      (next, crossed) = (neighbour(mask, a, direction), crossing(mask, a, direction))
      one_step_more(mask, start, a, way, direction)
      walks_off_row_0(mask, next, b, turns - crossed, steps - 1, start, way + crossed)
    }
  }
}

pub proof fn continuing_reaches_row_0(mask: Mask, square: Int) {
  require continues(mask, square)
  claim any x in 0..mask.width { is_joined(mask, square, x) }

  if every x in 0..mask.width { not is_joined(mask, square, x) } {
    prove every turns: Count {
      every steps: Count {
        if walks(mask, square, square, turns.value, steps.value) { turns.value == 0 }
      }
    } by {
      walks_off_row_0(mask, square, square, turns.value, steps.value, square, turns.value)
    }
  }
}

spec fn is_finished(mask: Mask, labels: [i32], turns: [i32], all: [Region]) -> Bool {
  labels.size == mask.squares.size
    and turns.size == mask.squares.size
    and every square, label in labels {
      if mask.squares[square] {
        0 <= label < all.size and is_settled(mask, labels, turns, square, all[label].is_endless)
      } else {
        label == no_region
      }
    }
}

// In a region that isn't endless, every walk ends in the turn that was noted.
proof fn walks_follow_turns(
  mask: Mask,
  labels: [i32],
  turns: [i32],
  all: [Region],
  a: Int,
  b: Int,
  moved: Int,
  steps: Int,
) {
  require is_finished(mask, labels, turns, all),
    walks(mask, a, b, moved, steps),
    not is_labelled_endless(labels, all, a)
  claim is_in(mask, a) and is_in(mask, b) and turns[b] == turns[a] + moved
  decreases steps

  if steps > 0 {
    prove every direction: Direction {
      if walks(
        mask,
        neighbour(mask, a, direction),
        b,
        moved - crossing(mask, a, direction),
        steps - 1,
      ) {
        is_in(mask, b) and turns[b] == turns[a] + moved
      }
    } by {
      walks_follow_turns(
        mask,
        labels,
        turns,
        all,
        neighbour(mask, a, direction),
        b,
        moved - crossing(mask, a, direction),
        steps - 1,
      )
    }
  }
}

proof fn labels_are_right(mask: Mask, labels: [i32], turns: [i32], all: [Region], square: Int) {
  require is_finished(mask, labels, turns, all), 0 <= square < labels.size
  require if mask.squares[square] {
    leads(mask, all[labels[square]].first, square, turns[square])
  }

  require every region in all {
    if region.is_endless { continues(mask, region.first) }
  }

  claim is_labelled_endless(labels, all, square) == continues(mask, square)

  if is_labelled_endless(labels, all, square) {
    continuing_spreads(mask, all[labels[square]].first, square, turns[square])
  } else {
    prove every moved: Count {
      every steps: Count {
        if walks(mask, square, square, moved.value, steps.value) { moved.value == 0 }
      }
    } by {
      walks_follow_turns(mask, labels, turns, all, square, square, moved.value, steps.value)
    }
  }
}

// A walk never leaves its region.
proof fn walks_keep_labels(
  mask: Mask,
  labels: [i32],
  turns: [i32],
  all: [Region],
  a: Int,
  b: Int,
  moved: Int,
  steps: Int,
) {
  require is_finished(mask, labels, turns, all), walks(mask, a, b, moved, steps)
  claim is_in(mask, a) and is_in(mask, b) and labels[b] == labels[a]
  decreases steps

  if steps > 0 {
    prove every direction: Direction {
      if walks(
        mask,
        neighbour(mask, a, direction),
        b,
        moved - crossing(mask, a, direction),
        steps - 1,
      ) {
        is_in(mask, b) and labels[b] == labels[a]
      }
    } by {
      next = neighbour(mask, a, direction)
      walks_keep_labels(
        mask,
        labels,
        turns,
        all,
        next,
        b,
        moved - crossing(mask, a, direction),
        steps - 1,
      )
    }
  }
}

proof fn labels_show_joins(mask: Mask, labels: [i32], turns: [i32], all: [Region], a: Int, b: Int) {
  require is_finished(mask, labels, turns, all), 0 <= a < labels.size, 0 <= b < labels.size
  require every square, label in labels {
    if label != no_region { leads(mask, all[label].first, square, turns[square]) }
  }

  claim is_joined(mask, a, b) == (labels[a] != no_region and labels[a] == labels[b])

  if labels[a] != no_region and labels[a] == labels[b] {
    first = all[labels[a]].first
    go_back(mask, first, a, turns[a])
    join(mask, a, first, b, -turns[a], turns[b])
  } else {
    prove every moved: Count {
      every steps: Count {
        if walks(mask, a, b, moved.value, steps.value) { false }
      }
    } by {
      walks_keep_labels(mask, labels, turns, all, a, b, moved.value, steps.value)
    }
  }
}

spec fn labelled(labels: [i32], label: Int) -> Int { labels.count(each => each == label) }

proof fn same_squares_labelled(labels: [i32], others: [i32], label: Int) {
  require labels.size == others.size
  require every square, each in labels { (each == label) == (others[square] == label) }
  claim labelled(labels, label) == labelled(others, label)
}

proof fn labelled_is_joined(mask: Mask, labels: [i32], label: Int, first: Int) {
  require every square, each in labels { (each == label) == is_joined(mask, first, square) }
  claim labelled(labels, label)
    == range_list(0, labels.size).count(square => is_joined(mask, first, square))
}

// A walk from a square that continues only meets others that do.
proof fn walks_stay_in_continuing_part(mask: Mask, a: Int, b: Int, turns: Int, steps: Int) {
  require continues(mask, a), walks(mask, a, b, turns, steps)
  claim walks(continuing_part(mask), a, b, turns, steps)
  decreases steps

  if steps > 0 {
    prove every direction: Direction {
      if walks(
        mask,
        neighbour(mask, a, direction),
        b,
        turns - crossing(mask, a, direction),
        steps - 1,
      ) {
        walks(continuing_part(mask), a, b, turns, steps)
      }
    } by {
      next = neighbour(mask, a, direction)
      one_step(mask, a, direction)
      continuing_spreads(mask, a, next, crossing(mask, a, direction))
      walks_stay_in_continuing_part(mask, next, b, turns - crossing(mask, a, direction), steps - 1)
    }
  }
}

// So taking away the loose scrap leaves the web as it was.
pub proof fn continuing_part_continues(mask: Mask) {
  claim continuing_part(continuing_part(mask)) == continuing_part(mask)

  prove every square in 0..mask.squares.size {
    continues(continuing_part(mask), square) == continues(mask, square)
  } by {
    if continues(mask, square) {
      prove every turns: Count {
        every steps: Count {
          if walks(mask, square, square, turns.value, steps.value) {
            walks(continuing_part(mask), square, square, turns.value, steps.value)
          }
        }
      } by {
        walks_stay_in_continuing_part(mask, square, square, turns.value, steps.value)
      }
    }
  }
}

pub spec fn is_part_of(less: Mask, more: Mask) -> Bool {
  less.width == more.width
    and less.circumference == more.circumference
    and every square, is_in_less in less.squares { more.squares[square] or not is_in_less }
}

proof fn more_still_walks(less: Mask, more: Mask, a: Int, b: Int, turns: Int, steps: Int) {
  require is_part_of(less, more), walks(less, a, b, turns, steps)
  claim walks(more, a, b, turns, steps)
  decreases steps

  if steps > 0 {
    prove every direction: Direction {
      if walks(
        less,
        neighbour(less, a, direction),
        b,
        turns - crossing(less, a, direction),
        steps - 1,
      ) {
        walks(more, a, b, turns, steps)
      }
    } by {
      next = neighbour(less, a, direction)
      more_still_walks(less, more, next, b, turns - crossing(less, a, direction), steps - 1)
    }
  }
}

pub proof fn more_still_continues(less: Mask, more: Mask, square: Int) {
  require is_part_of(less, more)
  claim if continues(less, square) { continues(more, square) }

  prove every turns: Count {
    every steps: Count {
      if walks(less, square, square, turns.value, steps.value) {
        walks(more, square, square, turns.value, steps.value)
      }
    }
  } by {
    more_still_walks(less, more, square, square, turns.value, steps.value)
  }
}
