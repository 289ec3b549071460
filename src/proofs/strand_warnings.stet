// Narrow places that are always warned of. These say nothing of how a line is drawn, or of what
// counts as a corner, so they'd catch a mistake in the rule itself.
part of strands

// So many steps or fewer lead from one point to the other without crossing web. A step may be
// diagonal, and may be beyond a side of the sheet.
spec fn touch_within(web: Mask, x: Int, y: Int, to_x: Int, to_y: Int, steps: Int) -> Bool {
  decreases steps

  if is_web_at(web, to_x, to_y) { return false }
  if to_x == x and to_y == y { return true }
  steps > 0 and any right in -1..=1 {
    any down in -1..=1 {
      touch_within(web, x, y, to_x - right, to_y - down, steps - 1)
    }
  }
}

spec data Steps { count: Int }

// Neither point is web, and web lies between them whichever way you go.
spec fn are_separate(web: Mask, x: Int, y: Int, to_x: Int, to_y: Int) -> Bool {
  not is_web_at(web, x, y)
    and not is_web_at(web, to_x, to_y)
    and every steps: Steps { not touch_within(web, x, y, to_x, to_y, steps.count) }
}

spec fn is_thin_at(web: Mask, x: Int, y: Int, strand_width: Int) -> Bool {
  is_web_at(web, x, y) and is_thin(web, square_under(web, x, y), strand_width * strand_width)
}

// The box that has the two points at its corners holds some of a strand.
spec fn is_warned_between(
  web: Mask,
  x: Int,
  y: Int,
  to_x: Int,
  to_y: Int,
  strand_width: Int,
) -> Bool {
  any a in min(x, to_x)..=max(x, to_x) {
    any b in min(y, to_y)..=max(y, to_y) { is_thin_at(web, a, b, strand_width) }
  }
}

// Wherever two separate cuts, or a cut and a side, are under the strand width apart, there's a
// warning between them.
pub proof fn separate_cuts_are_warned_of(
  web: Mask,
  x: Int,
  y: Int,
  right: Across,
  down: Clearance,
  strand_width: Clearance,
) {
  require are_separate(web, x, y, x + right, y + down)
  require width_squared_of(right, down) < strand_width * strand_width
  claim is_warned_between(web, x, y, x + right, y + down, strand_width)

  if down == 0 and right < 0 {
    separate_both_ways(web, x, y, x + right, y)
    warned_from_first_end(web, x + right, y, -right, 0, strand_width)
  } else {
    warned_from_first_end(web, x, y, right, down, strand_width)
  }
}

// (x, y) is a wall at the mouth of a slot, and the other wall is `width` squares of web away, to
// the right if `is_across` and else down. Nothing that touches the wall comes between the two for
// `width + 2` squares, either into the slot or out in front of it. So it's at least 3 mm deeper
// than it's wide, whichever way it opens.
spec fn is_slot(web: Mask, x: Int, y: Int, width: Int, is_across: Bool) -> Bool {
  if is_across {
    not is_web_at(web, x, y)
      and not is_web_at(web, x + width + 1, y)
      and (every over in 1..=width { is_web_at(web, x + over, y) })
      and is_clear_of(web, x, y, x + 1, x + width, y - width - 2, y + width + 2)
  } else {
    not is_web_at(web, x, y)
      and not is_web_at(web, x, y + width + 1)
      and (every over in 1..=width { is_web_at(web, x, y + over) })
      and is_clear_of(web, x, y, x - width - 2, x + width + 2, y + 1, y + width)
  }
}

// Nothing in the box touches (x, y), even by way of other cuts.
spec fn is_clear_of(
  web: Mask,
  x: Int,
  y: Int,
  left: Int,
  right: Int,
  top: Int,
  bottom: Int,
) -> Bool {
  every a in left..=right {
    every b in top..=bottom { is_web_at(web, a, b) or are_separate(web, x, y, a, b) }
  }
}

// The mouth of a slot that's under the strand width is marked from wall to wall, in any turn and
// across the wraparound.
pub proof fn slots_are_warned_of(
  web: Mask,
  x: Int,
  y: Int,
  width: Clearance,
  is_across: Bool,
  strand_width: Clearance,
) {
  require 0 < width < strand_width, is_slot(web, x, y, width, is_across)
  claim every over in 1..=width {
    if is_across {
      is_thin_at(web, x + over, y, strand_width)
    } else {
      is_thin_at(web, x, y + over, strand_width)
    }
  }

  right = if is_across { width + 1 } else { 0 }
  down = width + 1 - right
  prove width_squared_of(right, down) == width * width and (width * width).isqrt() == width
  prove every step in 1..=width {
    part_of(width + 1, step, width + 1) == step and part_of(0, step, width + 1) == 0
  }

  if touch_within(web, x, y, x + right, y + down, 3 * width + 3) {
    way_round_is_long(web, x, y, width, is_across, x + right, y + down, 3 * width + 3)
  }

  prove every over in 1..=width {
    if is_across {
      is_thin_at(web, x + over, y, strand_width)
    } else {
      is_thin_at(web, x, y + over, strand_width)
    }
  } by {
    clear_line_is_thin(web, x, y, right, down, strand_width, over)
  }
}

// The least steps from a slot's first wall to a point that's `over` toward the other one, and
// `along` from the mouth. The way has to go out past one end, over, and back.
spec fn least_steps(width: Int, over: Int, along: Int) -> Int {
  depth = width + 3
  if over <= 0 { return along.abs() }
  if over <= width { depth + over - 1 } else { depth + width - 1 + max(depth - along.abs(), 1) }
}

proof fn way_round_is_long(
  web: Mask,
  x: Int,
  y: Int,
  width: Int,
  is_across: Bool,
  to_x: Int,
  to_y: Int,
  steps: Int,
) {
  require width > 0,
    is_slot(web, x, y, width, is_across),
    touch_within(web, x, y, to_x, to_y, steps),
    steps >= 0

  spec over = if is_across { to_x - x } else { to_y - y }
  spec along = if is_across { to_y - y } else { to_x - x }
  claim along.abs() <= steps and least_steps(width, over, along) <= steps
  claim not 1 <= over <= width or along.abs() >= width + 3

  decreases steps

  // The point touches the wall, so it isn't one of those between the walls.
  prove not is_web_at(web, to_x, to_y) and not are_separate(web, x, y, to_x, to_y)
  if to_x != x or to_y != y {
    prove every right in -1..=1 {
      every down in -1..=1 {
        if touch_within(web, x, y, to_x - right, to_y - down, steps - 1) {
          along.abs() <= steps and least_steps(width, over, along) <= steps
        }
      }
    } by {
      way_round_is_long(web, x, y, width, is_across, to_x - right, to_y - down, steps - 1)
    }
  }
}

proof fn warned_from_first_end(
  web: Mask,
  x: Int,
  y: Int,
  right: Across,
  down: Clearance,
  strand_width: Clearance,
) {
  require are_separate(web, x, y, x + right, y + down), down > 0 or right >= 0
  require width_squared_of(right, down) < strand_width * strand_width
  claim is_warned_between(web, x, y, x + right, y + down, strand_width)
  decreases right.abs() + down

  steps = steps_of(right, down)
  prove not touch_within(web, x, y, x + right, y + down, 1)
  prove every step in 1..steps {
    if not is_web_at(web, x + part_of(right, step, steps), y + part_of(down, step, steps)) {
      is_warned_between(web, x, y, x + right, y + down, strand_width)
    }
  } by {
    // Something else is in the way, and it's separate from one end or the other.
    (across, along) = (part_of(right, step, steps), part_of(down, step, steps))
    parts_are_between(right, step, steps)
    parts_are_between(down, step, steps)
    shorter_is_narrower(right, down, across, along)
    shorter_is_narrower(right, down, right - across, down - along)
    one_half_is_separate(web, x, y, x + across, y + along, x + right, y + down)
    if are_separate(web, x, y, x + across, y + along) {
      if along == 0 and across < 0 {
        separate_both_ways(web, x, y, x + across, y)
        warned_from_first_end(web, x + across, y, -across, 0, strand_width)
      } else {
        warned_from_first_end(web, x, y, across, along, strand_width)
      }
    } else if along == down and right < across {
      warned_from_first_end(web, x + right, y + down, across - right, 0, strand_width)
    } else {
      warned_from_first_end(web, x + across, y + along, right - across, down - along, strand_width)
    }
  }

  if every step in 1..steps {
    is_web_at(web, x + part_of(right, step, steps), y + part_of(down, step, steps))
  } {
    parts_are_between(right, 1, steps)
    parts_are_between(down, 1, steps)
    clear_line_is_thin(web, x, y, right, down, strand_width, 1)
  }
}

proof fn parts_are_between(whole: Int, step: Int, steps: Int) {
  require 0 < step < steps, whole.abs() <= steps
  claim min(whole, 0) <= part_of(whole, step, steps) <= max(whole, 0)
  claim if whole.abs() == steps { part_of(whole, step, steps).abs() == step }
  claim part_of(whole, 1, steps).abs() <= 1
    and (whole - part_of(whole, steps - 1, steps)).abs() <= 1
}

proof fn shorter_is_narrower(right: Across, down: Clearance, across: Across, along: Clearance) {
  require across.abs() <= right.abs(), along <= down
  claim width_squared_of(across, along) <= width_squared_of(right, down)
}

proof fn touches_join(
  web: Mask,
  x: Int,
  y: Int,
  a: Int,
  b: Int,
  to_x: Int,
  to_y: Int,
  first: Int,
  second: Int,
) {
  require touch_within(web, x, y, a, b, first), touch_within(web, a, b, to_x, to_y, second)
  claim any steps: Steps { touch_within(web, x, y, to_x, to_y, steps.count) }
  decreases second

  if to_x != a or to_y != b {
    prove every right in -1..=1 {
      every down in -1..=1 {
        if touch_within(web, a, b, to_x - right, to_y - down, second - 1) {
          any steps: Steps { touch_within(web, x, y, to_x, to_y, steps.count) }
        }
      }
    } by {
      touches_join(web, x, y, a, b, to_x - right, to_y - down, first, second - 1)
      prove every steps: Steps {
        if touch_within(web, x, y, to_x - right, to_y - down, steps.count) {
          touch_within(web, x, y, to_x, to_y, max(steps.count, 0) + 1)
        }
      }
    }
  }
}

proof fn one_half_is_separate(web: Mask, x: Int, y: Int, a: Int, b: Int, to_x: Int, to_y: Int) {
  require are_separate(web, x, y, to_x, to_y), not is_web_at(web, a, b)
  claim are_separate(web, x, y, a, b) or are_separate(web, a, b, to_x, to_y)

  prove every first: Steps {
    every second: Steps {
      if touch_within(web, x, y, a, b, first.count)
          and touch_within(web, a, b, to_x, to_y, second.count) {
        false
      }
    }
  } by {
    touches_join(web, x, y, a, b, to_x, to_y, first.count, second.count)
  }
}

proof fn touches_reverse(web: Mask, x: Int, y: Int, to_x: Int, to_y: Int, count: Int) {
  require touch_within(web, x, y, to_x, to_y, count)
  claim not are_separate(web, to_x, to_y, x, y) and not is_web_at(web, x, y)
  decreases count

  if to_x != x or to_y != y {
    prove every right in -1..=1 {
      every down in -1..=1 {
        if touch_within(web, x, y, to_x - right, to_y - down, count - 1) {
          not are_separate(web, to_x, to_y, x, y) and not is_web_at(web, x, y)
        }
      }
    } by {
      touches_reverse(web, x, y, to_x - right, to_y - down, count - 1)
      prove touch_within(web, to_x, to_y, to_x - right, to_y - down, 1)
      if are_separate(web, to_x, to_y, x, y) {
        one_half_is_separate(web, to_x, to_y, to_x - right, to_y - down, x, y)
      }
    }
  }
}

proof fn separate_both_ways(web: Mask, x: Int, y: Int, to_x: Int, to_y: Int) {
  require are_separate(web, x, y, to_x, to_y)
  claim are_separate(web, to_x, to_y, x, y)

  prove every steps: Steps {
    if touch_within(web, to_x, to_y, x, y, steps.count) { false }
  } by {
    touches_reverse(web, to_x, to_y, x, y, steps.count)
  }
}

// The sheet is the same in every turn.
proof fn turns_are_alike(web: Mask, x: Int, y: Int, down: Int) {
  claim square_under(web, x, y.floor_mod(web.circumference) + down)
    == square_under(web, x, y + down)
  claim is_web_at(web, x, y.floor_mod(web.circumference) + down) == is_web_at(web, x, y + down)
}

proof fn edges_touch(web: Mask, x: Int, y: Int, to_x: Int, along: Int, steps: Int) {
  spec top = y.floor_mod(web.circumference)

  require not is_web_at(web, x, y), edge_leads(web, x, top, to_x, top + along, steps)

  claim touch_within(web, x, y, to_x, y + along, steps)

  decreases steps

  turns_are_alike(web, to_x, y, along)
  if to_x != x or along != 0 {
    prove every right in -1..=1 {
      every down in -1..=1 {
        if edge_leads(web, x, top, to_x - right, top + along - down, steps - 1) {
          touch_within(web, x, y, to_x, y + along, steps)
        }
      }
    } by {
      edges_touch(web, x, y, to_x - right, along - down, steps - 1)
    }
  }
}

proof fn clear_line_is_thin(
  web: Mask,
  x: Int,
  y: Int,
  right: Across,
  down: Clearance,
  strand_width: Clearance,
  chosen: Int,
) {
  spec steps = steps_of(right, down)

  require not is_web_at(web, x, y),
    not is_web_at(web, x + right, y + down),
    down > 0 or right > 0,
    0 < chosen < steps
  require width_squared_of(right, down) < strand_width * strand_width
  require not touch_within(
    web,
    x,
    y,
    x + right,
    y + down,
    3 * width_squared_of(right, down).isqrt() + 3,
  )
  require every step in 1..steps {
    is_web_at(web, x + part_of(right, step, steps), y + part_of(down, step, steps))
  }

  claim is_thin_at(
    web,
    x + part_of(right, chosen, steps),
    y + part_of(down, chosen, steps),
    strand_width,
  )

  top = y.floor_mod(web.circumference)
  line = Crossing { x, y: top, right, down }
  prove every step in 1..steps {
    is_web_at(web, x + part_of(right, step, steps), top + part_of(down, step, steps))
  } by {
    turns_are_alike(web, x + part_of(right, step, steps), y, part_of(down, step, steps))
  }

  parts_are_between(right, 1, steps)
  parts_are_between(down, 1, steps)
  turns_are_alike(web, x + right, y, down)
  prove is_over_web(web, line)
  if is_in_a_corner(web, line) {
    edges_touch(web, x, y, x + right, down, 3 * width_squared_of(right, down).isqrt() + 3)
  }

  (across, along) = (part_of(right, chosen, steps), part_of(down, chosen, steps))
  turns_are_alike(web, x + across, y, along)
  prove marks(web, line, square_under(web, x + across, y + along), strand_width * strand_width)
}
