import ./samples { Doodle, doodle }

test "a zone has just the places where the two stamps clash" (
  a: Doodle,
  b: Doodle,
  room: Clearance,
) {
  (placed, next) = (doodle(a), doodle(b))
  strips = Zone.new(placed, next, room).strips
  for down in -room - 5..=room + 5 {
    row = strips.filter(strip => strip.down == down)
    for right in -room - 5..=room + 5 {
      expect row.any(strip => strip.start <= right < strip.end)
        == spacing.stamps_clash(placed, next, right, down, room)
    }
  }
}
