import ./samples { drawn }

test "an orientation turns and mirrors the shape as it lies" (orientation: Orientation) {
  ell = Shape.new("Ell", drawn("#. #. ##"))
  lying = ell.stamp(orientation).value
  expect ell.stamp(orientation.turned(1)).value == lying.turned()
  expect ell.stamp(orientation.mirrored()).value == lying.mirrored()
}

test "a shape is one biscuit, though it may have holes" {
  expect Shape.new("Ring", drawn("### #.# ###")).stamp().area() == 8
  expect Shape.new("Pair", drawn("# . #")) fails :in_parts
  expect Shape.new("Corners", drawn("#. .#")) fails :in_parts
}

test "a shape has a name that can be shown" {
  expect Shape.new(each("", " ", "a\x1b[2J", "a\nb"), drawn("#")) fails :bad_name
  expect Shape.new("Sablé", drawn("#")).name == "Sablé"
}
