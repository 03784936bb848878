const ruler = Setup { overhang: 100.0, hold: 44.0 }

test "going down, the strip lies flat on the desk and bends over the edge" {
  bend = Bend { half: :down, amount: 0.5 }
  expect height(ruler, bend, -20.0) == 0.0 and height(ruler, bend, 0.0) == 0.0
  expect height(ruler, bend, 50.0).is_near(-12.0 * 0.3125, 1e-9)
  expect height(ruler, bend, 100.0).is_near(-12.0, 1e-9)
}

test "coming up, the strip lifts off the desk from under the finger" {
  bend = Bend { half: :up, amount: 0.5 }
  expect height(ruler, bend, -44.0) == 0.0
  expect height(ruler, bend, -40.0) > 0.0
  expect height(ruler, bend, 100.0).is_near(12.0 * 1.2 * 1.2 * 1.2, 1e-9)
}

test "the underside runs in order from the tail to the tip" (setup: Setup, bend: Bend) {
  points = underside(setup, bend)
  for i in 1..points.size { expect points[i - 1].x < points[i].x }
}

test "a spoon's bowl hangs below its handle, but not over the desk" {
  points = underside(Setup { strip: :spoon }.slid_to(0.0), Bend {})
  expect points.any(point => point.y < -8.9)
  expect points.all(point => point.x > 0.0 or point.y == 0.0)
}
