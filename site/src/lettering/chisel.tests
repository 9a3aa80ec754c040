fn width(rib: Rib) -> F64 { (rib.far - rib.near).length() }

test "a stem flares into a serif at one end, and tapers to a point at the other" {
  ribs = stem((0, 0), (0, 100), 5.0, :serif, :pointed).ribs
  expect width(ribs[0]).is_near(25.0, 0.01)
  expect width(ribs[ribs.size / 2]).is_near(10.0, 0.01)
  expect width(ribs[ribs.size - 1]).is_near(1.0, 0.01)
}

test "a diagonal is cut level, and keeps its weight" {
  rib = stem((0, 0), (60, 80), 4.0, :plain, :plain).ribs[0]
  expect rib.near.y == rib.far.y
  expect width(rib).is_near(10.0, 0.01)
}

test "a quarter turn follows a circle" {
  stroke = curve([knot(0, -50, 0, thin), knot(50, 0, 90, thin)])
  expect stroke.ribs.all(rib => rib.floor.length().is_near(50.0, 0.2))
}
