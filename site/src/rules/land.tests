const size = at(2000.0, 1000.0)

test "the water is in the east" {
  land = Land(size)
  expect not land.is_at_water(at(1600.0, 500.0)) and land.is_at_water(at(1700.0, 500.0))
}

test "there's water to wade in all along the river" {
  land = Land(size)
  for y in 0..=1000 by 10 { expect land.is_at_water(land.confine(at(9999.0, F64(y)))) }
  expect land.confine(at(-5.0, 2000.0)) == at(64.0, 936.0)
}

test "a field is closed, and its ripe melon is just inside the wire" {
  corners: List<Vector> = [at(300.0, 300.0), at(620.0, 300.0), at(620.0, 620.0), at(300.0, 620.0)]
  field = Field(:melons, corners)
  land = Land(size, fields: [field], temptations: [at(200.0, 420.0)])
  expect land.melons == [at(324.0, 420.0)]
  expect field.contains(land.melons[0]) and not field.contains(at(200.0, 420.0))
  expect land.route(at(200.0, 420.0), land.melons[0]) is none
}

test "no route goes round a fence through the scrub" {
  land = Land(size, rows: [[at(500.0, 20.0), at(500.0, 980.0)]])
  expect land.route(at(400.0, 100.0), at(600.0, 100.0)) is none
}
