import ./chapter { Chapter }
import ./farms
import ./land { Land }
import ./vector { at }

// Its round runs from 30 to 370 each way.
fn square_yard() -> Land {
  corners: List<Vector> = [at(0.0, 0.0), at(400.0, 0.0), at(400.0, 400.0), at(0.0, 400.0)]
  Land(at(2000.0, 1000.0), fields: [Field(:homestead, corners)])
}

// He's never held up, and never so much as brushes a wire.
fn watch_him_for(edit farmer: Farmer, land: Land, seconds: Int, steps_a_second: Int = 5) {
  for _ in 0..seconds * steps_a_second {
    before = farmer.position
    farmer.walk(land.fence, 1.0 / F64(steps_a_second), 0.0)
    expect farmer.is_asleep() or farmer.position != before
    expect farmer.position.distance_to(before) < 40.001 / F64(steps_a_second)
    expect land.fence.wires_within(19.9, farmer.position).is_empty()
  }
}

fn Farmer.is_at(self, x: F64, y: F64) -> Bool { @position.distance_to(at(x, y)) < 0.001 }

fn Farmer.distance_patrolled(self) -> F64 {
  @patrolled.sum(stretch => stretch.line.from.distance_to(stretch.line.to))
}

test "a farmer walks at 40 to the point nearest Zuri, and then clockwise, lap after lap" {
  (land, rate) = (square_yard(), each(30, 60, 144))
  var farmer = Farmer(land.fields[0])
  watch_him_for(edit farmer, land, 2)
  expect farmer.is_asleep() and farmer.is_at(200.0, 200.0)
  farmer.set_out(at(900.0, 200.0))
  for (seconds, x, y) in [
    (3, 320.0, 200.0), (2, 370.0, 230.0), (5, 310.0, 370.0), (68, 310.0, 370.0),
  ] {
    watch_him_for(edit farmer, land, seconds, steps_a_second: rate)
    expect farmer.is_at(x, y)
  }
}

test "he sets out again from where he is, and only what he walks with a light is recorded" {
  land = square_yard()
  var farmer = Farmer(land.fields[0])
  farmer.set_out(at(900.0, 200.0))
  watch_him_for(edit farmer, land, 4)
  farmer.send_to_bed()
  watch_him_for(edit farmer, land, 1)
  expect farmer.is_at(320.0, 200.0) and not farmer.is_asleep()
  farmer.set_out(at(320.0, -100.0))
  watch_him_for(edit farmer, land, 2)
  expect farmer.is_at(320.0, 120.0)
  farmer.send_to_bed()
  watch_him_for(edit farmer, land, 4)
  expect farmer.is_at(200.0, 200.0) and farmer.is_asleep()
  expect farmer.distance_patrolled().is_near(160.0 + 80.0, 0.001)
}

test "wherever Zuri stands, Melon Row's farmer stays inside on the way out, round and back" {
  set_time_limit(2m)
  land = farms.melon_row().land
  for x in 1300..=2600 by 65 {
    for y in 64..1300 by 90 {
      var farmer = Farmer(land.homesteads()[0])
      farmer.set_out(at(F64(x), F64(y)))

      // The way out takes up to 12 seconds and a round about 58, and he turns back from all over
      // it.
      watch_him_for(edit farmer, land, 72 + (x + y) % 59)
      farmer.send_to_bed()
      watch_him_for(edit farmer, land, 13)
      expect farmer.is_asleep() and farmer.is_at(1957.0, 322.0)
    }
  }
}

test "so does any farmer, however often he's called out and sent back" (
  chapter: Chapter,
  seed: Int,
  calls: List<(u8, u8, u8, u8)>,
) {
  land = chapter.night(seed).land
  for homestead in land.homesteads() {
    var farmer = Farmer(homestead)
    expect homestead.contains(farmer.position)
    for (x, y, out, back) in calls {
      farmer.set_out(at(F64(x) * land.size.x, F64(y) * land.size.y) / 255.0)
      watch_him_for(edit farmer, land, out % 30)
      farmer.send_to_bed()
      watch_him_for(edit farmer, land, back % 8)
    }
  }
}
