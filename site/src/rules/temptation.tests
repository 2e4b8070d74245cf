import ./vector { at }
import ./walks { heading_for, trip_past_a_melon, walk_for, walk_to, walk_until }

test "the first calf to pass takes the melon, and the family walks on" {
  var trip = trip_past_a_melon(4)
  walk_to(edit trip, 1900.0, 500.0)
  expect trip.melons_taken() == 1 and trip.trail.count(:took_a_melon, :tumbo) == 1
  expect trip.hives_disturbed() == 0
  expect trip.herd.all(elephant => elephant.mind.mood == :following)
}

test "a melon tempts nobody who's given it a wide berth" {
  var trip = trip_past_a_melon(4, fence_y: 630.0)
  walk_to(edit trip, 1900.0, 500.0)
  expect trip.melons_taken() == 0
}

test "a rumble gets the family past a melon" {
  var trip = trip_past_a_melon(4)
  walk_to(edit trip, 1900.0, 500.0, is_rumbling: true)
  expect trip.melons_taken() == 0
}

test "a rumble calls off a calf that's already reaching" {
  var trip = trip_past_a_melon(4)
  walk_until(edit trip, heading_for(1900.0, 500.0), now => now.herd[1].mind.mood == :tempted(0))
  walk_for(edit trip, 1, heading_for(1900.0, 500.0))
  expect trip.herd[1].mind.mood == :tempted(0)
  walk_to(edit trip, 1900.0, 500.0, is_rumbling: true)
  expect trip.melons_taken() == 0
}

test "the nearest melon that's still there is the one that tempts" {
  melons = [
    Melon { place: at(0.0, 120.0) },
    Melon { place: at(0.0, 50.0), is_taken: true },
    Melon { place: at(0.0, -115.0) },
  ]
  expect noticed(Elephant(:pili, Vector {}), melons) == 2
  expect noticed(Elephant(:neema, Vector {}), melons) is none
}
