import ./farms
import ./trip { Order, longest_step }
import ./vector { at }
import ./walks {
  follow, heading_for, hurrying, lead_until, trip_among, trip_past_a_melon, walk_for, walk_until,
}

test "the countdown rounds up, and ends with the sunrise" {
  var trip = trip_among([], 1)
  expect time_to_sunrise(trip, 61) == "1:01"
  trip.advance(Order {}, 1.5)
  expect time_to_sunrise(trip, 61) == "1:00" and time_to_sunrise(trip, 1) == "Risen"
}

test "the news follows a melon from the first sniff, and then goes quiet" {
  var trip = trip_past_a_melon(2)
  order = heading_for(1900.0, 500.0)
  walk_until(edit trip, order, now => news(now) is not none)
  expect news(trip) == "Tumbo smells a melon. Rumble!" and doing(trip, 1) == :tempted
  walk_until(edit trip, order, now => now.melons_taken() == 1)
  expect news(trip) == "Tumbo made off with a melon."
  walk_for(edit trip, 5, order)
  expect news(trip) is none
}

test "the news names whoever nudged the wire, and not the calf who took fright" {
  var trip = trip_among([[at(900.0, 300.0), at(900.0, 700.0)]], 3)
  walk_until(edit trip, heading_for(1000.0, 500.0), now => doing(now, 1) == :startled)
  expect news(trip) == "Zuri nudged a wire, and the bees are out."
}

test "at the river, the news counts who's missing" {
  var trip = trip_among([], 5)
  walk_until(edit trip, heading_for(2400.0, 500.0), now => now.count_at_water() == 2)
  expect news(trip) == "Zuri is in the river, with 3 still to come."
}

test "the account of a trip names each thing that went wrong" {
  var trip = trip_past_a_melon(2)
  follow(edit trip, [])
  result = outcome.of(trip, 5) else panic("it never ended")
  expect verdict(result) == "Quiet, but sticky."
  expect account_of(:honest, result) == "1 melon taken"
  expect account_of(:quiet, result) == "No hives disturbed"
  prints = trip.trail.footprints.count(print => print.member == :tumbo)
  expect doings_of(:tumbo, trip.trail) == "{prints} footprints, 1 melon"
}

test "the player is warned once, and told of the waking and of each one who's seen" {
  night = farms.two_ways()
  var trip = night.begin(), guide = hurrying(night), heard = List<Text>()
  while not trip.is_over() {
    (before, known) = (news_of_farmers(trip), trip.trail.incidents.size)
    trip.advance(guide.next_order(trip), longest_step)
    if news_of_farmers(trip) is some(line) and line != before { heard.push(line) }
    for incident in trip.trail.incidents[known..].filter(incident => incident.mishap == :was_seen) {
      expect news_of_farmers(trip) is some(line) and line.contains(incident.member.called)
    }
  }

  // Zuri is past before the farmer gets to his fence, and the other five aren't.
  expect heard[..4] == [
    "A dog barks. The farmers wake at 10 hives.",
    "The farmers are awake!",
    "Tumbo was seen.",
    "Tumbo and Pili were seen.",
  ]
  expect heard.count(line => line.contains("dog")) == 1
  expect doings_of(:kito, trip.trail).ends_with(", 1 sighting")
  expect outcome.of(trip, 66).map(result => account_of(:unseen, result))
    == "5 sightings by lantern light"
}

test "the news says when the lanterns go out, and then goes quiet" {
  night = farms.two_ways()
  var trip = night.begin(), guide = hurrying(night)
  lead_until(edit trip, edit guide, now => now.watch.is_lit())
  walk_until(edit trip, Order {}, now => not now.watch.is_lit())
  expect news_of_farmers(trip) == "The lanterns have gone out."
  walk_for(edit trip, 5, Order {})
  expect news_of_farmers(trip) is none
}
