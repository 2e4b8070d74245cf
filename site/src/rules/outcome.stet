// How a finished trip went.
import ./records { Score }
import ./trip { Trip }

// These are for no hive disturbed, no melon taken, arriving by sunrise, and nobody seen.
pub type Star = quiet | honest | early | unseen

// Only `of` can make one, so whatever is given an Outcome knows that the trip is over. A part of a
// second counts as a whole one.
pub type Outcome {
  pub readonly seconds: Size,
  pub readonly sunrise: Int,
  pub readonly hives_disturbed: Size,
  pub readonly melons_taken: Size,
  pub readonly sightings: Size,
}

pub fn of(trip: Trip, sunrise: Int) -> Outcome? {
  // No bee, farmer or sunrise can end a trip, and nor can the leader by herself.
  claim (result is not none)
    == every elephant in trip.herd { trip.land.is_at_water(elephant.position) }
  claim if result is some(outcome) {
    outcome.has(:quiet) == (every hive in trip.hives { not hive.is_disturbed() })
      and outcome.has(:honest) == (every melon in trip.melons { not melon.is_taken })
      and outcome.has(:unseen) == (trip.trail.sightings() == 0)
  }

  // The count that's shown is of every hive that has felt a nudge of 30 or more.
  claim if result is some(outcome) {
    outcome.hives_disturbed == trip.hives.count(hive => hive.hardest_shake >= 30)
  }

  claim if result is some(outcome) and 0.0 <= trip.seconds <= 1e6 and 0 <= sunrise <= 1_000_000 {
    outcome.has(:early) == (trip.seconds.ceil() <= F64(sunrise))
  }

  if not trip.is_over() { return none }
  Outcome {
    seconds: rounded_up(trip.seconds),
    sunrise,
    hives_disturbed: trip.hives_disturbed(),
    melons_taken: trip.melons_taken(),
    sightings: trip.trail.sightings(),
  }
}

fn rounded_up(seconds: F64) -> Size {
  claim if 0.0 <= seconds <= 1e6 { F64(result) == seconds.ceil() }

  seconds.ceil().to_int_clamped(0, 1_000_000_000)
}

pub fn Outcome.has(self, star: Star) -> Bool {
  match star {
    :quiet => @hives_disturbed == 0
    :honest => @melons_taken == 0
    :early => @seconds <= @sunrise
    :unseen => @sightings == 0
  }
}

pub fn Outcome.stars(self) -> List<Star> { Star.all.filter(star => @has(star)) }

pub fn Outcome.score(self) -> Score {
  claim result.stars
    == Int(@has(:quiet)) + Int(@has(:honest)) + Int(@has(:early)) + Int(@has(:unseen))
  claim result.seconds == @seconds

  Score { stars: @stars().size, seconds: @seconds }
}
