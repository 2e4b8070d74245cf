// How a finished trip went.
import ./records { Score }
import ./trip { Trip }

// Each is worth a star: no hive disturbed, no melon taken, and arriving by sunrise.
pub type Mark = quiet | honest | early

// Only `of` can make one, so whatever is given an Outcome knows that the trip is over. A part of a
// second counts as a whole one.
pub type Outcome {
  pub readonly seconds: Size,
  pub readonly sunrise: Int,
  pub readonly hives_disturbed: Size,
  pub readonly crops_eaten: Size,
}

pub fn of(trip: Trip, sunrise: Int) -> Outcome? {
  // Neither the bees nor the sunrise can end a trip, and nor can the leader by herself.
  claim (result is not none)
    == every elephant in trip.herd { trip.land.is_at_water(elephant.position) }
  claim if result is some(outcome) {
    outcome.has(:quiet) == (every hive in trip.hives { not hive.is_disturbed() })
      and outcome.has(:honest) == (every crop in trip.crops { not crop.is_eaten })
  }

  if not trip.is_over() { return none }
  Outcome {
    seconds: trip.seconds.ceil().to_int_clamped(0, 1_000_000_000),
    sunrise,
    hives_disturbed: trip.hives_disturbed(),
    crops_eaten: trip.crops_eaten(),
  }
}

pub fn Outcome.has(self, mark: Mark) -> Bool {
  match mark {
    :quiet => @hives_disturbed == 0
    :honest => @crops_eaten == 0
    :early => @seconds <= @sunrise
  }
}

pub fn Outcome.marks(self) -> List<Mark> { Mark.all.filter(mark => @has(mark)) }

pub fn Outcome.score(self) -> Score { Score { stars: @marks().size, seconds: @seconds } }
