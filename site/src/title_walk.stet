// Beside the title, a family walks the chosen night by itself.
import ./rules/night { Guide, Night }
import ./rules/trip { Trip, longest_step }

// It starts this many seconds in.
const head_start = 7.0

var guide = Guide { path: [] }

pub fn begin(night: Night) -> Trip {
  var trip = night.begin()
  @guide = Guide { path: night.old_path }
  while trip.seconds < head_start { advance(edit trip, longest_step) }
  trip
}

pub fn advance(edit trip: Trip, seconds: F64) { trip.advance(@guide.next_order(trip), seconds) }
