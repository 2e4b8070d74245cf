// How the page puts a trip into words.
import ./family { Member }
import ./outcome { Outcome, Star }
import ./temptation
import ./trail { Incident, Mishap, Trail }
import ./trip { Trip }
import ./watch { Alarm, waking_count }

const news_seconds = 4.0

pub fn clock(seconds: Int) -> Text { "{seconds / 60}:{(seconds % 60).zero_pad(2)}" }

pub fn time_to_sunrise(trip: Trip, sunrise: Int) -> Text {
  left = F64(sunrise) - trip.seconds
  if left < 0.0 { "Risen" } else { clock(left.ceil().to_int_clamped()) }
}

pub table Doing | label: Str {
  leading       | "leading"
  rumbling      | "rumbling"
  following     | "in line"
  tempted       | "tempted"
  startled      | "startled"
  sheltering    | "sheltering"
  drinking      | "at the water"
}

pub fn doing(trip: Trip, rank: Size) -> Doing {
  if trip.land.is_at_water(trip.herd[rank].position) { return :drinking }
  if rank == 0 {
    return if trip.hush > temptation.commanding_hush { :rumbling } else { :leading }
  }

  match trip.herd[rank].mind.mood {
    :following | :wary => :following
    :tempted(_) | :tugging(_) => :tempted
    :startled => :startled
    :sheltering => :sheltering
  }
}

// The one thing that the player most needs to hear, if there's anything.
pub fn news(trip: Trip) -> Text? {
  missing = trip.herd.size - trip.count_at_water()
  if missing == 0 { return "Everyone is at the water." }
  if doing(trip, 0) == :drinking { return "Zuri is in the river, with {missing} still to come." }

  // A fright follows a nudge at once, and the player needs to know about the nudge.
  for _, incident in reverse trip.trail.incidents {
    if trip.seconds - incident.seconds > news_seconds { break }
    name = incident.member.called
    match incident.mishap {
      :nudged_a_wire => return "{name} nudged a wire, and the bees are out."
      :took_a_melon => return "{name} made off with a melon."
      :took_fright | :was_seen => {}
    }
  }

  for rank, elephant in trip.herd {
    name = elephant.member.called
    if doing(trip, rank) == :startled { return "{name} is running for the nearest adult." }
    if doing(trip, rank) == :tempted { return "{name} smells a melon. Rumble!" }
  }

  none
}

// This has a line of its own, since it comes amid nudges that would crowd it out.
pub fn news_of_farmers(trip: Trip) -> Text? {
  var sentences = List<Text>()
  if trip.seconds - trip.watch.since <= news_seconds
      and announce(trip.watch.alarm) is some(change) {
    sentences.push(change)
  }

  var names = lately_seen(trip)
  if names.pop() is some(last) {
    sentences.push(
      if names.is_empty() { "{last} was seen." } else { "{names.join(", ")} and {last} were seen." }
    )
  }

  if sentences.is_empty() { none } else { sentences.join(" ") }
}

fn announce(alarm: Alarm) -> Text? {
  match alarm {
    :asleep => none
    :warned => "A dog barks. The farmers wake at {waking_count} hives."
    :awake => "The farmers are awake!"
    :back_to_bed => "The lanterns have gone out."
  }
}

// Their names, in the order that they walk.
fn lately_seen(trip: Trip) -> List<Text> {
  var seen = Set<Member>()
  for _, incident in reverse trip.trail.incidents {
    if trip.seconds - incident.seconds > news_seconds { break }
    if incident.mishap == :was_seen { seen.add(incident.member) }
  }

  Member.all.filter(member => seen.has(member)).map(member => "{member.called}")
}

pub fn verdict(outcome: Outcome) -> Str {
  if outcome.hives_disturbed >= 20 { return "The whole valley heard." }
  if not outcome.has(:quiet) { return "The bees noticed." }
  if not outcome.has(:honest) { return "Quiet, but sticky." }
  if not outcome.has(:early) { return "Quiet, but late." }
  "Not a bee stirred."
}

pub fn account_of(star: Star, outcome: Outcome) -> Text {
  match star {
    :quiet => "{counted(outcome.hives_disturbed, "hive", "hives")} disturbed"
    :honest => "{counted(outcome.melons_taken, "melon", "melons")} taken"
    :early => "Arrived at {clock(outcome.seconds)}, with sunrise at {clock(outcome.sunrise)}"
    :unseen if outcome.sightings == 0 => "Nobody was seen"
    :unseen => "{outcome.sightings.with_noun("sighting", "sightings")} by lantern light"
  }
}

fn counted(count: Size, one: Str, many: Str) -> Text {
  if count == 0 { "No {many}" } else { count.with_noun(one, many) }
}

// Such as "212 footprints, 1 nudge, 2 frights".
pub fn doings_of(member: Member, trail: Trail) -> Text {
  var parts: List<Text> = [trail.strides_by(member).with_noun("footprint", "footprints")]
  for mishap in Mishap.all {
    count = trail.count(mishap, member)
    if count > 0 { parts.push(count.with_noun(mishap.noun, "{mishap.noun}s")) }
  }

  parts.join(", ")
}

expect clock(0) == "0:00" and clock(65) == "1:05" and clock(600) == "10:00"
