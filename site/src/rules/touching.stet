// The two ways in which touching a wire nudges it. `now` is the trip's clock.
import ./elephant { Elephant, have_the_same_bodies }
import ./hives { Hive, send_nudge, were_only_sent_to }
import ./land { Land }
import ./promises { has_nudged, roused_what_it_met, shaken_only_by }
import ./trail { Trail }

// An elephant that goes on rubbing along a fence nudges it again this often, in seconds.
const nudge_interval = 1.5

// Sends every nudge of a step, in which the family has walked on from `before`.
pub fn nudge_wires(
  before: [Elephant],
  edit herd: List<Elephant>,
  land: Land,
  edit hives: List<Hive>,
  edit trail: Trail,
  now: F64,
) {
  proved require before.size == herd.size and hives.size == land.fence.wires.size
  claim have_the_same_bodies(old herd, herd) and trail.has_the_tracks_of(old trail)
  claim trail.sightings() == old trail.sightings()
  claim shaken_only_by(herd, land, old hives, hives) and were_only_sent_to(old hives, hives)
  claim every rank, elephant in herd {
    if elephant.is_moving() and now >= (old herd)[rank].next_nudge {
      has_nudged(elephant, land, hives)
    }
  }

  claim every rank, elephant in herd {
    roused_what_it_met(before[rank], elephant, land, old hives, hives)
  }

  nudge_by_rubbing(edit herd, land, edit hives, edit trail, now)
  nudge_by_meeting(before, edit herd, land, edit hives, edit trail, now)
}

// Whoever walks along a fence nudges the nearest wire every so often.
fn nudge_by_rubbing(
  edit herd: List<Elephant>,
  land: Land,
  edit hives: List<Hive>,
  edit trail: Trail,
  now: F64,
) {
  proved require hives.size == land.fence.wires.size
  claim have_the_same_bodies(old herd, herd) and trail.sightings() == old trail.sightings()
  claim shaken_only_by(herd, land, old hives, hives) and were_only_sent_to(old hives, hives)
  claim every elephant in old herd {
    if elephant.is_moving() and now >= elephant.next_nudge { has_nudged(elephant, land, hives) }
  }

  for rank in 0..herd.size {
    invariant every later in rank..herd.size { identical(herd[later], (old herd)[later]) }

    // A later elephant's nudge takes nothing away from an earlier one's.
    invariant every done in (old herd)[..rank] {
      if done.is_moving() and now >= done.next_nudge { has_nudged(done, land, hives) }
    }

    edit elephant = herd[rank]
    if now < elephant.next_nudge or not elephant.is_moving() { continue }
    wire = elephant.touched_wire(land) else continue
    nudge(wire, edit elephant, land, edit hives, edit trail, now)
  }
}

// Coming up against a wire whose bees are in is always a nudge, even for one who was shoved there,
// or who has only just nudged another.
fn nudge_by_meeting(
  before: [Elephant],
  edit herd: List<Elephant>,
  land: Land,
  edit hives: List<Hive>,
  edit trail: Trail,
  now: F64,
) {
  proved require before.size == herd.size and hives.size == land.fence.wires.size
  claim have_the_same_bodies(old herd, herd) and trail.sightings() == old trail.sightings()
  claim shaken_only_by(herd, land, old hives, hives) and were_only_sent_to(old hives, hives)
  claim every rank, elephant in herd {
    roused_what_it_met(before[rank], elephant, land, old hives, hives)
  }

  for rank in 0..herd.size {
    nudge_each_wire_it_met(before[rank], edit herd[rank], land, edit hives, edit trail, now)
  }
}

fn nudge_each_wire_it_met(
  was: Elephant,
  edit elephant: Elephant,
  land: Land,
  edit hives: List<Hive>,
  edit trail: Trail,
  now: F64,
) {
  proved require hives.size == land.fence.wires.size
  claim trail.sightings() == old trail.sightings()
  claim shaken_only_by([elephant], land, old hives, hives) and were_only_sent_to(old hives, hives)
  claim roused_what_it_met(was, elephant, land, old hives, hives)

  touched = elephant.touched_wires(land)
  for done, wire in touched {
    invariant were_only_sent_to(old hives, hives)
    invariant every met in touched[..done] {
      was.touches(land.fence.wires[met]) or hives[met].is_roused()
    }

    if not hives[wire].is_roused() and not was.touched_wires(land).has(wire) {
      nudge(wire, edit elephant, land, edit hives, edit trail, now)
    }
  }
}

fn nudge(
  wire: Size,
  edit elephant: Elephant,
  land: Land,
  edit hives: List<Hive>,
  edit trail: Trail,
  now: F64,
) {
  send_nudge(edit hives, land.fence, wire, elephant.nudge_strength())
  elephant.next_nudge = now + nudge_interval
  trail.note(:nudged_a_wire, elephant, now)
}
