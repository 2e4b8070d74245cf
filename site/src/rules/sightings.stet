// Who is seen by the light of a lantern.
import ./elephant { Elephant }
import ./trail { Trail }
import ./vector { Vector }
import ./watch { Watch, is_lit_by }

// Notes each one who has come into the light in this step, or whom the light has come to. It's one
// sighting, however long an elephant then stays there.
pub fn note_new(
  before: [Elephant],
  lanterns_before: [Vector],
  herd: [Elephant],
  watch: Watch,
  edit trail: Trail,
  now: F64,
) {
  proved require before.size == herd.size
  claim (trail.sightings() > 0)
    == (old trail.sightings() > 0 or any rank in 0..herd.size {
      watch.shines_on(herd[rank].position) and not is_lit_by(lanterns_before, before[rank].position)
    })

  lanterns = watch.lanterns()
  for rank, elephant in herd {
    was_lit = is_lit_by(lanterns_before, before[rank].position)
    if is_lit_by(lanterns, elephant.position) and not was_lit {
      trail.note(:was_seen, elephant, now)
    }
  }
}
