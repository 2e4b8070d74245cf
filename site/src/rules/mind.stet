// What each elephant has on its mind, and what changes it.
import ./elephant { Elephant, Intent }
import ./land { Land }
import ./refuge
import ./temptation { Melon, commanding_hush }
import ./vector { Vector }
import ./watch { is_lit_by }

// A calf takes fright at bees within this distance.
pub const fright_range = 135.0

pub const bolting_speed = 140.0
const sheltering_seconds = 1.6

// A calf that has been comforted keeps its nerve for a while, so it can get past the same bees
// or the same lantern.
const wary_seconds = 4.0

// A follower gives up on a melon that it can't get to, and ignores the others while it catches up.
const longest_reach = 3.5
const catching_up_seconds = 1.5
const tugging_seconds = 0.6

// A melon is named by its index.
pub type Mood = following | tempted(Int) | tugging(Int) | startled | sheltering | wary

// `seconds` is how long it has been in this mood.
pub data Mind { mood: Mood = :following, seconds: F64 = 0.0 }

// What the family can see and hear.
pub data Scene {
  land: read Land,
  herd: [Elephant],
  swarms: [Vector],
  lanterns: [Vector],
  melons: [Melon],
  hush: F64,
}

pub fn Mind.after(self, seconds: F64, scene: Scene, rank: Size) -> Mind {
  claim (result.mood == :startled) == is_afraid(
    @mood,
    scene.herd[rank],
    scene.herd,
    scene.land,
    scene.swarms,
    is_lit_by(scene.lanterns, scene.herd[rank].position),
  )

  mood = @next_mood(scene, rank)
  if mood == @mood { Mind { mood, seconds: @seconds + seconds } } else { Mind { mood } }
}

// Bees or a lantern startle a calf, unless it has just been comforted. It stays startled, wherever
// they are, until it's beside an adult with no wire between them.
pub spec fn is_afraid(
  was: Mood,
  elephant: Elephant,
  herd: [Elephant],
  land: Land,
  swarms: [Vector],
  is_in_the_light: Bool,
) -> Bool {
  here = elephant.position
  match was {
    :sheltering | :wary => false
    :startled => every other in herd {
      other.member.is_calf
        or not land.fence.is_clear(here, other.position)
        or not (here.distance_to(other.position)
          < (elephant.member.radius + other.member.radius) * 1.3)
    }
    else => elephant.member.is_calf
      and (is_in_the_light or any bees in swarms { bees.distance_to(here) < fright_range })
  }
}

fn Mind.next_mood(self, scene: Scene, rank: Size) -> Mood {
  elephant = scene.herd[rank]
  match @mood {
    :following | :tempted(_) | :tugging(_) if takes_fright(elephant, scene) => :startled
    :following | :tempted(_) | :tugging(_) if scene.hush > commanding_hush => :following
    :following if @seconds > catching_up_seconds => {
      if temptation.noticed(elephant, scene.melons) is some(melon) {
        :tempted(melon)
      } else {
        :following
      }
    }
    :tempted(melon) | :tugging(melon) if scene.melons[melon].is_taken => :following
    :tempted(melon) if temptation.is_within_reach(elephant, scene.melons[melon].place) =>
      :tugging(melon)
    :tempted(_) if @seconds > longest_reach => :following
    :startled if is_beside_an_adult(elephant, scene) => :sheltering
    :sheltering if @seconds > sheltering_seconds => :wary
    :wary if @seconds > wary_seconds => :following
    else => @mood
  }
}

// The melon that it has tugged at for long enough to pull up.
pub fn Mind.prize(self) -> Int? {
  if @mood is :tugging(melon) and @seconds > tugging_seconds { melon } else { none }
}

fn takes_fright(elephant: Elephant, scene: Scene) -> Bool {
  if not elephant.member.is_calf { return false }
  is_lit_by(scene.lanterns, elephant.position)
    or scene.swarms.any(bees => bees.distance_to(elephant.position) < fright_range)
}

// An adult on the other side of a wire is no comfort.
fn is_beside_an_adult(calf: Elephant, scene: Scene) -> Bool {
  scene.herd.any(other => {
    not other.member.is_calf
      and calf.position.distance_to(other.position)
        < (calf.member.radius + other.member.radius) * 1.3
      and scene.land.fence.is_clear(calf.position, other.position)
  })
}

// The adults keep moving, so a calf chooses again at every step.
pub fn bolt(land: Land, herd: [Elephant], calf: Elephant) -> Intent {
  safety = refuge.nearest(land, herd, calf.position) else return calf.stand_still()
  Intent { aim: safety.route.next_stop(), speed: bolting_speed }
}

// It keeps pace at the side of the adult that it ran to.
pub fn shelter(land: Land, herd: [Elephant], calf: Elephant) -> Intent {
  safety = refuge.nearest(land, herd, calf.position) else return calf.stand_still()
  adult = herd[safety.adult]
  lag = safety.route.length - (calf.member.radius + adult.member.radius) * 1.2
  Intent { aim: safety.route.next_stop(), speed: (lag * 6.0).clamp(0.0, bolting_speed) }
}
