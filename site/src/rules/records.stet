// The best trip on each night.
import json { Json }

pub type Stars = Int where 0 <= it <= 4

pub data Score { stars: Stars, seconds: Size }

pub Score is Json {
  version = 2

  // A trip that earned all three stars disturbed no hive, and so woke nobody.
  fn upgrade(take old: ScoreV1) -> Score {
    Score { stars: if old.stars == 3 { 4 } else { old.stars }, seconds: old.seconds }
  }
}

// A score from before there were farmers, and a star for not being seen.
data ScoreV1 { stars: StarsV1, seconds: Size }
pub ScoreV1 is Json

type StarsV1 = Int where 0 <= it <= 3

// Stars come first, and time only settles a tie.
pub fn Score.beats(self, other: Score) -> Bool {
  @stars > other.stars or (@stars == other.stars and @seconds < other.seconds)
}

// The keys are the nights' names.
pub data Records { bests: Map<Text, Score> = Map() }
pub Records is Json { is_saved = true }

pub fn Records.enter(edit self, night: Str, score: Score) {
  claim @bests.get(night) is some(best)
    and not score.beats(best)
    and (best == score or (old @bests).get(night) == best)

  // The record is at least as good as this trip: it has more stars, or as many and is no slower.
  claim @bests.get(night) is some(best)
    and best.stars >= score.stars
    and (best.stars > score.stars or best.seconds <= score.seconds)

  // No trip can cost the player a star that they've earned, on this night or any other.
  claim every name, before in old @bests {
    @bests.get(name) is some(after) and after.stars >= before.stars
  }

  // A best time is only given up for more stars, and only on the night that was walked.
  claim every name, before in old @bests {
    @bests.get(name) is some(after)
      and (after == before or name == night)
      and (after.stars > before.stars or after.seconds <= before.seconds)
  }

  if @bests.get(night) is some(best) and not score.beats(best) { return }
  @bests[night] = score
}
