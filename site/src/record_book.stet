// The best trip on each night, which the browser keeps.
import storage
import ./rules/chapter { Chapter }
import ./rules/records { Records, Score }

live records = storage.slot("records", Records {})

pub fn best_on(chapter: Chapter) -> Score? { @records.value.bests.get(chapter.name) }

pub fn enter(chapter: Chapter, score: Score) {
  // No two uncharted nights are alike, so they have no record.
  if chapter == :uncharted { return }
  @records.change(it => it.enter(chapter.name, score))
}
