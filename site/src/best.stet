// The best score at each pace, which is kept in the browser.
import json { Json }
import storage
import ./rules/hopper { Pace }

data Scores { by_pace: Map<Text, Int> = Map() }
Scores is Json

live scores = storage.slot("best-scores", Scores {})

pub fn score_at(pace: Pace) -> Int { @scores.value.by_pace.get(pace.name) else 0 }

pub fn record(pace: Pace, score: Int) {
  @scores.change(it => it.by_pace[pace.name] = max(it.by_pace.get(pace.name) else 0, score))
}
