// The best score at each pace, which is kept in the browser.
import storage
import ./rules/hopper { Pace }

live scores = storage.slot("best-scores", Map<Text, Int>())

pub fn score_at(pace: Pace) -> Int { @scores.value.get(pace.name) else 0 }

pub fn record(pace: Pace, score: Int) {
  @scores.change(it => it[pace.name] = max(it.get(pace.name) else 0, score))
}
