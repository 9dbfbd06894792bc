// The best share of a station's air that the player has saved, in thousandths. Storms have their
// own. Both are kept in the browser.
import storage
import ./game { Game, Kind }
import ./outcome { Outcome }

live best = storage.slot("best", 0)
live best_in_storms = storage.slot("best_in_storms", 0)

// Gives a finished game its outcome, and keeps its share if that's the best of its kind.
pub fn record(played: Game) -> Outcome? {
  judge(played, if played.kind() == :storm { @best_in_storms.value } else { @best.value })
}

fn judge(played: Game, to_beat: Int) -> Outcome? {
  claim result?.score == played.score()
  claim before keep_best(kind, share) {
    played.station.is_airtight()
      and not played.was_helped
      and share > to_beat
      and (kind == :storm) == (played.storm is not none)
  }

  // What's kept is the score, in thousandths of the supply.
  claim before keep_best(_, share) {
    played.score() is some(score) and share == score * 1000 / played.station.air.tally().supply()
  }

  if played.score() is none { return none }
  finished = Outcome.of(played.station.air.tally(), to_beat, played.was_helped)
  if finished.standing == :best { keep_best(played.kind(), finished.share) }
  finished
}

fn keep_best(kind: Kind, share: Int) {
  if kind == :storm { @best_in_storms.set(share) } else { @best.set(share) }
}
