// How a finished game compares with the player's best.
import ./air { Tally }

// Stations differ in size, so games are compared by the share of the air that was saved, in
// thousandths. It's rounded down.
pub data Outcome { score: Int, share: Int, standing: Standing }

pub type Standing = best | behind(best: Int) | helped

// A storm that's lost has no score.
pub type Ending = scored(Outcome) | lost

// `was_helped` is whether the autopilot patched any of the leaks.
pub fn Outcome.of(tally: Tally, best: Int, was_helped: Bool) -> Outcome {
  claim result.score == tally.rooms + tally.tanks
  claim if tally.rooms >= 0 and tally.tanks >= 0 and tally.space >= 0 {
    0 <= result.score * 1000 - result.share * tally.supply() < tally.supply()
  }

  claim (result.standing == :best) == (not was_helped and result.share > best)
  claim (result.standing == :helped) == was_helped

  share = tally.aboard() * 1000 / tally.supply()
  standing: Standing = if was_helped {
    :helped
  } else if share > best {
    :best
  } else {
    :behind(best)
  }

  Outcome { score: tally.aboard(), share, standing }
}

test "only a better share, won without help, is a new best" {
  tally = Tally { rooms: 1000, tanks: 99, space: 101 }
  expect Outcome.of(tally, 914, false) == Outcome { score: 1099, share: 915, standing: :best }
  expect Outcome.of(tally, 915, false).standing == :behind(915)
  expect Outcome.of(tally, 0, true).standing == :helped
}
