// Playing without the page.
import ../game { Game, ticks_a_second }
import ../station { Station, steps_a_second }

pub fn run_for(edit game: Game, seconds: Int) {
  for _ in 0..seconds * ticks_a_second { game.tick() }
}

// The same for a station that's in no game, where only the air moves.
pub fn run_air_for(edit here: Station, seconds: Int) {
  for _ in 0..seconds * steps_a_second { here.air.step() }
}

pub fn finish_errand(edit game: Game) {
  while game.errand is not none { game.tick() }
}

pub fn finish_restoring(edit game: Game) {
  while game.is_restoring { game.tick() }
}
