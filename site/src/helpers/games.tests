// Playing without the page.
import random
import ../air { Setting }
import ../clock { ticks_a_second }
import ../game { Game }
import ../route
import ../station { Leak, Station, steps_a_second }

pub fn breach_of(here: Station) -> Leak {
  here.leaks.first_where(leak => leak.origin == :breach) else panic("a storm has no breach")
}

pub fn pinholes_of(here: Station) -> List<Leak> {
  here.leaks.filter(leak => leak.origin == :pinhole)
}

pub fn run_for(edit game: Game, seconds: Int) {
  for _ in 0..seconds * ticks_a_second { game.tick() }
}

// The same for a station that's in no game, where only the air moves.
pub fn run_air_for(edit here: Station, seconds: Int) {
  for _ in 0..seconds * steps_a_second { here.air.step() }
}

pub fn finish_errand(edit game: Game) {
  while game.errand is not none { game.tick() }
}

pub fn finish_restoring(edit game: Game) {
  while game.is_restoring { game.tick() }
}

// Waits until the caretaker has patched the leak, or has been stopped on the way.
pub fn go_to_patch(edit game: Game, leak: Leak) {
  game.act_on(:hull(leak.room, leak.wall.center()))
  finish_errand(edit game)
}

pub fn opens(edit game: Game, hatch: Size) -> Bool {
  game.act_on(:hatch(hatch))
  game.station.air.hatches[hatch].is_open
}

pub fn refusing_hatches(game: Game) -> List<Size> {
  List
    .filled_by(game.station.air.hatches.size, k => Size(k))
    .filter(hatch => not route.can_pass(game.station.air, hatch))
}

// A station after some careless play, which leaves its rooms and its tanks at any pressure. Its
// pumps may still be running.
pub fn meddled_with(seed: u32) -> Game {
  var game = Game(seed % 10_000), rng = random.new(seed)
  for _ in 0..1 + rng.below(8) {
    room = rng.below(game.station.air.rooms.size)
    if rng.below(4) > 0 { game.seal(room) } else { game.unseal(room) }
    game.set_pump(room, Setting.all[rng.below(3)])
    if rng.below(3) == 0 {
      go_to_patch(edit game, copy game.station.leaks[rng.below(game.station.leaks.size)])
    }

    for _ in 0..rng.below(10 * ticks_a_second) { game.tick() }
    if rng.below(2) == 0 { game.set_pump(room, :off) }
  }

  // The air of two rooms may be in the middle of evening out.
  game.unseal(rng.below(game.station.air.rooms.size))
  game
}
