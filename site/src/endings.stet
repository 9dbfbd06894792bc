// When the dialog that ends a game opens, and when it goes.
import ./bests
import ./game { Event, Game }
import ./outcome { Ending }
import ./pause

// How the game has just ended, until the player has seen that.
pub var shown: Ending? = none

// `events` are what has happened in the game since the last frame.
pub fn after_frame(game: Game, events: [Event], is_watching: Bool) {
  if events.any(event => event is :patched(_)) { after_patch(game, is_watching) }
  if events.has(:lost) { show(:lost) }
}

// An ordinary station that's being watched gets no dialog.
fn after_patch(game: Game, is_watching: Bool) {
  if is_watching and game.kind() == :station { return }
  if bests.record(game) is some(finished) { show(:scored(finished)) }
}

pub fn after_new_game() {
  show.stop()
  dismiss()
}

pub fn dismiss() { @shown = none }

// It waits a moment, so that the last patch can be seen going on.
action show(how: Ending) {
  restart if running

  await sleep(1500ms)
  await until not pause.is_on()
  @shown = how
}
