// The messages that pass over the page: a line of news, or what a hatch says when it refuses.
import widgets/toasts
import ./air { Air }
import ./game { Event, Game }
import ./orders { Order }
import ./refusal { Refusal }
import ./route
import ./session
import ./words

// The refusal whose message is up.
pub var shown: Refusal? = none

// ## When a hatch's message comes and goes
// It comes when a hatch refuses, and stays for 15 seconds, so that it can be read and followed.
// Nothing outside this section puts it up or takes it down.

// `events` are what has happened in the game since the last frame.
pub fn after_frame(game: Game, events: [Event]) {
  // It goes once it's out of date, and a new one takes its place if the hatch would still refuse.
  if @shown is some(last) and is_out_of_date(last, game.station.air) {
    take_down()
    if not route.can_pass(game.station.air, last.hatch) { put_up(last.renewed(game)) }
  }

  for event in events {
    if Refusal.of(game, event) is some(refused) { put_up(refused) } else { tell_news(game, event) }
  }

  if events.has(:lost) { take_down() }
}

// Its hatch is open, or the tanks no longer allow its advice.
fn is_out_of_date(refused: Refusal, air: Air) -> Bool {
  air.hatches[refused.hatch].is_open
    or (refused.remedy is :follow(way) and not way.suits_tanks(air))
}

// Restore sets every pump, so no advice from before it still holds.
pub fn after_order(order: Order) {
  if order is :restore { take_down() }
}

pub fn after_new_game() { take_down() }

// "Restore is still refilling" goes however that ends, and nothing takes its place.
task after_restore {
  run while @shown is some(last) and last.remedy is :await_restore and not session.game.is_restoring

  take_down()
}

// ## The toasts

// Only a toast with a button can be taken down early, so it has one, which style.css hides.
action put_up(refused: Refusal) {
  restart if running

  @shown = refused
  text = words.explain(session.game.station, refused)
  _ = await toasts.show_with_button(text, "Dismiss", kind: :warning, duration: 15s)
  @shown = none
}

fn take_down() {
  put_up.stop()
  @shown = none
}

fn tell_news(game: Game, event: Event) {
  text = words.news(game.station, event) else return
  toasts.show(text, kind: if event is :patched(_) { :success } else { :info }, duration: 4s)
}
