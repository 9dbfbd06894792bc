// The page's state: the game that's being played, and the part of it that the window shows.
import router
import shading { Vec2, vec2 }
import ./game { Event, Game }
import ./target { Target }
import ./viewport { Viewport }

const tick_milliseconds = 1000.0 / 60.0

pub var game = Game(first_number())
pub var viewport = Viewport {}

// What the pointer is over.
pub var hovered: Target? = none

// The time that has passed and hasn't yet made a whole tick, in milliseconds.
var unspent = tick_milliseconds / 4.0

// The address can name a station, as in /?station=7.
fn first_number() -> Size {
  named = router.query("station")?.parse_digits(10)
  if named is some(number) and number <= 9999 { Size(number) } else { 1 + Random.below(9999) }
}

// Moves the game on, and returns what happened. A hidden tab gets no frames, so the gap is limited.
pub fn advance(milliseconds: F64) -> List<Event> {
  @unspent += min(milliseconds, 100.0)
  while @unspent >= tick_milliseconds {
    @game.tick()
    @unspent -= tick_milliseconds
  }

  @game.take_events()
}

pub fn resize(window: Vec2) {
  if @viewport.window != window { @viewport.window = window }
}

// ## The pointer

fn target_of(event: PointerEvent) -> Target? {
  target.under(@game.station.deck, @viewport.to_world(vec2(F32(event.x), F32(event.y))))
}

pub fn move_pointer(event: PointerEvent) { @hovered = target_of(event) }

pub fn lift(event: PointerEvent) {
  if target_of(event) is some(found) { @game.act_on(found) }
}

pub fn leave() { @hovered = none }
