// The page's state: the game that's being played, and the part of it that the window shows.
import router
import shading { Vec2 }
import extra/gestures { Motion }
import widgets/toasts
import ./air { Setting }
import ./game { Event, Game }
import ./readings { Readings }
import ./target { Target }
import ./viewport { Viewport }
import ./words

const tick_milliseconds = 1000.0 / 60.0

// Figures that changed on every frame would be too restless to read.
const ticks_between_readings = 15

pub var game = Game(first_number())
pub var readings = Readings.of(@game)
pub var chosen_room: Size = 0
pub var viewport = Viewport {}

// The time that has passed and hasn't yet made a whole tick, in milliseconds.
var unspent = tick_milliseconds / 4.0

// The address can name a station, as in /?station=7.
fn first_number() -> Size {
  named = router.query("station")?.parse_digits(10)
  if named is some(number) and number <= 9999 { Size(number) } else { 1 + Random.below(9999) }
}

// Moves the game on, and returns what happened. A hidden tab gets no frames, so the gap is limited.
pub fn advance(milliseconds: F64) -> List<Event> {
  @unspent += min(milliseconds, 100.0)
  while @unspent >= tick_milliseconds {
    @game.tick()
    @unspent -= tick_milliseconds
    if @game.ticks % ticks_between_readings == 0 { read_instruments() }
  }

  events = @game.take_events()
  for event in events { announce(event) }
  events
}

fn read_instruments() { @readings = Readings.of(@game) }

fn announce(event: Event) {
  text = words.news(@game.station, event) else return
  toasts.show(text, kind: if event is :patched(_) { :success } else { :info }, duration: 4s)
}

// A window of a new size shows the whole station again.
pub fn resize(window: Vec2) {
  if @viewport.window != window { @viewport = Viewport { window } }
}

pub fn look(motion: Motion) { @viewport.follow(motion) }

// ## Orders

pub fn touch(target: Target) {
  @game.act_on(target)
  @chosen_room = target.room() else @chosen_room
  read_instruments()
}

pub fn toggle_seal() {
  if @readings.gauges[@chosen_room].is_shut {
    @game.unseal(@chosen_room)
  } else {
    @game.seal(@chosen_room)
  }

  read_instruments()
}

pub fn toggle_pump(setting: Setting) {
  is_on = @game.station.air.pumps[@chosen_room].setting == setting
  @game.set_pump(@chosen_room, if is_on { :off } else { setting })
  read_instruments()
}
