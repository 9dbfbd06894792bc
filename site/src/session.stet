// The game that's being played on the page, and who is playing it. Only this file can change it.
import router
import ./autopilot { Autopilot }
import ./camera
import ./clock { Ticker }
import ./endings
import ./game { Event, Game, Kind }
import ./messages
import ./orders { Order }
import ./pause
import ./readings { Readings }
import ./station

// Figures that changed on every frame would be too restless to read.
const ticks_between_readings = 15

const last_number = 9999

// Each function that changes or replaces the game claims not to during a pause, and each one that
// changes it claims not to once it's lost.
pub var game = if named(:storm) is some(number) {
  Game.in_storm(number)
} else {
  Game(named(:station) else any_number())
}

// To prove those claims, Stet has to be shown that there is such a thing as a game.
pub spec fn example_game() -> Game { Game(7) }

// How many games there have been before this one.
pub var round = 0

// The caretaker works alone until someone takes over, unless the address asked for a game.
var pilot: Autopilot? = if Kind.all.all(kind => named(kind) is none) { Autopilot() } else { none }
pub live intent = @pilot?.intent
pub live is_watching = @pilot is not none

pub var readings = Readings.of(@game)

// The room that Seal and the pump's buttons work on.
pub var chosen_room: Size = station.hub

// It runs on from one game to the next, and so does the orbit.
pub var ticker = Ticker()

// ## Starting a game

// The address can name a game, as in /?station=7 or /?storm=7.
fn named(kind: Kind) -> Size? {
  number = try (try router.query(kind.name)).parse_digits(10)
  if number <= last_number { Size(number) } else { none }
}

fn any_number() -> Size { 1 + Random.below(last_number) }

pub fn start_another(kind: Kind) { start(kind, any_number()) }

// Starts another game, but asks first if that would throw away the player's work.
pub fn offer_to_leave(next: Kind) {
  claim if old (not @is_watching
      and @game.storm is none
      and 0 < @game.station.patched_count() < @game.station.leaks.size) {
    identical(@game, old @game) and pause.reason == :question(next)
  }

  claim if old (not @is_watching
      and @game.storm is some(storm)
      and storm.strikes() > 0
      and not @game.has_ended()) {
    identical(@game, old @game) and pause.reason == :question(next)
  }

  if @game.is_under_way() and not @is_watching {
    pause.ask_before(next)
  } else {
    start_another(next)
  }
}

pub fn leave(next: Kind) {
  pause.resume()
  start_another(next)
}

pub fn start(kind: Kind, number: Size) {
  claim if old pause.reason is not none { identical(@game, old @game) }

  if pause.is_on() { return }
  @game = if kind == :storm { Game.in_storm(number) } else { Game(number) }
  @round += 1
  endings.after_new_game()
  messages.after_new_game()
  @chosen_room = station.hub
  camera.show_whole_station()
  if @is_watching { @pilot = Autopilot() }
  read_instruments()
}

// The autopilot goes from one game to the next of its kind for as long as it's left to.
task keep_working {
  run while @is_watching and @readings.has_ended

  // It counts a second at a time, so that the count can stop during a pause.
  for _ in 0..12 {
    await sleep(1s)
    await until not pause.is_on()
  }

  start_another(@game.kind())
}

// ## Playing it

pub fn watch(is_on: Bool) {
  claim if old (pause.reason is not none or @game.is_lost()) { identical(@game, old @game) }
  claim if is_on and old (pause.reason is none and not @game.is_lost()) { not @game.is_restoring }

  if pause.is_on() { return }
  if is_on and not @game.is_lost() {
    @game.call_off_restore()
    read_instruments()
  }

  @pilot = if is_on { Autopilot() } else { none }
}

// Any order takes over from the autopilot. A dialog doesn't stop a press that began before it
// opened, so this has to check for one. In a storm that's lost, it does nothing.
pub fn give(order: Order) {
  claim if old (pause.reason is not none or @game.is_lost()) { identical(@game, old @game) }

  if is_stopped() { return }
  watch(false)
  order.carry_out(edit @game, @readings.gauges[@chosen_room])
  messages.after_order(order)
  if order is :touch(target) and target.room() is some(room) { @chosen_room = room }
  read_instruments()
}

// Moves the game on, and returns what happened.
pub fn advance(milliseconds: F64) -> List<Event> {
  claim if old (pause.reason is not none or @game.is_lost()) { identical(@game, old @game) }

  if is_stopped() { return [] }
  @ticker.add_frame(milliseconds)
  while not @game.is_lost() and @ticker.take_tick() {
    if edit @pilot is some(pilot) { pilot.tick(edit @game) }
    @game.tick()
    if @game.ticks % ticks_between_readings == 0 { read_instruments() }
  }

  events = @game.take_events()
  messages.after_frame(@game, events)
  if events.any(event => event is :restored | :warned | :struck | :lost) { read_instruments() }
  endings.after_frame(@game, events, @is_watching)
  events
}

fn is_stopped() -> Bool { pause.is_on() or @game.is_lost() }

fn read_instruments() {
  @readings = Readings.of(@game)
  if @is_watching { @chosen_room = @game.caretaker.room }
}
