// The page's state: the game that's being played, and the part of it that the window shows.
import router
import storage
import ./autopilot { Autopilot }
import ./camera
import ./clock { Ticker }
import ./game { Event, Game, Kind }
import ./messages
import ./orders { Order }
import ./outcome { Ending, Outcome }
import ./pause
import ./readings { Readings }

// Figures that changed on every frame would be too restless to read.
const ticks_between_readings = 15

const last_number = 9999

// Each function that changes or replaces the game claims not to during a pause, and each one that
// changes it claims not to once it's lost.
pub var game = if named(:storm) is some(number) {
  Game.in_storm(number)
} else {
  Game(named(:station) else any_number())
}

// To prove those claims, Stet has to be shown that there is such a thing as a game.
pub spec fn example_game() -> Game { Game(7) }

// How many games there have been before this one.
pub var round = 0

// The caretaker works alone until someone takes over, unless the address asked for a game.
var pilot: Autopilot? = if Kind.all.all(kind => named(kind) is none) { Autopilot() } else { none }
pub live intent = @pilot?.intent
pub live is_watching = @pilot is not none

// The best share of a station's air that the player has saved, in thousandths. Storms have their
// own.
live best = storage.slot("best", 0)
live best_in_storms = storage.slot("best_in_storms", 0)

// How the game has just ended, until the player has seen that.
pub var ending: Ending? = none

pub var readings = Readings.of(@game)
pub var chosen_room: Size = 0

// It runs on from one game to the next, and so does the orbit.
pub var ticker = Ticker()

// The address can name a game, as in /?station=7 or /?storm=7.
fn named(kind: Kind) -> Size? {
  number = try (try router.query(kind.name)).parse_digits(10)
  if number <= last_number { Size(number) } else { none }
}

fn any_number() -> Size { 1 + Random.below(last_number) }

pub fn start_another(kind: Kind) { start(kind, any_number()) }

// Starts another game, but asks first if that would throw away the player's work.
pub fn offer_to_leave(next: Kind) {
  claim if old (not @is_watching
      and @game.storm is none
      and 0 < @game.station.patched_count() < @game.station.leaks.size) {
    identical(@game, old @game) and pause.reason == :question(next)
  }

  claim if old (not @is_watching
      and @game.storm is some(storm)
      and storm.strikes() > 0
      and not @game.has_ended()) {
    identical(@game, old @game) and pause.reason == :question(next)
  }

  if @game.is_under_way() and not @is_watching {
    pause.ask_before(next)
  } else {
    start_another(next)
  }
}

pub fn leave(next: Kind) {
  pause.resume()
  start_another(next)
}

pub fn start(kind: Kind, number: Size) {
  claim if old pause.reason is not none { identical(@game, old @game) }

  if pause.is_on() { return }
  @game = if kind == :storm { Game.in_storm(number) } else { Game(number) }
  @round += 1
  show_ending.stop()
  messages.after_new_game()
  (@chosen_room, @ending) = (0, none)
  camera.show_whole_station()
  if @is_watching { @pilot = Autopilot() }
  read_instruments()
}

pub fn watch(is_on: Bool) {
  claim if old (pause.reason is not none or @game.is_lost()) { identical(@game, old @game) }
  claim if is_on and old (pause.reason is none and not @game.is_lost()) { not @game.is_restoring }

  if pause.is_on() { return }
  if is_on and not @game.is_lost() {
    @game.call_off_restore()
    read_instruments()
  }

  @pilot = if is_on { Autopilot() } else { none }
}

// Moves the game on, and returns what happened.
pub fn advance(milliseconds: F64) -> List<Event> {
  claim if old (pause.reason is not none or @game.is_lost()) { identical(@game, old @game) }

  if is_stopped() { return [] }
  @ticker.add_frame(milliseconds)
  while not @game.is_lost() and @ticker.take_tick() {
    if edit @pilot is some(pilot) { pilot.tick(edit @game) }
    @game.tick()
    if @game.ticks % ticks_between_readings == 0 { read_instruments() }
  }

  events = @game.take_events()
  messages.after_frame(@game, events)
  if events.any(event => event is :restored | :warned | :struck | :lost) { read_instruments() }
  if events.any(event => event is :patched(_)) { note_patch() }
  if events.has(:lost) { show_ending(:lost) }
  events
}

fn is_stopped() -> Bool { pause.is_on() or @game.is_lost() }

// An ordinary station that's being watched gets no dialog.
fn note_patch() {
  if @is_watching and @game.kind() == :station { return }
  to_beat = if @game.kind() == :storm { @best_in_storms.value } else { @best.value }
  if judge(@game, to_beat) is some(finished) { show_ending(:scored(finished)) }
}

// Gives a finished game its outcome, and keeps it if it's the best.
fn judge(played: Game, to_beat: Int) -> Outcome? {
  claim result?.score == played.score()
  claim before keep_best(kind, share) {
    played.station.is_airtight()
      and not played.was_helped
      and share > to_beat
      and (kind == :storm) == (played.storm is not none)
  }

  // What's kept is the score, in thousandths of the supply.
  claim before keep_best(_, share) {
    played.score() is some(score) and share == score * 1000 / played.station.air.tally().supply()
  }

  if played.score() is none { return none }
  finished = Outcome.of(played.station.air.tally(), to_beat, played.was_helped)
  if finished.standing == :best { keep_best(played.kind(), finished.share) }
  finished
}

fn keep_best(kind: Kind, share: Int) {
  if kind == :storm { @best_in_storms.set(share) } else { @best.set(share) }
}

// It waits a moment, so that the last patch can be seen going on.
action show_ending(how: Ending) {
  restart if running

  await sleep(1500ms)
  await until not pause.is_on()
  @ending = how
}

pub fn dismiss_ending() { @ending = none }

// The autopilot goes from one game to the next of its kind for as long as it's left to.
task keep_working {
  run while @is_watching and @readings.has_ended

  // It counts a second at a time, so that the count can stop during a pause.
  for _ in 0..12 {
    await sleep(1s)
    await until not pause.is_on()
  }

  start_another(@game.kind())
}

fn read_instruments() {
  @readings = Readings.of(@game)
  if @is_watching { @chosen_room = @game.caretaker.room }
}

// Any order takes over from the autopilot. A dialog doesn't stop a press that began before it
// opened, so this has to check for one. In a storm that's lost, it does nothing.
pub fn give(order: Order) {
  claim if old (pause.reason is not none or @game.is_lost()) { identical(@game, old @game) }

  if is_stopped() { return }
  watch(false)
  order.carry_out(edit @game, @readings.gauges[@chosen_room])
  messages.after_order(order)
  if order is :touch(target) and target.room() is some(room) { @chosen_room = room }
  read_instruments()
}
