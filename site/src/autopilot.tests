import ./plan
import ./station
import ./helpers/games { finish_errand, run_for }
import ./helpers/station_7 { galley, leak_in, reactor }

// Lets the autopilot play for up to ten minutes, and returns whether it patched every leak.
fn finishes(edit game: Game) -> Bool {
  var pilot = Autopilot()
  for _ in 0..600 * ticks_a_second {
    if game.score() is not none { return true }
    pilot.tick(edit game)
    game.tick()
  }

  false
}

test "the autopilot saves most of the air on each of forty stations, and never misses a hole" {
  var game = Game(each(1..=40))
  expect finishes(edit game)
  expect game.station.air.tally().aboard() * 100 > game.station.air.tally().supply() * 75
  expect not game.take_events().has(:missed)
}

test "in charge from the first tick, it finishes station 7 at tick 3,258 with 1,107 kg" {
  var game = Game(7)
  expect finishes(edit game) and game.finished_at == 3258 and game.score() == 1107
}

test "a station can still be patched after all of its rooms have emptied" {
  set_time_limit(2m)
  var game = Game(7)
  run_for(edit game, 1800)
  expect game.station.fullness(station.hub) < 0.03
  expect finishes(edit game)
}

type Meddling = hatch(u8) | pump(u8, Setting) | seal(u8) | wait(u8)

test "nothing that a player does to the hatches and pumps makes a station impossible" (
  number: u32,
  moves: [Meddling; 12],
) {
  set_time_limit(3m)
  var game = Game(number)
  for move in moves {
    match move {
      :hatch(k) => game.toggle_hatch(Int(k) % game.station.air.hatches.size)
      :pump(k, setting) => game.set_pump(Int(k) % plan.module_count, setting)
      :seal(k) => game.seal(Int(k) % plan.module_count)
      :wait(time) => for _ in 0..Int(time) * 5 { game.tick() }
    }
  }

  expect finishes(edit game)
}

// Station 7, with the caretaker sent to patch a hole, either by the player or by the autopilot.
fn about_to_patch(is_autopilots: Bool) -> Game {
  var game = Game(7), pilot = Autopilot()
  if not is_autopilots { game.act_on(:hull(galley, leak_in(galley).wall.center())) }

  while game.errand?.job != some(:patch) {
    pilot.tick(edit game)
    game.tick()
  }

  game
}

test "a patch is help if the autopilot ordered it or had charge of it for even a tick" {
  (is_autopilots, is_watched) = (each(false, true), each(false, true))
  var game = about_to_patch(is_autopilots), pilot = Autopilot()
  if is_watched { pilot.tick(edit game) }
  expect not game.was_helped
  finish_errand(edit game)
  expect game.station.patched_count() == 1 and game.was_helped == (is_autopilots or is_watched)
}

test "the player's own order replaces the autopilot's, and isn't help" {
  var game = about_to_patch(true)
  game.act_on(:hull(reactor, leak_in(reactor).wall.center()))
  finish_errand(edit game)
  expect game.station.patched_count() == 1 and not game.was_helped
}

// ## Storms

test "the autopilot weathers storms 1 to 20, with most of the air, and never misses a hole" {
  set_time_limit(3m)
  var game = Game.in_storm(each(1..=20))
  expect finishes(edit game) and game.station.patched_count() == 10
  expect game.station.air.tally().aboard() * 100 > game.station.air.tally().supply() * 75
  expect not game.take_events().has(:missed)
}

test "in charge from the first tick, it weathers storm 7 at tick 14,192 with 1,138 kg" {
  var game = Game.in_storm(7)
  expect finishes(edit game) and game.finished_at == 14_192 and game.score() == 1138
  expect game.storm?.losses(game.station) == some([2, 3, 98, 62])
}

test "it has both of the first wave's rooms under 20 kPa in time, and leaves the rest full" {
  var game = Game.in_storm(each(1..=20)), pilot = Autopilot()
  for _ in 0..19 * ticks_a_second {
    pilot.tick(edit game)
    game.tick()
  }

  for room in 0..plan.module_count {
    fullness = game.station.fullness(room)
    expect if game.is_marked(room) { fullness < 0.2 } else { fullness == 1 }
  }
}

test "it can take over a storm that was left alone until its second wave had struck" {
  set_time_limit(3m)
  var game = Game.in_storm(each(1..=8))
  run_for(edit game, 101)
  expect game.station.leaks.size == 3 and finishes(edit game)
}
