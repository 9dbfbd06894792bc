// These tests know of a refusal only what a player does: they read its words, and do as they say.
import random
import ./clock { ticks_a_second }
import ./game { Game }
import ./refusal { Refusal }
import ./station { Station, steps_a_second }
import ./words { explain, hint }
import ./helpers/games {
  breach_of, go_to_patch, meddled_with, opens, pinholes_of, refusing_hatches, run_for,
}
import ./helpers/station_7 { greenhouse, quarters, quarters_hatch }
import ./helpers/steps { Deed, Delays, steps_in, take_steps }

const extreme_paces = [
  Delays {},
  Delays { first: 180 },
  Delays { next: 180 },
  Delays { first: 180, next: 180 },
]

// Touches a hatch that refuses, and returns its message. Pointing at it has to say the same.
fn refusal_at(edit game: Game, hatch: Size) -> Text {
  pointed = hint(game, :hatch(hatch))
  _ = game.take_events()
  game.act_on(:hatch(hatch))
  expect game.take_events() == [:refused(hatch)]
  expect explain(game.station, Refusal.at(game, hatch)) == pointed
  pointed
}

fn obey(edit game: Game, message: Str, pace: Delays = Delays {}) {
  take_steps(edit game, steps_in(game.station.deck, message), pace: pace)
}

test "at the start, the advice is to pump out, and it opens the breached room" {
  var game = Game(each(1..=100))
  hatch = route.hatches_of(game.station.air, breach_of(game.station).room)[0]
  message = refusal_at(edit game, hatch)
  expect steps_in(game.station.deck, message).all(((deed, _)) => deed != :refill)
  obey(edit game, message)
  expect opens(edit game, hatch)
}

test "once the breached room is nearly empty, only the room outside it is to be pumped out" {
  var game = Game(7)
  run_for(edit game, 80)
  message = refusal_at(edit game, quarters_hatch)
  expect steps_in(game.station.deck, message) == [(:seal, greenhouse), (:pump_out, greenhouse)]
  obey(edit game, message)
  expect opens(edit game, quarters_hatch)
}

// Station 7, once the Hub's pump has run with the hatches open until the tanks stopped it.
fn after_pumping_the_hub(setting: Setting) -> Game {
  var game = Game(7)
  game.set_pump(station.hub, setting)
  while game.station.air.pumps[station.hub].setting != :off { game.tick() }
  game
}

test "with the tanks full, the advice isn't to pump out, and it opens the hatch" {
  var game = after_pumping_the_hub(:emptying)
  expect game.station.air.tally().tanks == 400
  message = refusal_at(edit game, quarters_hatch)
  expect steps_in(game.station.deck, message).all(((deed, _)) => deed != :pump_out)
  obey(edit game, message)
  expect opens(edit game, quarters_hatch)
}

test "with the tanks empty, the advice isn't to refill, and it opens the hatch" {
  var game = after_pumping_the_hub(:filling)
  expect game.station.air.tanks == 0
  message = refusal_at(edit game, quarters_hatch)
  expect steps_in(game.station.deck, message).all(((deed, _)) => deed != :refill)
  obey(edit game, message)
  expect opens(edit game, quarters_hatch)
}

test "with the tanks full, the advice works while one room is being pumped into the other" {
  var game = Game(7)
  game.seal(greenhouse)
  game.set_pump(station.hub, :emptying)
  run_for(edit game, 20)
  expect game.station.air.tally().tanks == 400

  game.set_pump(greenhouse, :emptying)
  game.set_pump(quarters, :filling)
  game.tick()
  obey(edit game, refusal_at(edit game, quarters_hatch))
  expect opens(edit game, quarters_hatch)
}

test "going to the breach first, and obeying each refusal, makes a station airtight" {
  set_time_limit(3m)
  var game = Game(each(1..=100))
  for leak in [breach_of(game.station)] + pinholes_of(game.station) {
    // The way to a hole has fewer hatches than the station has rooms.
    for _ in 0..game.station.air.rooms.size {
      go_to_patch(edit game, leak)
      some(:refused(hatch)) = game.take_events().last() else break
      obey(edit game, explain(game.station, Refusal.at(game, hatch)))
      expect route.can_pass(game.station.air, hatch)
    }
  }

  expect game.station.is_airtight()
}

fn stop_pumps(edit game: Game) {
  for room in 0..game.station.air.rooms.size { game.set_pump(room, :off) }
}

test "whatever has been done, a refusal asks only what the tanks allow, and obeying it works" (
  seed: u32,
  pace: Delays,
) {
  set_time_limit(3m)
  var before = meddled_with(seed)
  stop_pumps(edit before)
  air = before.station.air
  for hatch in refusing_hatches(before) {
    var game = copy before
    message = refusal_at(edit game, hatch)
    strain = air.strain(hatch).ceil_div(kilopascal)
    expect message.starts_with("{strain} kPa across this hatch, and it opens at 20. ")
    for (deed, _) in steps_in(game.station.deck, message) {
      if deed == :pump_out { expect air.tanks < air.capacity }
      if deed == :refill { expect air.tanks > 0 }
    }

    obey(edit game, message, pace: pace)
    expect opens(edit game, hatch)
  }
}

// A sound room beside the Hub is sealed, and the rest are pumped and left to leak until the hatch
// between them only just refuses. The tanks are then part full, so a few seconds can decide whether
// a way through works.
fn close_call(number: Size) -> (Game, Size)? {
  var game = Game(number), rng = random.new(number)
  air = copy game.station.air
  hatch = try route.hatches_of(air, station.hub)
    .first_where(hatch => not air.rooms[air.hatches[hatch].far].is_holed())
  game.seal(air.hatches[hatch].far)
  game.set_pump(station.hub, :emptying)
  for _ in 0..3 * ticks_a_second + rng.below(3 * ticks_a_second) { game.tick() }
  game.set_pump(station.hub, :off)
  run_for(edit game, 10)
  goal = (21 + rng.below(8)) * kilopascal
  while game.station.air.strain(hatch) < goal { game.tick() }
  (game, hatch)
}

test "in a close call, advice works at any pace from at once to 3 seconds a step" {
  set_time_limit(3m)
  (before, hatch) = close_call(each(1..=60)) else return
  for pace in extreme_paces[..] + [Delays { first: 60, next: 120 }] {
    var game = copy before
    obey(edit game, refusal_at(edit game, hatch), pace: pace)
    expect opens(edit game, hatch)
  }
}

// The tanks fill as the seconds go by, so at some moment the pump only just has the space it needs.
test "slow advice works at any moment while the open room outside a breach is being pumped out" {
  set_time_limit(3m)
  var before = Game(each(1..=4))
  breached = breach_of(before.station).room
  hatch = route.hatches_of(before.station.air, breached)[0]
  outside = route.beyond(before.station.air, hatch, breached) else panic("it's that room's hatch")
  before.set_pump(breached, :emptying)
  run_for(edit before, 5)
  before.set_pump(outside, :emptying)
  while before.station.air.pumps[outside].setting == :emptying {
    for _ in 0..6 { before.tick() }
    var game = copy before
    obey(edit game, refusal_at(edit game, hatch), pace: Delays { first: 180, next: 180 })
    expect opens(edit game, hatch)
  }
}

// The game itself tries each way of pumping out. The advice may play safe close to the limit.
test "where pumping out plainly works it's the advice, and one room is named if that's enough" (
  seed: u32,
) {
  set_time_limit(3m)
  var game = meddled_with(seed)
  stop_pumps(edit game)
  for hatch in refusing_hatches(game) { expect_thrift(game, hatch) }
}

test "in a close call, pumping out is still the advice if it works at every pace" {
  set_time_limit(3m)
  (game, hatch) = close_call(each(1..=60)) else return
  expect_thrift(game, hatch, at_once: 35 * kilopascal / 2)
}

fn expect_thrift(game: Game, hatch: Size, at_once: Int = 16 * kilopascal) {
  air = game.station.air
  [low, high] = [air.hatches[hatch].near, air.hatches[hatch].far].sorted_by(
    room => air.rooms[room].pressure()
  )[..] else panic("a hatch has two sides")
  steps = steps_in(game.station.deck, hint(game, :hatch(hatch)))
  saves_air = steps.all(((deed, _)) => deed != :refill)
  if air.tally().tanks < 399 {
    expect (saves_air and steps.all(((_, room)) => room == high))
      or not plainly_works(game, hatch, :pump_out, [high], at_once)
    expect saves_air or not plainly_works(game, hatch, :pump_out, [high, low], at_once)
  }

  expect saves_air
    or steps.all(((_, room)) => room == low)
    or not plainly_works(game, hatch, :refill, [low], 12 * kilopascal)
}

// Whether it leaves no more than `at_once` when it's taken at once, and 19.5 kPa at any pace.
fn plainly_works(before: Game, hatch: Size, deed: Deed, rooms: [Size], at_once: Int) -> Bool {
  steps = rooms.flat_map(room => [(Deed.seal, room), (deed, room)])
  extreme_paces.all(pace => {
    var game = copy before
    take_steps(edit game, steps, pace: pace)
    game.station.air.strain(hatch) <= if pace == Delays {} { at_once } else { 39 * kilopascal / 2 }
  })
}

test "the advice leaves out the steps that have been taken, since a second press undoes one" {
  var game = Game(7)
  start = "63 kPa across this hatch, and it opens at 20."
  game.seal(greenhouse)
  expect refusal_at(edit game, quarters_hatch)
    == "{start} Pump out the Greenhouse. Pump out the Quarters. Then wait 15 seconds."
  game.set_pump(greenhouse, :emptying)
  expect refusal_at(edit game, quarters_hatch)
    == "{start} Pump out the Quarters. Then wait 15 seconds."
  game.set_pump(quarters, :emptying)
  expect refusal_at(edit game, quarters_hatch) == "{start} Wait 15 seconds for the pumps."
  run_for(edit game, 15)
  expect opens(edit game, quarters_hatch)
}

test "the help's way through always works: pump out both rooms, and failing that refill both" (
  seed: u32,
) {
  set_time_limit(3m)
  var game = meddled_with(seed)
  stop_pumps(edit game)
  hatch = refusing_hatches(game).first() else return
  (near, far) = (game.station.air.hatches[hatch].near, game.station.air.hatches[hatch].far)
  take_steps(edit game, [(:seal, near), (:seal, far), (:pump_out, near), (:pump_out, far)])
  if opens(edit game, hatch) { return }
  expect game.station.air.tanks == game.station.air.capacity
  take_steps(edit game, [(:refill, near), (:refill, far)])
  expect opens(edit game, hatch)
}

// A station and a hatch of its breached room. The room beyond that was sealed, and then the rest
// ran their pumps for a while.
fn after_pumping_the_rest(number: Size, others: Setting) -> (Game, Size) {
  var game = Game(number)
  breached = breach_of(game.station).room
  hatch = route.hatches_of(game.station.air, breached)[0]
  game.seal(route.beyond(game.station.air, hatch, breached) else panic("it's that room's hatch"))
  for room in 0..game.station.air.rooms.size {
    if not route.is_shut(game.station.air, room) { game.set_pump(room, others) }
  }

  run_for(edit game, 20)
  stop_pumps(edit game)
  (game, hatch)
}

test "whatever the pumps on a hatch's two sides are doing, obeying its refusal works" {
  set_time_limit(3m)
  (before, hatch) = after_pumping_the_rest(each(1..=6), each(Setting.off, :emptying, :filling))
  (near, far) = (before.station.air.hatches[hatch].near, before.station.air.hatches[hatch].far)
  pace = each(Delays {}, Delays { first: 180, next: 180 })
  for near_pump in Setting.all {
    for far_pump in Setting.all {
      var game = copy before
      game.set_pump(near, near_pump)
      game.set_pump(far, far_pump)
      game.tick()
      obey(edit game, refusal_at(edit game, hatch), pace: pace)
      expect opens(edit game, hatch)
    }
  }
}

// That's why the tanks always allow one of the ways through.
test "the tanks hold more than any two rooms, and all that they leak in the wait" (number: u32) {
  air = Station(number).air
  needs = air.rooms.map(room => {
    leak = room.holes.sum(hole => kilogram * hole.bore / 1_000_000)
    room.cells.size * kilogram + leak * steps_a_second * seconds_to_wait
  })

  for hatch in air.hatches { expect needs[hatch.near] + needs[hatch.far] < air.capacity }
}
