// These tests know of a refusal only what a player does: they read its words, and do as they say.
import random
import ./air { Setting }
import ./game { ticks_a_second }
import ./station { Leak }
import ./helpers/games { finish_errand, finish_restoring, run_for }
import ./helpers/station_7 { greenhouse, quarters, quarters_hatch }
import ./helpers/steps { Deed, begins_a_sentence, steps_in }

// How many ticks a player takes to get to the first step, and from each step to the next.
type Delay = Int where 0 <= it <= 3 * ticks_a_second
data Pace { first: Delay = 0, next: Delay = 0 }

const extreme_paces = [
  Pace {},
  Pace { first: 180 },
  Pace { next: 180 },
  Pace { first: 180, next: 180 },
]

// Touches a hatch that refuses, and returns its message. Pointing at it has to say the same.
fn refusal_at(edit game: Game, hatch: Size) -> Text {
  pointed = hint(game, :hatch(hatch))
  _ = game.take_events()
  game.act_on(:hatch(hatch))
  expect game.take_events() == [:refused(hatch)]
  expect explain(game.station, Refusal.at(game, hatch)) == pointed
  pointed
}

// Takes the steps a sentence at a time, and then waits for 15 seconds.
fn take_steps(edit game: Game, steps: [(Deed, Size)], pace: Pace = Pace {}) {
  for k, (deed, room) in steps {
    if begins_a_sentence(steps, k) {
      for _ in 0..(if k == 0 { pace.first } else { pace.next }) { game.tick() }
    }

    match deed {
      :seal => game.seal(room)
      :pump_out => game.set_pump(room, :emptying)
      :refill => game.set_pump(room, :filling)
    }
  }

  run_for(edit game, 15)
}

fn obey(edit game: Game, message: Str, pace: Pace = Pace {}) {
  take_steps(edit game, steps_in(game.station.deck, message), pace: pace)
}

// Waits until the caretaker has patched the leak, or has been stopped on the way.
fn go_to_patch(edit game: Game, leak: Leak) {
  game.act_on(:hull(leak.room, leak.wall.center()))
  finish_errand(edit game)
}

fn opens(edit game: Game, hatch: Size) -> Bool {
  game.act_on(:hatch(hatch))
  game.station.air.hatches[hatch].is_open
}

test "at the start, the advice is to pump out, and it opens the breached room" {
  var game = Game(each(1..=100))
  hatch = route.hatches_of(game.station.air, game.station.leaks[0].room)[0]
  message = refusal_at(edit game, hatch)
  expect steps_in(game.station.deck, message).all(((deed, _)) => deed != :refill)
  obey(edit game, message)
  expect opens(edit game, hatch)
}

test "once the breached room is nearly empty, only the room outside it is to be pumped out" {
  var game = Game(7)
  run_for(edit game, 80)
  message = refusal_at(edit game, quarters_hatch)
  expect steps_in(game.station.deck, message) == [(:seal, greenhouse), (:pump_out, greenhouse)]
  obey(edit game, message)
  expect opens(edit game, quarters_hatch)
}

// Station 7, once the Hub's pump has run with the hatches open until the tanks stopped it.
fn after_pumping_the_hub(setting: Setting) -> Game {
  var game = Game(7)
  game.set_pump(station.hub, setting)
  while game.station.air.pumps[station.hub].setting != :off { game.tick() }
  game
}

test "with the tanks full, the advice isn't to pump out, and it opens the hatch" {
  var game = after_pumping_the_hub(:emptying)
  expect game.station.air.tally().tanks == 400
  message = refusal_at(edit game, quarters_hatch)
  expect steps_in(game.station.deck, message).all(((deed, _)) => deed != :pump_out)
  obey(edit game, message)
  expect opens(edit game, quarters_hatch)
}

test "with the tanks empty, the advice isn't to refill, and it opens the hatch" {
  var game = after_pumping_the_hub(:filling)
  expect game.station.air.tanks == 0
  message = refusal_at(edit game, quarters_hatch)
  expect steps_in(game.station.deck, message).all(((deed, _)) => deed != :refill)
  obey(edit game, message)
  expect opens(edit game, quarters_hatch)
}

test "with the tanks full, the advice works while one room is being pumped into the other" {
  var game = Game(7)
  game.seal(greenhouse)
  game.set_pump(station.hub, :emptying)
  run_for(edit game, 20)
  expect game.station.air.tally().tanks == 400

  game.set_pump(greenhouse, :emptying)
  game.set_pump(quarters, :filling)
  game.tick()
  obey(edit game, refusal_at(edit game, quarters_hatch))
  expect opens(edit game, quarters_hatch)
}

test "going to the breach first, and obeying each refusal, makes a station airtight" {
  set_time_limit(3m)
  var game = Game(each(1..=100))
  for leak in copy game.station.leaks {
    // The way to a hole has fewer hatches than the station has rooms.
    for _ in 0..game.station.air.rooms.size {
      go_to_patch(edit game, leak)
      some(:refused(hatch)) = game.take_events().last() else break
      obey(edit game, explain(game.station, Refusal.at(game, hatch)))
      expect route.can_pass(game.station.air, hatch)
    }
  }

  expect game.station.is_airtight()
}

// A station after some careless play, which leaves its rooms and its tanks at any pressure. Its
// pumps may still be running.
fn meddled_with(seed: u32) -> Game {
  var game = Game(seed % 10_000), rng = random.new(seed)
  for _ in 0..1 + rng.below(8) {
    room = rng.below(game.station.air.rooms.size)
    if rng.below(4) > 0 { game.seal(room) } else { game.unseal(room) }
    game.set_pump(room, Setting.all[rng.below(3)])
    if rng.below(3) == 0 {
      go_to_patch(edit game, copy game.station.leaks[rng.below(game.station.leaks.size)])
    }

    for _ in 0..rng.below(10 * ticks_a_second) { game.tick() }
    if rng.below(2) == 0 { game.set_pump(room, :off) }
  }

  // The air of two rooms may be in the middle of evening out.
  game.unseal(rng.below(game.station.air.rooms.size))
  game
}

fn stop_pumps(edit game: Game) {
  for room in 0..game.station.air.rooms.size { game.set_pump(room, :off) }
}

fn refusing_hatches(game: Game) -> List<Size> {
  List
    .filled_by(game.station.air.hatches.size, k => Size(k))
    .filter(hatch => not route.can_pass(game.station.air, hatch))
}

test "whatever has been done, a refusal asks only what the tanks allow, and obeying it works" (
  seed: u32,
  pace: Pace,
) {
  set_time_limit(3m)
  var before = meddled_with(seed)
  stop_pumps(edit before)
  air = before.station.air
  for hatch in refusing_hatches(before) {
    var game = copy before
    message = refusal_at(edit game, hatch)
    strain = air.strain(hatch).ceil_div(kilopascal)
    expect message.starts_with("{strain} kPa across this hatch, and it opens at 20. ")
    for (deed, _) in steps_in(game.station.deck, message) {
      if deed == :pump_out { expect air.tanks < air.capacity }
      if deed == :refill { expect air.tanks > 0 }
    }

    obey(edit game, message, pace: pace)
    expect opens(edit game, hatch)
  }
}

// A sound room beside the Hub is sealed, and the rest are pumped and left to leak until the hatch
// between them only just refuses. The tanks are then part full, so a few seconds can decide whether
// a way through works.
fn close_call(number: Size) -> (Game, Size)? {
  var game = Game(number), rng = random.new(number)
  air = copy game.station.air
  hatch = try route.hatches_of(air, station.hub)
    .first_where(hatch => not air.rooms[air.hatches[hatch].far].is_holed())
  game.seal(air.hatches[hatch].far)
  game.set_pump(station.hub, :emptying)
  for _ in 0..3 * ticks_a_second + rng.below(3 * ticks_a_second) { game.tick() }
  game.set_pump(station.hub, :off)
  run_for(edit game, 10)
  goal = (21 + rng.below(8)) * kilopascal
  while game.station.air.strain(hatch) < goal { game.tick() }
  (game, hatch)
}

test "in a close call, advice works at any pace from at once to 3 seconds a step" {
  set_time_limit(3m)
  (before, hatch) = close_call(each(1..=60)) else return
  for pace in extreme_paces[..] + [Pace { first: 60, next: 120 }] {
    var game = copy before
    obey(edit game, refusal_at(edit game, hatch), pace: pace)
    expect opens(edit game, hatch)
  }
}

// The tanks fill as the seconds go by, so at some moment the pump only just has the space it needs.
test "slow advice works at any moment while the open room outside a breach is being pumped out" {
  set_time_limit(3m)
  var before = Game(each(1..=4))
  breached = before.station.leaks[0].room
  hatch = route.hatches_of(before.station.air, breached)[0]
  outside = route.beyond(before.station.air, hatch, breached) else panic("it's that room's hatch")
  before.set_pump(breached, :emptying)
  run_for(edit before, 5)
  before.set_pump(outside, :emptying)
  while before.station.air.pumps[outside].setting == :emptying {
    for _ in 0..6 { before.tick() }
    var game = copy before
    obey(edit game, refusal_at(edit game, hatch), pace: Pace { first: 180, next: 180 })
    expect opens(edit game, hatch)
  }
}

// The game itself tries each way of pumping out. The advice may play safe close to the limit.
test "where pumping out plainly works it's the advice, and one room is named if that's enough" (
  seed: u32,
) {
  set_time_limit(3m)
  var game = meddled_with(seed)
  stop_pumps(edit game)
  for hatch in refusing_hatches(game) { expect_thrift(game, hatch) }
}

test "in a close call, pumping out is still the advice if it works at every pace" {
  set_time_limit(3m)
  (game, hatch) = close_call(each(1..=60)) else return
  expect_thrift(game, hatch, at_once: 35 * kilopascal / 2)
}

fn expect_thrift(game: Game, hatch: Size, at_once: Int = 16 * kilopascal) {
  air = game.station.air
  [low, high] = [air.hatches[hatch].near, air.hatches[hatch].far].sorted_by(
    room => air.rooms[room].pressure()
  )[..] else panic("a hatch has two sides")
  steps = steps_in(game.station.deck, hint(game, :hatch(hatch)))
  saves_air = steps.all(((deed, _)) => deed != :refill)
  if air.tally().tanks < 399 {
    expect (saves_air and steps.all(((_, room)) => room == high))
      or not plainly_works(game, hatch, :pump_out, [high], at_once)
    expect saves_air or not plainly_works(game, hatch, :pump_out, [high, low], at_once)
  }

  expect saves_air
    or steps.all(((_, room)) => room == low)
    or not plainly_works(game, hatch, :refill, [low], 12 * kilopascal)
}

// Whether it leaves no more than `at_once` when it's taken at once, and 19.5 kPa at any pace.
fn plainly_works(before: Game, hatch: Size, deed: Deed, rooms: [Size], at_once: Int) -> Bool {
  steps = rooms.flat_map(room => [(Deed.seal, room), (deed, room)])
  extreme_paces.all(pace => {
    var game = copy before
    take_steps(edit game, steps, pace: pace)
    game.station.air.strain(hatch) <= if pace == Pace {} { at_once } else { 39 * kilopascal / 2 }
  })
}

test "the advice leaves out the steps that have been taken, since a second press undoes one" {
  var game = Game(7)
  start = "63 kPa across this hatch, and it opens at 20."
  game.seal(greenhouse)
  expect refusal_at(edit game, quarters_hatch)
    == "{start} Pump out the Greenhouse. Pump out the Quarters. Then wait 15 seconds."
  game.set_pump(greenhouse, :emptying)
  expect refusal_at(edit game, quarters_hatch)
    == "{start} Pump out the Quarters. Then wait 15 seconds."
  game.set_pump(quarters, :emptying)
  expect refusal_at(edit game, quarters_hatch) == "{start} Wait 15 seconds for the pumps."
  run_for(edit game, 15)
  expect opens(edit game, quarters_hatch)
}

test "the help's way through always works: pump out both rooms, and failing that refill both" (
  seed: u32,
) {
  set_time_limit(3m)
  var game = meddled_with(seed)
  stop_pumps(edit game)
  hatch = refusing_hatches(game).first() else return
  (near, far) = (game.station.air.hatches[hatch].near, game.station.air.hatches[hatch].far)
  take_steps(edit game, [(:seal, near), (:seal, far), (:pump_out, near), (:pump_out, far)])
  if opens(edit game, hatch) { return }
  expect game.station.air.tanks == game.station.air.capacity
  take_steps(edit game, [(:refill, near), (:refill, far)])
  expect opens(edit game, hatch)
}

// A station and a hatch of its breached room. The room beyond that was sealed, and then the rest
// ran their pumps for a while.
fn after_pumping_the_rest(number: Size, others: Setting) -> (Game, Size) {
  var game = Game(number)
  breached = game.station.leaks[0].room
  hatch = route.hatches_of(game.station.air, breached)[0]
  game.seal(route.beyond(game.station.air, hatch, breached) else panic("it's that room's hatch"))
  for room in 0..game.station.air.rooms.size {
    if not route.is_shut(game.station.air, room) { game.set_pump(room, others) }
  }

  run_for(edit game, 20)
  stop_pumps(edit game)
  (game, hatch)
}

test "whatever the pumps on a hatch's two sides are doing, obeying its refusal works" {
  set_time_limit(3m)
  (before, hatch) = after_pumping_the_rest(each(1..=6), each(Setting.off, :emptying, :filling))
  (near, far) = (before.station.air.hatches[hatch].near, before.station.air.hatches[hatch].far)
  pace = each(Pace {}, Pace { first: 180, next: 180 })
  for near_pump in Setting.all {
    for far_pump in Setting.all {
      var game = copy before
      game.set_pump(near, near_pump)
      game.set_pump(far, far_pump)
      game.tick()
      obey(edit game, refusal_at(edit game, hatch), pace: pace)
      expect opens(edit game, hatch)
    }
  }
}

test "whatever has been done, a hatch gives steps or a wait just when Restore is off" (seed: u32) {
  set_time_limit(3m)
  var game = meddled_with(seed)
  game.toggle_restore()
  loop {
    for hatch in refusing_hatches(game) {
      strain = game.station.air.strain(hatch).ceil_div(kilopascal)
      message = hint(game, :hatch(hatch))
      ending = message.strip_prefix("{strain} kPa across this hatch, and it opens at 20. ")
        else panic("a refusal begins with the difference and the limit")
      expect (ending == "Restore is still refilling.") == game.is_restoring
      expect ending.contains("15 seconds") != game.is_restoring
    }

    if not game.is_restoring { break }
    run_for(edit game, 1)
  }
}

// The message that's left showing after these events.
fn last_message(game: Game, events: [Event]) -> Text? {
  events
    .filter_map(event => Refusal.of(game, event))
    .last()
    .map(refused => explain(game.station, refused))
}

// Those of these hatches that are first met by spreading out from the caretaker, a hatch at a time.
fn nearest_of(game: Game, hatches: [Size]) -> List<Size> {
  all = game.station.air.hatches
  var reached: List<Size> = [game.caretaker.room]
  loop {
    met = hatches.filter(hatch => reached.has(all[hatch].near) or reached.has(all[hatch].far))
    if not met.is_empty() { return met }
    reached = all
      .filter(hatch => reached.has(hatch.near) or reached.has(hatch.far))
      .flat_map(hatch => [hatch.near, hatch.far])
  }
}

test "after Restore or Seal, the message counts the hatches left shut, and is about the nearest" (
  seed: u32,
) {
  set_time_limit(3m)
  before = meddled_with(seed)
  every_hatch = List.filled_by(before.station.air.hatches.size, k => Size(k))

  // Each room is opened with Seal, and then the whole station with Restore.
  for room in 0..=before.station.air.rooms.size {
    var game = copy before
    _ = game.take_events()
    asked = if room < game.station.air.rooms.size {
      game.unseal(room)
      route.hatches_of(game.station.air, room)
    } else {
      game.toggle_restore()
      finish_restoring(edit game)
      copy every_hatch
    }

    (here, events) = (copy game.station, game.take_events())
    shut = asked.filter(hatch => not here.air.hatches[hatch].is_open)
    message = last_message(game, events) else {
      expect shut == []
      continue
    }

    count = if shut.size > 1 { "{shut.size} hatches stayed shut. " } else { "" }
    expect nearest_of(game, shut).any(hatch => {
      (near, far) = (here.air.hatches[hatch].near, here.air.hatches[hatch].far)
      name = "the hatch between the {here.title(near)} and the {here.title(far)}"
      message == count + hint(game, :hatch(hatch)).replace("this hatch", name)
    })
  }
}

test "advice that's renewed keeps to its hatch, and doesn't count one that has since opened" {
  var game = Game.in_storm(7)
  for room in [greenhouse, quarters] { game.seal(room) }
  game.set_pump(greenhouse, :emptying)
  run_for(edit game, 3)
  game.unseal(greenhouse)
  events = game.take_events()
  first = Refusal.of(game, events[0]) else panic("the Greenhouse's hatches refuse")
  expect explain(game.station, first).starts_with("2 hatches stayed shut. ")

  take_steps(edit game, [(:pump_out, quarters)])
  expect opens(edit game, quarters_hatch)
  expect explain(game.station, first.renewed(game))
    .starts_with("100 kPa across the hatch between the Hub and the Greenhouse, ")
}
