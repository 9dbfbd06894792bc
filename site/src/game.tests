import shading { vec2 }
import ./plan
import ./route

fn run_for(edit game: Game, seconds: Int) {
  for _ in 0..seconds * ticks_a_second { game.tick() }
}

fn touch(edit game: Game, at: Vec2) {
  if target.under(game.station.deck, at) is some(found) { game.act_on(found) }
}

// Touches a place, and waits until the caretaker has done all that can be done about it.
fn send_to(edit game: Game, at: Vec2) -> List<Event> {
  touch(edit game, at)
  for _ in 0..30 * ticks_a_second {
    if game.errand is not none { game.tick() }
  }

  expect game.errand is none
  game.take_events()
}

test "a touch on the floor sends the caretaker to release a puff there" {
  var game = Game(7)
  at = game.station.deck.pump_tile(1).center() + vec2(2, 2)
  expect send_to(edit game, at) == [:puffed(at)]
  expect (game.caretaker.at - at).length() < 0.3
}

test "a touch on a hatch shuts it and opens it, and the breached room's refuses" {
  var game = Game(7)
  touch(edit game, game.station.deck.hatch_center(0))
  expect not game.station.air.hatches[0].is_open
  touch(edit game, game.station.deck.hatch_center(0))
  expect game.station.air.hatches[0].is_open and game.take_events() == []

  barred = route.hatches_of(game.station.air, game.station.leaks[0].room)[0]
  expect send_to(edit game, game.station.deck.hatch_center(barred)) == [:refused(barred)]
}

test "a sealed room is sealed again after a puff that's released just inside its hatch" {
  var game = Game(7)
  (reactor, hatch) = (3, 2)
  game.seal(reactor)
  at = game.station.deck.hatch_center(hatch) + vec2(0, 2.8)
  expect send_to(edit game, at) == [:puffed(at)] and game.caretaker.room == reactor
  expect route.is_shut(game.station.air, reactor)
}

fn shut_hatches(game: Game) -> List<(Text, Text)> {
  game.station.air.hatches
    .filter(hatch => not hatch.is_open)
    .map(hatch => (Text(game.station.title(hatch.near)), Text(game.station.title(hatch.far))))
}

test "sealing a room and opening it again leave another room sealed, and the rest open" {
  var game = Game(7)
  (greenhouse, reactor) = (1, 3)
  game.seal(reactor)
  game.seal(greenhouse)
  game.unseal(greenhouse)
  expect shut_hatches(game)
    == [("Greenhouse", "Quarters"), ("Hub", "Reactor"), ("Reactor", "Workshop")]
  expect game.take_events() == [:refused(1)]
}

test "a touch on a pump empties its room and then stops, and the next touch fills it" {
  var game = Game(7)
  room = game.station.leaks[0].room
  touch(edit game, game.station.deck.pump_tile(room).center())
  run_for(edit game, 8)
  expect game.station.fullness(room) < 0.01 and game.station.air.pumps[room].setting == :off
  expect game.station.air.tally().tanks > 150

  touch(edit game, game.station.deck.pump_tile(room).center())
  run_for(edit game, 8)
  expect game.station.fullness(room) > 0.9
}

test "a pump says so when it has filled the tanks or emptied them" {
  var game = Game(7)
  game.set_pump(0, :emptying)
  run_for(edit game, 20)
  expect game.take_events() == [:tanks_full]

  // Filling a station that still leaks goes on until the tanks run dry.
  game.set_pump(0, :filling)
  run_for(edit game, 90)
  expect game.take_events() == [:tanks_empty]
}

test "a patch in the wrong place mends nothing" {
  var game = Game(7)
  leak = copy game.station.leaks[1]
  nearby = game.station.deck.walls(leak.room)
    .first_where(wall => 1.8 < (wall.center() - leak.wall.center()).length() < 2.8)
  expect send_to(edit game, nearby?.center() else panic("the hull goes on")) == [:missed]
  expect game.station.patched_count() == 0
}

test "the score is the air that's left once every leak is patched, and it stays put" {
  var game = Game(7)
  leaks = copy game.station.leaks
  for leak in leaks[1..] {
    expect send_to(edit game, leak.wall.center()) == [:patched(leak.room)]
  }

  expect send_to(edit game, leaks[0].wall.center()) is [:refused(_)]
  expect game.score() is none

  // The room outside the breach serves as an airlock.
  game.seal(game.caretaker.room)

  for room in [game.caretaker.room, leaks[0].room] { game.set_pump(room, :emptying) }
  run_for(edit game, 8)
  expect send_to(edit game, leaks[0].wall.center()) == [:patched(leaks[0].room)]

  left = (game.station.air.supply - game.station.air.space) / kilogram
  expect game.score() == left
  run_for(edit game, 10)
  expect game.score() == left
}

test "a touch anywhere comes to an end" (number: u32, touches: [(u16, u16); 4]) {
  var game = Game(number)
  for (x, y) in touches {
    _ = send_to(
      edit game,
      vec2(F32(Int(x) % (plan.width * 8)), F32(Int(y) % (plan.height * 8))) / 8.0,
    )
  }
}

test "a touch on any hole means the hull right there" (number: u32) {
  here = Station(number)
  for leak in here.leaks {
    expect target.under(here.deck, leak.wall.center()) is some(:hull(room, at))
      and room == leak.room
      and (at - leak.wall.center()).length() < 0.25
  }
}

// `errand` sends the caretaker to a room, and `slam` shuts the nearest hatch in the caretaker's
// face.
type Order = errand(u8, Job) | hatch(u8) | slam | seal(u8) | pump(u8, Setting)

fn give(edit game: Game, order: Order) {
  deck = copy game.station.deck
  match order {
    :errand(k, job) => {
      room = Int(k) % plan.module_count
      walls = deck.walls(room)
      game.send(job, room, walls[Int(k) % walls.size].center())
    }
    :hatch(k) => game.toggle_hatch(Int(k) % deck.plan.links.size)
    :slam => {
      ahead = route.hatches_of(game.station.air, game.caretaker.room)
        .min_by(hatch => (deck.hatch_center(hatch) - game.caretaker.at).length())
      if ahead is some(hatch) and game.station.air.hatches[hatch].is_open {
        game.toggle_hatch(hatch)
      }
    }
    :seal(k) => game.seal(Int(k) % plan.module_count)
    :pump(k, setting) => game.set_pump(Int(k) % plan.module_count, setting)
  }
}

// The claims are about which room the caretaker is in. This is about where the caretaker is seen.
test "whatever is ordered, the caretaker never jumps, and leaves a room by an open hatch's doorway" (
  number: u32,
  orders: [(Order, u8); 24],
) {
  set_time_limit(3m)
  var game = Game(number)
  for (order, ticks) in orders {
    give(edit game, order)
    for _ in 0..ticks {
      before = copy game.caretaker
      game.tick()
      (deck, after) = (game.station.deck, game.caretaker)
      expect (after.at - before.at).length() < 0.3
      expect deck.plan.modules[after.room].distance(after.at) < -0.5
      if after.room != before.room {
        hatch = deck.hatch_between(before.room, after.room) else panic("these rooms aren't joined")
        expect game.station.air.hatches[hatch].is_open
        expect (deck.hatch_center(hatch) - after.at).length() < 1
      }
    }
  }
}
