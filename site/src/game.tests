import shading { vec2 }
import ./plan
import ./route
import ./helpers/games { run_for }
import ./helpers/station_7 {
  galley, greenhouse, greenhouse_hatch, leak_in, quarters, quarters_hatch, reactor, reactor_hatch,
  stores, workshop,
}

fn touch(edit game: Game, at: Vec2) {
  if target.under(game.station.deck, at) is some(found) { game.act_on(found) }
}

// Touches a place, and waits until the caretaker has done all that can be done about it.
fn send_to(edit game: Game, at: Vec2) -> List<Event> {
  touch(edit game, at)
  for _ in 0..30 * ticks_a_second {
    if game.errand is not none { game.tick() }
  }

  expect game.errand is none
  game.take_events()
}

test "a touch on the floor sends the caretaker to release a puff there" {
  var game = Game(7)
  at = game.station.deck.pump_tile(greenhouse).center() + vec2(2, 2)
  expect send_to(edit game, at) == [:puffed(at)]
  expect (game.caretaker.at - at).length() < 0.3
}

test "a touch on a hatch shuts it and opens it, and the breached room's refuses" {
  var game = Game(7)
  touch(edit game, game.station.deck.hatch_center(greenhouse_hatch))
  expect not game.station.air.hatches[greenhouse_hatch].is_open
  touch(edit game, game.station.deck.hatch_center(greenhouse_hatch))
  expect game.station.air.hatches[greenhouse_hatch].is_open and game.take_events() == []

  barred = game.station.deck.hatch_center(quarters_hatch)
  expect send_to(edit game, barred) == [:refused(quarters_hatch)]
}

test "a sealed room is sealed again after a puff that's released just inside its hatch" {
  var game = Game(7)
  game.seal(reactor)
  at = game.station.deck.hatch_center(reactor_hatch) + vec2(0, 2.8)
  expect send_to(edit game, at) == [:puffed(at)] and game.caretaker.room == reactor
  expect route.is_shut(game.station.air, reactor)
}

fn shut_hatches(game: Game) -> List<(Text, Text)> {
  game.station.air.hatches
    .filter(hatch => not hatch.is_open)
    .map(hatch => (Text(game.station.title(hatch.near)), Text(game.station.title(hatch.far))))
}

test "sealing a room and opening it again leave another room sealed, and the rest open" {
  var game = Game(7)
  game.seal(reactor)
  game.seal(greenhouse)
  game.unseal(greenhouse)
  expect shut_hatches(game)
    == [("Greenhouse", "Quarters"), ("Hub", "Reactor"), ("Reactor", "Workshop")]
  expect game.take_events() == [:stayed_shut([quarters_hatch])]
}

test "a touch on a pump empties its room and then stops, and the next touch fills it" {
  var game = Game(7)
  room = quarters
  touch(edit game, game.station.deck.pump_tile(room).center())
  run_for(edit game, 8)
  expect game.station.fullness(room) < 0.01 and game.station.air.pumps[room].setting == :off
  expect game.station.air.tally().tanks > 150

  touch(edit game, game.station.deck.pump_tile(room).center())
  run_for(edit game, 8)
  expect game.station.fullness(room) > 0.9
}

test "a pump says so when it has filled the tanks or emptied them" {
  var game = Game(7)
  game.set_pump(station.hub, :emptying)
  run_for(edit game, 20)
  expect game.take_events() == [:tanks_full]

  // Filling a station that still leaks goes on until the tanks run dry.
  game.set_pump(station.hub, :filling)
  run_for(edit game, 90)
  expect game.take_events() == [:tanks_empty]
}

test "a patch in the wrong place mends nothing" {
  var game = Game(7)
  leak = leak_in(galley)
  nearby = game.station.deck.walls(leak.room)
    .first_where(wall => 1.8 < (wall.center() - leak.wall.center()).length() < 2.8)
  expect send_to(edit game, nearby?.center() else panic("the hull goes on")) == [:missed]
  expect game.station.patched_count() == 0
}

test "the score is the air that's left once every leak is patched, and it stays put" {
  var game = Game(7)
  for room in [galley, reactor, stores] {
    expect send_to(edit game, leak_in(room).wall.center()) == [:patched(room)]
  }

  breach = leak_in(quarters).wall.center()
  expect send_to(edit game, breach) is [:refused(_)]
  expect game.score() is none

  // The room outside the breach serves as an airlock.
  game.seal(game.caretaker.room)

  for room in [game.caretaker.room, quarters] { game.set_pump(room, :emptying) }
  run_for(edit game, 8)
  expect send_to(edit game, breach) == [:patched(quarters)]

  left = (game.station.air.supply - game.station.air.space) / kilogram
  expect game.score() == left
  run_for(edit game, 10)
  expect game.score() == left
}

test "a touch anywhere comes to an end" (number: u32, touches: [(u16, u16); 4]) {
  var game = Game(number)
  for (x, y) in touches {
    _ = send_to(
      edit game,
      vec2(F32(Int(x) % (plan.width * 8)), F32(Int(y) % (plan.height * 8))) / 8.0,
    )
  }
}

test "a touch on any hole means the hull right there" (number: u32) {
  here = Station(number)
  for leak in here.leaks {
    expect target.under(here.deck, leak.wall.center()) is some(:hull(room, at))
      and room == leak.room
      and (at - leak.wall.center()).length() < 0.25
  }
}

// `errand` sends the caretaker to a room, and `slam` shuts the nearest hatch in the caretaker's
// face.
type Order = errand(u8, Job) | hatch(u8) | slam | seal(u8) | pump(u8, Setting)

fn give(edit game: Game, order: Order) {
  deck = copy game.station.deck
  match order {
    :errand(k, job) => {
      room = Int(k) % plan.module_count
      walls = deck.walls(room)
      game.send(job, room, walls[Int(k) % walls.size].center())
    }
    :hatch(k) => game.toggle_hatch(Int(k) % deck.plan.links.size)
    :slam => {
      ahead = route.hatches_of(game.station.air, game.caretaker.room)
        .min_by(hatch => (deck.hatch_center(hatch) - game.caretaker.at).length())
      if ahead is some(hatch) and game.station.air.hatches[hatch].is_open {
        game.toggle_hatch(hatch)
      }
    }
    :seal(k) => game.seal(Int(k) % plan.module_count)
    :pump(k, setting) => game.set_pump(Int(k) % plan.module_count, setting)
  }
}

// The claims are about which room the caretaker is in. This is about where the caretaker is seen.
test "whatever is ordered, the caretaker never jumps, and leaves a room by an open hatch's doorway" (
  number: u32,
  orders: [(Order, u8); 24],
) {
  set_time_limit(3m)
  var game = Game(number)
  for (order, ticks) in orders {
    give(edit game, order)
    for _ in 0..ticks {
      before = copy game.caretaker
      game.tick()
      (deck, after) = (game.station.deck, game.caretaker)
      expect (after.at - before.at).length() < 0.3
      expect deck.plan.modules[after.room].distance(after.at) < -0.5
      if after.room != before.room {
        hatch = deck.hatch_between(before.room, after.room) else panic("these rooms aren't joined")
        expect game.station.air.hatches[hatch].is_open
        expect (deck.hatch_center(hatch) - after.at).length() < 1
      }
    }
  }
}

// ## Storms

fn marked_rooms(game: Game) -> List<Size> {
  List.filled_by(plan.module_count, k => Size(k)).filter(room => game.is_marked(room))
}

fn run_until_it_ends(edit game: Game) {
  while not game.has_ended() { game.tick() }
}

test "a struck room that's sealed loses its own air fast, and one that was pumped out very little" {
  var sealed = Game.in_storm(7), emptied = Game.in_storm(7)
  marked = marked_rooms(sealed)
  for room in marked {
    sealed.seal(room)
    emptied.seal(room)
    emptied.set_pump(room, :emptying)
  }

  run_for(edit sealed, 50)
  run_for(edit emptied, 21)
  for room in marked { emptied.set_pump(room, :filling) }
  run_for(edit emptied, 29)

  [leak] = sealed.station.leaks[..] else panic("the first wave makes one hole")
  expect emptied.station.leaks == [leak] and marked.has(leak.room)
  for k, room in sealed.station.air.rooms {
    expect (room.pressure() < full_pressure) == (k == leak.room)
  }

  expect 40 <= sealed.station.air.tally().space <= 55 and 0 < emptied.station.air.tally().space < 12
}

test "a strike moves no air, works no hatch or pump, and stops no errand" {
  var game = Game.in_storm(7)
  room = marked_rooms(game)[each(0, 1)]
  run_for(edit game, 19)
  game.seal(room)
  game.set_pump(room, :emptying)
  at = game.station.deck.pump_tile(workshop).center() + vec2(2, 2)
  touch(edit game, at)
  for _ in 1..ticks_a_second { game.tick() }

  var unstruck = Game { ..game, storm: none }
  game.tick()
  unstruck.tick()
  (air, calm) = (game.station.air, unstruck.station.air)
  expect game.take_events() == [:struck] and game.errand?.at == at and air.space == 0
  expect (air.hatches, air.pumps, air.tanks) == (calm.hatches, calm.pumps, calm.tanks)
  expect air.rooms.map(it => it.cells) == calm.rooms.map(it => it.cells)
}

test "a storm that's left alone is lost with just over half of its air gone, and then stands still" {
  var game = Game.in_storm(7)
  run_until_it_ends(edit game)
  expect game.take_events() == [:struck, :warned, :struck, :warned, :struck, :lost]
  expect game.score() is none and game.station.air.tally().space == 652
  losses = game.storm?.losses(game.station) else panic("it's a storm")
  expect game.ticks == 12_779 and losses == [276, 278, 98]

  before = copy game
  run_for(edit game, 90)
  expect (game.ticks, game.station.air.rooms) == (before.ticks, before.station.air.rooms)
}

test "an ordinary station is never lost, and gets no warning" {
  set_time_limit(2m)
  var game = Game(7)
  run_for(edit game, 600)
  expect game.station.air.tally().space > 700 and not game.has_ended() and game.take_events() == []
}

// Storm 7 after its fourth strike, with every hole patched at once but the last.
fn with_one_hole_left() -> Game {
  var game = Game.in_storm(7)
  while game.station.leaks.size < 10 {
    game.tick()
    for leak in copy game.station.leaks[..min(game.station.leaks.size, 9)] {
      _ = game.station.patch_near(leak.wall.center())
    }

    expect not game.has_ended()
  }

  _ = game.take_events()
  game
}

test "the last patch weathers a storm a tick before half the air has gone, but not as it goes" {
  set_time_limit(2m)
  ticks_early = each(0, 1)
  var game = with_one_hole_left()
  last = copy game.station.leaks[9]
  expect send_to(edit game, last.wall.center() - last.wall.side.direction() * 2.0) is [:puffed(_)]
  var doomed = copy game
  run_until_it_ends(edit doomed)

  // The patch is all but on, and the caretaker is there.
  while game.ticks < doomed.ticks - 1 - ticks_early { game.tick() }
  game.errand = Errand {
    job: :patch,
    at: last.wall.center(),
    stand: game.caretaker.at,
    ticks: patch_ticks,
  }

  game.tick()
  expect game.station.patched_count() == 10

  run_for(edit game, 70)
  expect game.is_lost() == (ticks_early == 0)
  expect game.score() == (if ticks_early == 0 { none } else { some(651) })
}
