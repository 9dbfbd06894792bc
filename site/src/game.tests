import shading { vec2 }
import ./plan
import ./route
import ./helpers/games { finish_restoring, run_for }
import ./helpers/station_7 {
  cupola, galley, greenhouse, greenhouse_hatch, leak_in, quarters, quarters_hatch, reactor,
  reactor_hatch, stores, storm_leaks, workshop,
}

fn touch(edit game: Game, at: Vec2) {
  if target.under(game.station.deck, at) is some(found) { game.act_on(found) }
}

// Touches a place, and waits until the caretaker has done all that can be done about it.
fn send_to(edit game: Game, at: Vec2) -> List<Event> {
  touch(edit game, at)
  for _ in 0..30 * ticks_a_second {
    if game.errand is not none { game.tick() }
  }

  expect game.errand is none
  game.take_events()
}

test "a touch on the floor sends the caretaker to release a puff there" {
  var game = Game(7)
  at = game.station.deck.pump_tile(greenhouse).center() + vec2(2, 2)
  expect send_to(edit game, at) == [:puffed(at)]
  expect (game.caretaker.at - at).length() < 0.3
}

test "a touch on a hatch shuts it and opens it, and the breached room's refuses" {
  var game = Game(7)
  touch(edit game, game.station.deck.hatch_center(greenhouse_hatch))
  expect not game.station.air.hatches[greenhouse_hatch].is_open
  touch(edit game, game.station.deck.hatch_center(greenhouse_hatch))
  expect game.station.air.hatches[greenhouse_hatch].is_open and game.take_events() == []

  barred = game.station.deck.hatch_center(quarters_hatch)
  expect send_to(edit game, barred) == [:refused(quarters_hatch)]
}

test "a sealed room is sealed again after a puff that's released just inside its hatch" {
  var game = Game(7)
  game.seal(reactor)
  at = game.station.deck.hatch_center(reactor_hatch) + vec2(0, 2.8)
  expect send_to(edit game, at) == [:puffed(at)] and game.caretaker.room == reactor
  expect route.is_shut(game.station.air, reactor)
}

fn shut_hatches(game: Game) -> List<(Text, Text)> {
  game.station.air.hatches
    .filter(hatch => not hatch.is_open)
    .map(hatch => (Text(game.station.title(hatch.near)), Text(game.station.title(hatch.far))))
}

test "sealing a room and opening it again leave another room sealed, and the rest open" {
  var game = Game(7)
  game.seal(reactor)
  game.seal(greenhouse)
  game.unseal(greenhouse)
  expect shut_hatches(game)
    == [("Greenhouse", "Quarters"), ("Hub", "Reactor"), ("Reactor", "Workshop")]
  expect game.take_events() == [:stayed_shut([quarters_hatch])]
}

test "a touch on a pump empties its room and then stops, and the next touch fills it" {
  var game = Game(7)
  room = quarters
  touch(edit game, game.station.deck.pump_tile(room).center())
  run_for(edit game, 8)
  expect game.station.fullness(room) < 0.01 and game.station.air.pumps[room].setting == :off
  expect game.station.air.tally().tanks > 150

  touch(edit game, game.station.deck.pump_tile(room).center())
  run_for(edit game, 8)
  expect game.station.fullness(room) > 0.9
}

test "a pump says so when it has filled the tanks or emptied them" {
  var game = Game(7)
  game.set_pump(station.hub, :emptying)
  run_for(edit game, 20)
  expect game.take_events() == [:tanks_full]

  // Filling a station that still leaks goes on until the tanks run dry.
  game.set_pump(station.hub, :filling)
  run_for(edit game, 90)
  expect game.take_events() == [:tanks_empty]
}

test "a patch in the wrong place mends nothing" {
  var game = Game(7)
  leak = leak_in(galley)
  nearby = game.station.deck.walls(leak.room)
    .first_where(wall => 1.8 < (wall.center() - leak.wall.center()).length() < 2.8)
  expect send_to(edit game, nearby?.center() else panic("the hull goes on")) == [:missed]
  expect game.station.patched_count() == 0
}

test "the score is the air that's left once every leak is patched, and it stays put" {
  var game = Game(7)
  for room in [galley, reactor, stores] {
    expect send_to(edit game, leak_in(room).wall.center()) == [:patched(room)]
  }

  breach = leak_in(quarters).wall.center()
  expect send_to(edit game, breach) is [:refused(_)]
  expect game.score() is none

  // The room outside the breach serves as an airlock.
  game.seal(game.caretaker.room)

  for room in [game.caretaker.room, quarters] { game.set_pump(room, :emptying) }
  run_for(edit game, 8)
  expect send_to(edit game, breach) == [:patched(quarters)]

  left = (game.station.air.supply - game.station.air.space) / kilogram
  expect game.score() == left
  run_for(edit game, 10)
  expect game.score() == left
}

test "a touch anywhere comes to an end" (number: u32, touches: [(u16, u16); 4]) {
  var game = Game(number)
  for (x, y) in touches {
    _ = send_to(
      edit game,
      vec2(F32(Int(x) % (plan.width * 8)), F32(Int(y) % (plan.height * 8))) / 8.0,
    )
  }
}

test "a touch on any hole means the hull right there" (number: u32) {
  here = Station(number)
  for leak in here.leaks {
    expect target.under(here.deck, leak.wall.center()) is some(:hull(room, at))
      and room == leak.room
      and (at - leak.wall.center()).length() < 0.25
  }
}

// `errand` sends the caretaker to a room, and `slam` shuts the nearest hatch in the caretaker's
// face.
type Order = errand(u8, Job) | hatch(u8) | slam | seal(u8) | pump(u8, Setting)

fn give(edit game: Game, order: Order) {
  deck = copy game.station.deck
  match order {
    :errand(k, job) => {
      room = Int(k) % plan.module_count
      walls = deck.walls(room)
      game.send(job, room, walls[Int(k) % walls.size].center())
    }
    :hatch(k) => game.toggle_hatch(Int(k) % deck.plan.links.size)
    :slam => {
      ahead = route.hatches_of(game.station.air, game.caretaker.room)
        .min_by(hatch => (deck.hatch_center(hatch) - game.caretaker.at).length())
      if ahead is some(hatch) and game.station.air.hatches[hatch].is_open {
        game.toggle_hatch(hatch)
      }
    }
    :seal(k) => game.seal(Int(k) % plan.module_count)
    :pump(k, setting) => game.set_pump(Int(k) % plan.module_count, setting)
  }
}

// The claims are about which room the caretaker is in. This is about where the caretaker is seen.
test "whatever is ordered, the caretaker never jumps, and leaves a room by an open hatch's doorway" (
  number: u32,
  orders: [(Order, u8); 24],
) {
  set_time_limit(3m)
  var game = Game(number)
  for (order, ticks) in orders {
    give(edit game, order)
    for _ in 0..ticks {
      before = copy game.caretaker
      game.tick()
      (deck, after) = (game.station.deck, game.caretaker)
      expect (after.at - before.at).length() < 0.3
      expect deck.plan.modules[after.room].distance(after.at) < -0.5
      if after.room != before.room {
        hatch = deck.hatch_between(before.room, after.room) else panic("these rooms aren't joined")
        expect game.station.air.hatches[hatch].is_open
        expect (deck.hatch_center(hatch) - after.at).length() < 1
      }
    }
  }
}

// ## Storms

fn marked_rooms(game: Game) -> List<Size> {
  List.filled_by(plan.module_count, k => Size(k)).filter(room => game.is_marked(room))
}

fn run_until_it_ends(edit game: Game) {
  while not game.has_ended() { game.tick() }
}

test "a struck room that's sealed loses its own air fast, and one that was pumped out very little" {
  var sealed = Game.in_storm(7), emptied = Game.in_storm(7)
  marked = marked_rooms(sealed)
  for room in marked {
    sealed.seal(room)
    emptied.seal(room)
    emptied.set_pump(room, :emptying)
  }

  run_for(edit sealed, 50)
  run_for(edit emptied, 21)
  for room in marked { emptied.set_pump(room, :filling) }
  run_for(edit emptied, 29)

  [leak] = sealed.station.leaks[..] else panic("the first wave makes one hole")
  expect emptied.station.leaks == [leak] and marked.has(leak.room)
  for k, room in sealed.station.air.rooms {
    expect (room.pressure() < kilogram) == (k == leak.room)
  }

  expect 40 <= sealed.station.air.tally().space <= 55 and 0 < emptied.station.air.tally().space < 12
}

test "a strike moves no air, works no hatch or pump, and stops no errand" {
  var game = Game.in_storm(7)
  room = marked_rooms(game)[each(0, 1)]
  run_for(edit game, 19)
  game.seal(room)
  game.set_pump(room, :emptying)
  at = game.station.deck.pump_tile(workshop).center() + vec2(2, 2)
  touch(edit game, at)
  for _ in 1..ticks_a_second { game.tick() }

  var unstruck = Game { ..game, storm: none }
  game.tick()
  unstruck.tick()
  (air, calm) = (game.station.air, unstruck.station.air)
  expect game.take_events() == [:struck] and game.errand?.at == at and air.space == 0
  expect (air.hatches, air.pumps, air.tanks) == (calm.hatches, calm.pumps, calm.tanks)
  expect air.rooms.map(it => it.cells) == calm.rooms.map(it => it.cells)
}

test "a storm that's left alone is lost with just over half of its air gone, and then stands still" {
  var game = Game.in_storm(7)
  run_until_it_ends(edit game)
  expect game.take_events() == [:struck, :warned, :struck, :warned, :struck, :lost]
  expect game.score() is none and game.station.air.tally().space == 652
  losses = game.storm?.losses(game.station) else panic("it's a storm")
  expect game.ticks == 12_779 and losses == [276, 278, 98]

  before = copy game
  run_for(edit game, 90)
  expect (game.ticks, game.station.air.rooms) == (before.ticks, before.station.air.rooms)
}

test "an ordinary station is never lost, and gets no warning" {
  set_time_limit(2m)
  var game = Game(7)
  run_for(edit game, 600)
  expect game.station.air.tally().space > 700 and not game.has_ended() and game.take_events() == []
}

// Storm 7 after its fourth strike, with every hole patched at once but the last.
fn with_one_hole_left() -> Game {
  var game = Game.in_storm(7)
  while game.station.leaks.size < 10 {
    game.tick()
    for leak in copy game.station.leaks[..min(game.station.leaks.size, 9)] {
      _ = game.station.patch_near(leak.wall.center())
    }

    expect not game.has_ended()
  }

  _ = game.take_events()
  game
}

test "the last patch weathers a storm a tick before half the air has gone, but not as it goes" {
  set_time_limit(2m)
  ticks_early = each(0, 1)
  var game = with_one_hole_left()
  last = copy game.station.leaks[9]
  expect send_to(edit game, last.wall.center() - last.wall.side.direction() * 2.0) is [:puffed(_)]
  var doomed = copy game
  run_until_it_ends(edit doomed)

  // The patch is all but on, and the caretaker is there.
  while game.ticks < doomed.ticks - 1 - ticks_early { game.tick() }
  game.errand = Errand {
    job: :patch,
    at: last.wall.center(),
    stand: game.caretaker.at,
    ticks: patch_ticks,
  }

  game.tick()
  expect game.station.patched_count() == 10

  run_for(edit game, 70)
  expect game.is_lost() == (ticks_early == 0)
  expect game.score() == (if ticks_early == 0 { none } else { some(651) })
}

// ## Restore

fn rooms_set_to(game: Game, setting: Setting) -> List<Size> {
  List
    .filled_by(plan.module_count, k => Size(k))
    .filter(room => game.station.air.pumps[room].setting == setting)
}

fn shortfall(game: Game, room: Size) -> Int {
  game.station.air.rooms[station.hub].pressure() - game.station.air.rooms[room].pressure()
}

// Storm 7 at 0:10, with both of the marked rooms sealed and empty.
fn braced() -> Game {
  var game = Game.in_storm(7)
  for room in marked_rooms(game) {
    game.seal(room)
    game.set_pump(room, :emptying)
  }

  run_for(edit game, 10)
  game
}

test "Restore refills a room that's just over 5 kPa low, and stops any other pump" {
  var game = Game.in_storm(7)
  game.seal(greenhouse)
  game.set_pump(greenhouse, :emptying)
  var almost = copy game
  while shortfall(game, greenhouse) <= 5 * kilopascal {
    almost = copy game
    game.tick()
  }

  for room in [station.hub, reactor] { game.set_pump(room, each(Setting.emptying, :filling)) }
  game.toggle_restore()
  expect rooms_set_to(game, :filling) == [greenhouse] and rooms_set_to(game, :emptying) == []
  expect game.is_restoring and route.is_shut(game.station.air, greenhouse)

  almost.toggle_restore()
  expect rooms_set_to(almost, :off).size == plan.module_count
  expect not almost.is_restoring and shut_hatches(almost) == []
}

test "each refill stops within 5 kPa of the Hub as it is then, and the hatches wait for the last" {
  // Station 7's Hub falls all the while, and its Quarters start at under 40 kPa.
  var game = Game(7)
  game.seal(reactor)
  game.set_pump(reactor, :emptying)
  run_for(edit game, 1)
  game.toggle_restore()
  shut = shut_hatches(game)
  for running in [[quarters, reactor][..], [quarters][..]] {
    while rooms_set_to(game, :filling) == running {
      expect running.all(room => shortfall(game, room) > 5 * kilopascal)
      expect game.is_restoring and shut_hatches(game) == shut
      game.tick()
    }

    expect 4 * kilopascal < shortfall(game, running[running.size - 1]) <= 5 * kilopascal
  }

  expect not game.is_restoring and shut_hatches(game) == [] and game.take_events() == [:restored]
}

test "when the tanks run dry, Restore opens all but the hatches that refuse, and is over" {
  var game = Game(7)
  game.set_pump(station.hub, :filling)
  while game.station.air.tanks > 20 * kilogram { game.tick() }
  game.seal(reactor)
  game.toggle_restore()
  finish_restoring(edit game)
  expect game.take_events() == [:tanks_empty, :restored, :stayed_shut([quarters_hatch])]
  expect shut_hatches(game) == [("Greenhouse", "Quarters")]
}

test "with the Hub pumped out, no room is below it, and its own hatches refuse Restore" {
  var game = Game.in_storm(7)
  for room in [station.hub, quarters] { game.seal(room) }
  game.set_pump(station.hub, :emptying)
  run_for(edit game, 3)
  game.toggle_restore()
  expect not game.is_restoring and rooms_set_to(game, :off).size == plan.module_count
  for hatch in game.station.air.hatches { expect hatch.is_open == (hatch.near != station.hub) }
}

test "Restore stops no errand, and keeps open a hatch that the caretaker was going to shut" {
  var game = Game.in_storm(7)
  game.seal(reactor)
  at = game.station.deck.pump_tile(reactor).center() + vec2(2, 2)
  touch(edit game, at)
  while game.caretaker.left_open is none { game.tick() }
  game.toggle_restore()
  run_for(edit game, 10)
  expect shut_hatches(game) == [] and game.take_events() == [:restored, :puffed(at)]
}

test "errands, a strike and a warning don't call Restore off" {
  var game = braced()
  run_for(edit game, 9)
  game.toggle_restore()
  at = game.caretaker.at + vec2(2, 0)
  expect send_to(edit game, at) == [:puffed(at)]
  game.send(:patch, station.hub, game.station.deck.walls(station.hub)[0].center())
  run_for(edit game, 1)
  _ = game.station.patch_near(storm_leaks()[0].wall.center())
  finish_restoring(edit game)
  expect game.take_events() == [:struck, :warned, :missed, :restored] and shut_hatches(game) == []
}

type Interruption = restore | hatch | refused_hatch | pump | idle_pump | seal | unseal

test "an order that calls Restore off does just what it would have done among ordinary refills" {
  var game = braced(), by_hand = braced()
  game.toggle_restore()
  for room in [greenhouse, cupola] { by_hand.set_pump(room, :filling) }
  order = each(Interruption.all)
  if order == :restore { game.toggle_restore() }

  var both = [game, by_hand]
  for edit played in both {
    run_for(edit played, 1)
    match order {
      :restore => {}
      :hatch => played.act_on(:hatch(reactor_hatch))
      :refused_hatch => played.act_on(:hatch(greenhouse_hatch))
      :pump => played.act_on(:pump(1))
      :idle_pump => played.set_pump(reactor, :off)
      // Neither of these has a hatch to move.
      :seal => played.seal(greenhouse)
      :unseal => played.unseal(galley)
    }

    expect not played.is_restoring
    run_for(edit played, 8)
    expect route.is_shut(played.station.air, cupola) and played.station.fullness(cupola) > 0.99
  }

  (air, usual) = (both[0].station.air, both[1].station.air)
  expect (air.rooms, air.pumps, air.hatches) == (usual.rooms, usual.pumps, usual.hatches)
}

test "losing a storm calls Restore off" {
  var game = Game.in_storm(7)
  game.seal(quarters)
  game.set_pump(quarters, :emptying)
  run_for(edit game, 10)
  while (game.station.air.space + kilogram) * 2 < game.station.air.supply { game.tick() }
  game.toggle_restore()
  expect game.is_restoring
  run_until_it_ends(edit game)
  expect game.is_lost() and not game.is_restoring and route.is_shut(game.station.air, quarters)
}

test "after any orders, Restore comes to an end with the pumps off, and only a refusal left shut" (
  number: u32,
  is_storm: Bool,
  orders: [(Order, u8); 12],
) {
  set_time_limit(3m)
  var game = if is_storm { Game.in_storm(number) } else { Game(number) }
  for (order, ticks) in orders {
    give(edit game, order)
    for _ in 0..ticks { game.tick() }
  }

  tanks = game.station.air.tanks
  game.toggle_restore()
  finish_restoring(edit game)
  expect rooms_set_to(game, :off).size == plan.module_count and game.station.air.tanks <= tanks
  events = game.take_events()
  for k, hatch in game.station.air.hatches {
    is_reported = events.any(event => event is :stayed_shut(hatches) and hatches.has(k))
    expect hatch.is_open or (is_reported and not route.can_pass(game.station.air, k))
  }

  open = game.station.air.hatches.map(hatch => hatch.is_open)
  run_for(edit game, 3)
  for k, hatch in game.station.air.hatches { expect hatch.is_open or not open[k] }
}
