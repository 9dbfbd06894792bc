// Restore, without the page. These tests can use the helpers in game.tests.
import shading { vec2 }
import ./plan
import ./helpers/games { finish_restoring, run_for }
import ./helpers/station_7 {
  cupola, galley, greenhouse, greenhouse_hatch, quarters, quarters_hatch, reactor, reactor_hatch,
  storm_leaks,
}

fn rooms_set_to(game: Game, setting: Setting) -> List<Size> {
  List
    .filled_by(plan.module_count, k => Size(k))
    .filter(room => game.station.air.pumps[room].setting == setting)
}

fn shortfall(game: Game, room: Size) -> Int {
  game.station.air.rooms[station.hub].pressure() - game.station.air.rooms[room].pressure()
}

// Storm 7 at 0:10, with both of the marked rooms sealed and empty.
fn braced() -> Game {
  var game = Game.in_storm(7)
  for room in marked_rooms(game) {
    game.seal(room)
    game.set_pump(room, :emptying)
  }

  run_for(edit game, 10)
  game
}

test "Restore refills a room that's just over 5 kPa low, and stops any other pump" {
  var game = Game.in_storm(7)
  game.seal(greenhouse)
  game.set_pump(greenhouse, :emptying)
  var almost = copy game
  while shortfall(game, greenhouse) <= 5 * kilopascal {
    almost = copy game
    game.tick()
  }

  for room in [station.hub, reactor] { game.set_pump(room, each(Setting.emptying, :filling)) }
  game.toggle_restore()
  expect rooms_set_to(game, :filling) == [greenhouse] and rooms_set_to(game, :emptying) == []
  expect game.is_restoring and route.is_shut(game.station.air, greenhouse)

  almost.toggle_restore()
  expect rooms_set_to(almost, :off).size == plan.module_count
  expect not almost.is_restoring and shut_hatches(almost) == []
}

test "each refill stops within 5 kPa of the Hub as it is then, and the hatches wait for the last" {
  // Station 7's Hub falls all the while, and its Quarters start at under 40 kPa.
  var game = Game(7)
  game.seal(reactor)
  game.set_pump(reactor, :emptying)
  run_for(edit game, 1)
  game.toggle_restore()
  shut = shut_hatches(game)
  for running in [[quarters, reactor][..], [quarters][..]] {
    while rooms_set_to(game, :filling) == running {
      expect running.all(room => shortfall(game, room) > 5 * kilopascal)
      expect game.is_restoring and shut_hatches(game) == shut
      game.tick()
    }

    expect 4 * kilopascal < shortfall(game, running[running.size - 1]) <= 5 * kilopascal
  }

  expect not game.is_restoring and shut_hatches(game) == [] and game.take_events() == [:restored]
}

test "when the tanks run dry, Restore opens all but the hatches that refuse, and is over" {
  var game = Game(7)
  game.set_pump(station.hub, :filling)
  while game.station.air.tanks > 20 * kilogram { game.tick() }
  game.seal(reactor)
  game.toggle_restore()
  finish_restoring(edit game)
  expect game.take_events() == [:tanks_empty, :restored, :stayed_shut([quarters_hatch])]
  expect shut_hatches(game) == [("Greenhouse", "Quarters")]
}

test "with the Hub pumped out, no room is below it, and its own hatches refuse Restore" {
  var game = Game.in_storm(7)
  for room in [station.hub, quarters] { game.seal(room) }
  game.set_pump(station.hub, :emptying)
  run_for(edit game, 3)
  game.toggle_restore()
  expect not game.is_restoring and rooms_set_to(game, :off).size == plan.module_count
  for hatch in game.station.air.hatches { expect hatch.is_open == (hatch.near != station.hub) }
}

test "Restore stops no errand, and keeps open a hatch that the caretaker was going to shut" {
  var game = Game.in_storm(7)
  game.seal(reactor)
  at = game.station.deck.pump_tile(reactor).center() + vec2(2, 2)
  touch(edit game, at)
  while game.caretaker.left_open is none { game.tick() }
  game.toggle_restore()
  run_for(edit game, 10)
  expect shut_hatches(game) == [] and game.take_events() == [:restored, :puffed(at)]
}

test "errands, a strike and a warning don't call Restore off" {
  var game = braced()
  run_for(edit game, 9)
  game.toggle_restore()
  at = game.caretaker.at + vec2(2, 0)
  expect send_to(edit game, at) == [:puffed(at)]
  game.send(:patch, station.hub, game.station.deck.walls(station.hub)[0].center())
  run_for(edit game, 1)
  _ = game.station.patch_near(storm_leaks()[0].wall.center())
  finish_restoring(edit game)
  expect game.take_events() == [:struck, :warned, :missed, :restored] and shut_hatches(game) == []
}

type Interruption = restore | hatch | refused_hatch | pump | idle_pump | seal | unseal

test "an order that calls Restore off does just what it would have done among ordinary refills" {
  var game = braced(), by_hand = braced()
  game.toggle_restore()
  for room in [greenhouse, cupola] { by_hand.set_pump(room, :filling) }
  order = each(Interruption.all)
  if order == :restore { game.toggle_restore() }

  var both = [game, by_hand]
  for edit played in both {
    run_for(edit played, 1)
    match order {
      :restore => {}
      :hatch => played.act_on(:hatch(reactor_hatch))
      :refused_hatch => played.act_on(:hatch(greenhouse_hatch))
      :pump => played.act_on(:pump(1))
      :idle_pump => played.set_pump(reactor, :off)
      // Neither of these has a hatch to move.
      :seal => played.seal(greenhouse)
      :unseal => played.unseal(galley)
    }

    expect not played.is_restoring
    run_for(edit played, 8)
    expect route.is_shut(played.station.air, cupola) and played.station.fullness(cupola) > 0.99
  }

  (air, usual) = (both[0].station.air, both[1].station.air)
  expect (air.rooms, air.pumps, air.hatches) == (usual.rooms, usual.pumps, usual.hatches)
}

test "losing a storm calls Restore off" {
  var game = Game.in_storm(7)
  game.seal(quarters)
  game.set_pump(quarters, :emptying)
  run_for(edit game, 10)
  while (game.station.air.space + kilogram) * 2 < game.station.air.supply { game.tick() }
  game.toggle_restore()
  expect game.is_restoring
  run_until_it_ends(edit game)
  expect game.is_lost() and not game.is_restoring and route.is_shut(game.station.air, quarters)
}

test "after any orders, Restore comes to an end with the pumps off, and only a refusal left shut" (
  number: u32,
  is_storm: Bool,
  orders: [(Order, u8); 12],
) {
  set_time_limit(3m)
  var game = if is_storm { Game.in_storm(number) } else { Game(number) }
  for (order, ticks) in orders {
    give(edit game, order)
    for _ in 0..ticks { game.tick() }
  }

  tanks = game.station.air.tanks
  game.toggle_restore()
  finish_restoring(edit game)
  expect rooms_set_to(game, :off).size == plan.module_count and game.station.air.tanks <= tanks
  events = game.take_events()
  for k, hatch in game.station.air.hatches {
    is_reported = events.any(event => event is :stayed_shut(hatches) and hatches.has(k))
    expect hatch.is_open or (is_reported and not route.can_pass(game.station.air, k))
  }

  open = game.station.air.hatches.map(hatch => hatch.is_open)
  run_for(edit game, 3)
  for k, hatch in game.station.air.hatches { expect hatch.is_open or not open[k] }
}
