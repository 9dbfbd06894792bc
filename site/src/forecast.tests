import ./game { Game, ticks_a_second }
import ./room { kilopascal }

test "a forecast of 15 seconds is close to what happens in every room" {
  var game = Game(each(1..=8))
  room = each(station.hub, game.station.leaks[0].room, game.station.leaks[1].room)
  (is_sealed, setting) = (each(false, true), each(Setting.off, :emptying, :filling))
  var outlook = Forecast.of(game.station.air)
  if is_sealed {
    game.seal(room)
    outlook.seal(room)
  }

  game.set_pump(room, setting)
  outlook.set_pump(room, setting)
  for _ in 0..15 * ticks_a_second { game.tick() }
  outlook.run(15)

  // A pump in an open room keeps up a strong draft, which depends on the shapes of the rooms.
  // Advice seals the rooms that it pumps, so it relies on the smaller figure.
  error = if is_sealed or setting == :off { 2 * kilopascal } else { 8 * kilopascal }
  for k, real in game.station.air.rooms {
    expect outlook.pressure(k).is_near(F64(real.pressure()), F64(error))
  }
}
