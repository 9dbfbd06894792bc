import ./game { Game }
import ./room { kilopascal }
import ./helpers/games { breach_of, pinholes_of, run_for }

test "a forecast of 15 seconds is close to what happens in every room" {
  var game = Game(each(1..=8))
  room = each(station.hub, breach_of(game.station).room, pinholes_of(game.station)[0].room)
  (is_sealed, setting) = (each(false, true), each(Setting.off, :emptying, :filling))
  var outlook = Forecast.of(game.station.air)
  if is_sealed {
    game.seal(room)
    outlook.seal(room)
  }

  game.set_pump(room, setting)
  outlook.set_pump(room, setting)
  run_for(edit game, 15)
  outlook.run(15)

  // A pump in an open room keeps up a strong draft, which depends on the shapes of the rooms.
  // Advice seals the rooms that it pumps, so it relies on the smaller figure.
  error = if is_sealed or setting == :off { 2 * kilopascal } else { 8 * kilopascal }
  for k, real in game.station.air.rooms {
    expect outlook.pressure(k).is_near(F64(real.pressure()), F64(error))
  }
}

// Whether one pump keeps another going depends on which of them runs first. So the room that's
// pumped into the breached one is the station's first, and then its last.
test "a forecast is as close while two pumps share tanks that are full, or empty" {
  var game = Game(each(1..=4))
  (breached, full) = (breach_of(game.station).room, each(0, game.station.air.rooms.size - 1))
  if breached == full { return }
  game.seal(full)
  setting = each(Setting.emptying, :filling)
  for room in 0..game.station.air.rooms.size {
    if room != full and room != breached { game.set_pump(room, setting) }
  }

  run_for(edit game, 60)
  expect game.station.air.tanks == if setting == :emptying { game.station.air.capacity } else { 0 }

  for room in 0..game.station.air.rooms.size { game.set_pump(room, :off) }
  game.set_pump(full, :emptying)
  game.set_pump(breached, :filling)
  var outlook = Forecast.of(game.station.air)
  run_for(edit game, 15)
  outlook.run(15)
  for k, real in game.station.air.rooms {
    expect outlook.pressure(k).is_near(F64(real.pressure()), F64(2 * kilopascal))
  }
}
