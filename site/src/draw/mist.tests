import ../draft
import ../game { Game }
import ../station { hub }
import ../helpers/games { run_for }

test "mist moves the way that the air does, and never leaves the floor" {
  station = Game(each(1..=3)).station
  currents = gpu.Buffer.of(draft.currents(station))
  var mist = Mist(station.deck)
  for k in 0..60 { mist.step(currents, F32(k) / 20, 0.05) }
  before: List<Knot> = mist.knots.items()
  mist.step(currents, 3, 0.05)

  var in_a_draft = 0, going_with_it = 0
  for k, knot in mist.knots.items() {
    expect station.deck.room_at(knot.at) is not none
    wind = draft.velocity_at(currents.items(), before[k].at)
    if knot.life != before[k].life or knot.strength < 0.5 or wind.length() < 1 { continue }
    in_a_draft += 1
    if (knot.at - before[k].at).dot(wind) > 0 { going_with_it += 1 }
  }

  // An eddy may turn a few knots back.
  expect in_a_draft > 1000 and going_with_it * 100 > in_a_draft * 95
}

test "there's no mist in a room that has been pumped out" {
  var game = Game(7)
  game.seal(hub)
  game.set_pump(hub, :emptying)
  run_for(edit game, 10)
  var mist = Mist(game.station.deck)
  mist.step(gpu.Buffer.of(draft.currents(game.station)), 0, 0)
  in_the_hub = mist.knots.items().filter(knot => game.station.deck.room_at(knot.at) == hub)
  expect in_the_hub.size > 100 and in_the_hub.all(knot => knot.strength < 0.1)
}
