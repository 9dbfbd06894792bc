import ../draft
import ../station { Station }
import ../helpers/games { run_air_for }
import ../helpers/station_7 { galley, leak_in }

// Releases a puff, and lets it drift in a draft that has had time to settle.
fn drifted(edit here: Station, at: Vec2, seconds: Int) -> Tracer {
  run_air_for(edit here, 10)
  currents = Buffer.of(draft.currents(here))
  var tracer = Tracer()
  tracer.release(at)
  for k in 0..seconds * 20 { tracer.step(currents, F32(k) / 20, 0.05) }
  tracer
}

fn sealed_station() -> Station {
  var here = Station(7)
  for k in 0..here.air.hatches.size { here.air.shut(k) }
  here
}

test "in a sealed room with a hole, most of a puff leaves by the hole" {
  var here = sealed_station()
  leak = leak_in(galley)
  tracer = drifted(edit here, here.deck.pump_tile(leak.room).center(), 20)
  escaped = tracer.motes.items().filter(mote => mote.has_escaped)
  expect escaped.size > motes_per_puff / 2
  expect escaped.all(mote => {
    offset = mote.at - leak.wall.center()
    offset.length() < 4.5 and offset.dot(leak.wall.side.direction()) > 0
  })
}

test "in a sealed room without one, all of a puff stays" {
  var here = sealed_station()
  room = here.air.rooms.find_where(room => not room.is_holed()) else panic("a room is sound")
  tracer = drifted(edit here, here.deck.pump_tile(room).center(), 20)
  expect tracer.motes.items().count(mote => mote.life > 0 and here.deck.room_at(mote.at) == room)
    == motes_per_puff
}
