// What the station's instruments show.
import shading { Vec2 }
import ./air { Air, Setting, Tally }
import ./clock { ticks_a_second }
import ./game { Game, Kind }
import ./room { kilogram, kilopascal }
import ./route

// `pressure` is in the air's own units.
pub data Gauge {
  key room: Size,
  title: Text,
  short_title: Text,
  at: Vec2,
  pressure: Int,
  is_falling: Bool,
  is_shut: Bool,
  is_marked: Bool,
  pump: Setting,
}

pub fn Gauge.kilopascals(self) -> Text { (F64(@pressure) / F64(kilopascal)).to_fixed(1) }

// How far a storm has got. `seconds_left` is of its warning, and `losses` has the kilograms that
// each wave has cost.
pub data Weather { wave: Size, seconds_left: Int?, losses: List<Int> }

// `capacity` is the most that the tanks can hold, in kilograms.
pub data Readings {
  kind: Kind,
  number: Size,
  seconds: Int,
  tally: Tally,
  capacity: Int,
  patched: Size,
  leaks: Size,
  gauges: List<Gauge>,
  weather: Weather?,
  is_restoring: Bool,
  has_ended: Bool,
  is_lost: Bool,
}

pub fn Readings.of(game: Game) -> Readings {
  station = game.station
  Readings {
    kind: game.kind(),
    number: station.number,
    seconds: (game.finished_at else game.ticks) / ticks_a_second,
    tally: station.air.tally(),
    capacity: station.air.capacity / kilogram,
    patched: station.patched_count(),
    leaks: station.leaks.size,
    gauges: List.filled_by(station.air.rooms.size, room => gauge(game, room)),
    weather: game.storm.map(storm => Weather {
      wave: storm.wave,
      seconds_left: storm.seconds_left(),
      losses: storm.losses(station),
    }),
    is_restoring: game.is_restoring,
    has_ended: game.has_ended(),
    is_lost: game.is_lost(),
  }
}

fn gauge(game: Game, room: Size) -> Gauge {
  air = game.station.air
  Gauge {
    room,
    title: game.station.title(room),
    short_title: game.station.deck.plan.modules[room].kind.short_title,
    at: game.station.deck.pump_tile(room).center(),
    pressure: air.rooms[room].pressure(),
    is_falling: outflow(air, room) > kilogram / 10_000,
    is_shut: route.is_shut(air, room),
    is_marked: game.is_marked(room),
    pump: air.pumps[room].setting,
  }
}

// How much air left a room at the last step, by any way.
fn outflow(air: Air, room: Size) -> Int {
  var total = air.pumps[room].flow + air.rooms[room].holes.sum(hole => hole.flow)
  for hatch in air.hatches {
    if hatch.near == room { total += hatch.gaps.sum(gap => gap.flow) }
    if hatch.far == room { total -= hatch.gaps.sum(gap => gap.flow) }
  }

  total
}

test "with every hatch shut, just the gauges of the rooms that have holes are falling" {
  var played = Game(each(1..=20))
  for room in 0..played.station.air.rooms.size { played.seal(room) }
  for _ in 0..600 { played.tick() }
  for seen in Readings.of(played).gauges {
    expect seen.is_shut and seen.is_falling == played.station.air.rooms[seen.room].is_holed()
  }
}

test "with the hatches open, a leak anywhere lowers every gauge" {
  var played = Game(7)
  for _ in 0..1800 { played.tick() }
  expect Readings.of(played).gauges.all(seen => seen.is_falling)
}
