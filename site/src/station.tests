import ./helpers/games { breach_of, pinholes_of, run_air_for }
import ./helpers/station_7 { reactor }

test "a station hides four to six leaks, each in the hull beside its hole's cell" (number: u32) {
  station = Station(number)
  expect 4 <= station.leaks.size <= 6 and station.air.rooms[hub].holes.is_empty()
  expect station.air.rooms.sum(room => room.holes.size) == station.leaks.size
  expect station.air.rooms.all(room => room.holes.size <= 1)
  for leak in station.leaks {
    expect station.deck.floors[leak.room][station.hole(leak).cell] == leak.wall.tile
    expect station.deck.place(leak.wall.tile.toward(leak.wall.side)) is none
  }
}

test "the supply is whole kilograms, and the tanks can take any one room" (number: u32) {
  station = Station(number)
  expect station.air.tally().supply() * kilogram == station.air.supply
  expect station.air.rooms.all(room => room.cells.size * kilogram <= headroom)
}

test "one leak is the breach, which is the largest, and the rest are pinholes" (number: u32) {
  station = Station(number)
  expect station.hole(breach_of(station)).bore == 8000
  expect pinholes_of(station).count(leak => station.hole(leak).bore < 8000)
    == station.leaks.size - 1
}

test "the breached room's hatches are shut and refuse to open" (number: u32) {
  var station = Station(number)
  breached = breach_of(station).room
  expect breached != hub
  for k, link in copy station.deck.plan.links {
    expect station.air.open(k) == (link.near != breached and link.far != breached)
  }
}

test "with every hatch shut, just the rooms that have holes lose air" {
  var station = Station(7)
  for k in 0..station.air.hatches.size { station.air.shut(k) }
  before = station.air.rooms.map(room => room.cells.sum())
  run_air_for(edit station, 5)
  for k, room in station.air.rooms {
    expect (room.cells.sum() < before[k]) == station.leaks.any(leak => leak.room == k)
  }
}

test "a station that's left alone loses about a tenth of its air in a minute" {
  var station = Station(7)
  run_air_for(edit station, 60)
  tally = station.air.tally()
  expect 8 <= tally.space * 100 / tally.supply() <= 18
}

test "a patch has to be within reach of a hole, and the last one makes the station airtight" {
  var station = Station(7)
  for k, leak in copy station.leaks {
    along = leak.wall.side.direction().perpendicular()
    expect not station.is_airtight()
    expect station.patch_near(leak.wall.center() + along * 1.4) is none
    expect station.patch_near(leak.wall.center() + along * 1.2) == leak
    expect station.patch_near(leak.wall.center()) is none
    expect station.patched_count() == k + 1
  }

  run_air_for(edit station, 1)
  expect station.is_airtight() and station.air.space == 0
}

test "every station that the page can ask for can be built" {
  set_time_limit(2m)
  for number in 0..=9999 { expect Station(number).leaks.size >= 4 }
}

test "an intact station has the same rooms, all full and sound, with every hatch open" (
  number: u32,
) {
  station = Station.intact(number)
  expect station.deck.floors == Station(number).deck.floors and station.leaks == []
  expect station.air.rooms.all(
    room => room.holes == [] and room.cells.all(air => air == full_pressure)
  )
  expect station.air.hatches.all(hatch => hatch.is_open) and station.air.tally().tanks == 120
}

test "debris tears a breach in a room that's above 20 kPa, and makes the smallest pinhole otherwise" {
  (pressure, bore) =
    each((full_pressure, 8000), (20 * kilopascal + 1, 8000), (20 * kilopascal, 1200), (0, 1200))
  var station = Station.intact(7)
  rooms = List.filled_by(
    plan.module_count,
    k => filled_room(station.deck, k, if k == reactor { pressure } else { full_pressure }),
  )
  station.air = fitted_out(station.deck, rooms, none)
  station.strike(reactor, station.deck.walls(reactor)[0], 1)
  [leak] = station.leaks[..] else panic("the strike made one hole")
  expect station.hole(leak).bore == bore

  // The hub's air comes in by the open hatch, and makes it no wider.
  run_air_for(edit station, 5)
  expect station.fullness(reactor) > 0.3 and station.hole(leak).bore == bore
}

test "a room that's struck again keeps its patch, and each new hole needs its own" {
  var station = Station.intact(7)
  walls = [0, 20, 40].map(k => station.deck.walls(reactor)[k])
  station.strike(reactor, walls[0], 1)
  expect station.patch_near(walls[0].center()) is not none and station.is_airtight()

  station.strike(reactor, walls[1], 2)
  station.strike(reactor, walls[2], 3)
  expect station.patch_near(walls[2].center())?.origin == some(:debris(3))
  run_air_for(edit station, 1)
  expect station.leaks.map(leak => station.hole(leak).lost > 0) == [false, true, false]
}
