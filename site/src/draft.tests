import ./helpers/games { run_air_for }
import ./helpers/station_7 { greenhouse_hatch }

// Where a speck is after it has drifted for a few minutes, or has reached a hole.
fn drift(all: [Current], from: Vec2) -> Vec2 {
  var at = from
  for _ in 0..3000 {
    if current_at(all, at).outlet != Vec2.zero() { break }
    at = slide(all, at, velocity_at(all, at) * 0.1)
  }

  at
}

test "from the middle of any room, the draft leads to a hole" {
  var here = Station(each(1..=60))
  run_air_for(edit here, 20)
  all = currents(here)
  for k in 0..plan.module_count {
    end = drift(all, here.deck.pump_tile(k).center())
    expect here.leaks.any(leak => leak.wall.tile == Tile.under(end))
  }
}

test "the air is still in a sealed room without a hole" {
  var here = Station(7)
  run_air_for(edit here, 5)
  for k in 0..here.air.hatches.size { here.air.shut(k) }
  run_air_for(edit here, 10)
  all = currents(here)
  for k, room in here.air.rooms {
    speed = velocity_at(all, here.deck.pump_tile(k).center()).length()
    expect if room.is_holed() { speed > 0.2 } else { speed < 0.05 }
  }
}

test "a speck passes an open hatch, but not a shut one or the hull" {
  var here = Station(7)
  (door, forward) = (
    here.deck.hatch_center(greenhouse_hatch),
    here.deck.plan.links[greenhouse_hatch].side.direction(),
  )
  (before, beside) = (door - forward * 0.25, door - forward + forward.perpendicular() * 1.25)
  expect slide(currents(here), before, forward * 0.5) == door + forward * 0.25
  expect slide(currents(here), beside, forward.perpendicular() * 30.0) == beside

  here.air.shut(greenhouse_hatch)
  expect slide(currents(here), before, forward * 0.5) == before
}
