import ./clock { tick_seconds }
import ./plan
import ./helpers/station_7 { quarters, quarters_hatch }

fn in_the_hub(here: Station) -> Caretaker {
  Caretaker { at: here.deck.pump_tile(station.hub).center() }
}

// Travels for up to half a minute, and checks on the way that the caretaker stays on the floor.
fn journey(edit caretaker: Caretaker, edit here: Station, goal: Vec2) -> Progress {
  for _ in 0..1800 {
    progress = caretaker.travel(edit here, goal, tick_seconds)
    if progress != :on_the_way { return progress }
    caretaker.coast(edit here, tick_seconds)
    expect here.deck.room_at(caretaker.at) == caretaker.room
    expect here.deck.plan.modules[caretaker.room].distance(caretaker.at) < -0.5
  }

  :on_the_way
}

test "the caretaker gets anywhere that no hatch refuses" (number: u32, stops: List<(u8, u8)>) {
  var here = Station(number), caretaker = in_the_hub(here)
  for (choice, cell) in stops {
    room = Int(choice) % plan.module_count
    tile = here.deck.floors[room][Int(cell) % here.deck.floors[room].size]
    goal = here.deck.plan.modules[room].kept_inside(tile.center(), girth)
    is_barred = route.distances(here.air, caretaker.room)[room] >= 100
    progress = journey(edit caretaker, edit here, goal)
    expect if is_barred { progress is :refused(_) } else { progress == :arrived }
  }
}

test "the caretaker opens shut hatches to get through, and shuts them again" {
  var here = Station(7), caretaker = in_the_hub(here)
  for k in 0..here.air.hatches.size { here.air.shut(k) }
  far = route.distances(here.air, station.hub).find(2)
    else panic("station 7 has a room two hatches away")
  expect journey(edit caretaker, edit here, here.deck.pump_tile(far).center()) == :arrived
  expect here.air.hatches.all(hatch => not hatch.is_open)
}

test "the caretaker stops short of the breached room" {
  var here = Station(7), caretaker = in_the_hub(here)
  progress = journey(edit caretaker, edit here, here.deck.pump_tile(quarters).center())
  expect progress == :refused(quarters_hatch)
  expect caretaker.room != quarters
}

test "the caretaker reaches the corner where a tube meets a room" {
  var here = Station(98), caretaker = in_the_hub(here)
  goal = here.deck.plan.modules[5].kept_inside(vec2(43.5, 25.5), girth)
  expect journey(edit caretaker, edit here, goal) == :arrived
}

test "a caretaker who's drifting at full speed is stopped by a shut hatch, from either side" {
  var here = Station(each(1..=10))
  for k, link in copy here.deck.plan.links {
    door = here.deck.hatch_center(k)
    for (from, to, side) in [
      (link.near, link.far, link.side),
      (link.far, link.near, link.side.opposite()),
    ] {
      start = Caretaker {
        at: door - side.direction() * 2,
        room: from,
        velocity: side.direction() * top_speed,
      }

      here.air.shut(k)
      expect drifted(start, edit here).room == from
      is_open = here.air.open(k)
      expect drifted(start, edit here).room == if is_open { to } else { from }
    }
  }
}

fn drifted(take caretaker: Caretaker, edit here: Station) -> Caretaker {
  for _ in 0..60 { caretaker.coast(edit here, tick_seconds) }
  caretaker
}
