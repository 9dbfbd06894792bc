import ./plan

fn marked_rooms(storm: Storm) -> List<Size> {
  List.filled_by(plan.module_count, k => Size(k)).filter(room => storm.is_marked(room))
}

fn patch_all(edit here: Station) {
  for leak in copy here.leaks { _ = here.patch_near(leak.wall.center()) }
}

test "in every storm, wave n marks n + 1 rooms but never the hub, and holes n, well apart" {
  set_time_limit(4m)
  for number in 0..=9999 {
    var here = Station.intact(number), storm = Storm(number, here.deck)
    for wave in 1..=4 {
      marked = marked_rooms(storm)
      expect marked.size == wave + 1 and not marked.has(station.hub)

      while storm.is_warning { _ = storm.tick(edit here) }
      struck = here.leaks.filter(leak => leak.origin == :debris(wave)).map(leak => leak.room)
      expect struck.size == wave and Set.of(struck).size == wave
      expect struck.all(room => marked.has(room)) and marked_rooms(storm) == []
      patch_all(edit here)
      _ = storm.tick(edit here)
    }

    expect here.leaks.size == 10 and here.air.rooms.sum(room => room.holes.size) == 10
    for k, leak in here.leaks {
      expect here.deck.floors[leak.room][here.hole(leak).cell] == leak.wall.tile
      expect here.leaks[..k].all(other => (other.wall.center() - leak.wall.center()).length() >= 3)
    }
  }
}

// The second at which each warning after the first begins, and each wave strikes, if every hole is
// patched at each of these seconds.
fn turns(patched_at: [Int]) -> List<(Int, Turn)> {
  var here = Station.intact(7), storm = Storm(7, here.deck), seen = List<(Int, Turn)>()
  for tick in 1..=600 * ticks_a_second {
    if patched_at.any(second => second * ticks_a_second == tick) { patch_all(edit here) }
    turn = storm.tick(edit here) else continue
    expect tick % ticks_a_second == 0
    seen.push((tick / ticks_a_second, turn))
  }

  seen
}

test "a warning lasts 20 seconds, and the next begins 60 seconds after a strike" {
  expect turns([]) == [
    (20, :struck), (80, :warned), (100, :struck), (160, :warned), (180, :struck), (240, :warned),
    (260, :struck),
  ]
}

test "the last patch brings the next warning at once, but doesn't cut one short or bring a fifth" {
  expect turns([35, 120, 140, 170]) == [
    (20, :struck), (35, :warned), (55, :struck), (115, :warned), (135, :struck), (140, :warned),
    (160, :struck),
  ]
}

test "the room that's spared is as often the first of those marked as the last" {
  firsts = List
    .filled_by(400, k => Storm(k, Station.intact(k).deck))
    .count(storm => storm.waves[0].spared == marked_rooms(storm)[0])
  expect 160 < firsts < 240
}

test "the waves' losses are rounded so that they add up" {
  tenth = kilogram / 10
  expect whole_kilograms([12 * tenth, 0, 13 * tenth, 14 * tenth]) == [2, 0, 1, 1]
}
