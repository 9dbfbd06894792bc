// What a refusal says while Restore is on, and when it answers Restore or Seal. Its steps are
// tested in advice.tests.
import ./room { kilopascal }
import ./words { explain, hint }
import ./helpers/games { finish_restoring, meddled_with, opens, refusing_hatches, run_for }
import ./helpers/station_7 { greenhouse, quarters, quarters_hatch }
import ./helpers/steps { take_steps }

test "whatever has been done, a hatch gives steps or a wait just when Restore is off" (seed: u32) {
  set_time_limit(3m)
  var game = meddled_with(seed)
  game.toggle_restore()
  loop {
    for hatch in refusing_hatches(game) {
      strain = game.station.air.strain(hatch).ceil_div(kilopascal)
      message = hint(game, :hatch(hatch))
      ending = message.strip_prefix("{strain} kPa across this hatch, and it opens at 20. ")
        else panic("a refusal begins with the difference and the limit")
      expect (ending == "Restore is still refilling.") == game.is_restoring
      expect ending.contains("15 seconds") != game.is_restoring
    }

    if not game.is_restoring { break }
    run_for(edit game, 1)
  }
}

// The message that's left showing after these events.
fn last_message(game: Game, events: [Event]) -> Text? {
  events
    .filter_map(event => Refusal.of(game, event))
    .last()
    .map(refused => explain(game.station, refused))
}

// Those of these hatches that are first met by spreading out from the caretaker, a hatch at a time.
fn nearest_of(game: Game, hatches: [Size]) -> List<Size> {
  all = game.station.air.hatches
  var reached: List<Size> = [game.caretaker.room]
  loop {
    met = hatches.filter(hatch => reached.has(all[hatch].near) or reached.has(all[hatch].far))
    if not met.is_empty() { return met }
    reached = all
      .filter(hatch => reached.has(hatch.near) or reached.has(hatch.far))
      .flat_map(hatch => [hatch.near, hatch.far])
  }
}

test "after Restore or Seal, the message counts the hatches left shut, and is about the nearest" (
  seed: u32,
) {
  set_time_limit(3m)
  before = meddled_with(seed)
  every_hatch = List.filled_by(before.station.air.hatches.size, k => Size(k))

  // Each room is opened with Seal, and then the whole station with Restore.
  for room in 0..=before.station.air.rooms.size {
    var game = copy before
    _ = game.take_events()
    asked = if room < game.station.air.rooms.size {
      game.unseal(room)
      route.hatches_of(game.station.air, room)
    } else {
      game.toggle_restore()
      finish_restoring(edit game)
      copy every_hatch
    }

    (here, events) = (copy game.station, game.take_events())
    shut = asked.filter(hatch => not here.air.hatches[hatch].is_open)
    message = last_message(game, events) else {
      expect shut == []
      continue
    }

    count = if shut.size > 1 { "{shut.size} hatches stayed shut. " } else { "" }
    expect nearest_of(game, shut).any(hatch => {
      (near, far) = (here.air.hatches[hatch].near, here.air.hatches[hatch].far)
      name = "the hatch between the {here.title(near)} and the {here.title(far)}"
      message == count + hint(game, :hatch(hatch)).replace("this hatch", name)
    })
  }
}

test "advice that's renewed keeps to its hatch, and doesn't count one that has since opened" {
  var game = Game.in_storm(7)
  for room in [greenhouse, quarters] { game.seal(room) }
  game.set_pump(greenhouse, :emptying)
  run_for(edit game, 3)
  game.unseal(greenhouse)
  events = game.take_events()
  first = Refusal.of(game, events[0]) else panic("the Greenhouse's hatches refuse")
  expect explain(game.station, first).starts_with("2 hatches stayed shut. ")

  take_steps(edit game, [(:pump_out, quarters)])
  expect opens(edit game, quarters_hatch)
  expect explain(game.station, first.renewed(game))
    .starts_with("100 kPa across the hatch between the Hub and the Greenhouse, ")
}
