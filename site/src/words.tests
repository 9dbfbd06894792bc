// These tests know of a refusal only what a player does: they read its words, and do as they say.
import ./air { Setting }
import ./game { ticks_a_second }

// On station 7, this hatch is between the Greenhouse and the breached Quarters.
const quarters_hatch = 1

type Deed = seal | pump_out | refill

fn run_for(edit game: Game, seconds: Int) {
  for _ in 0..seconds * ticks_a_second { game.tick() }
}

// Touches a hatch that refuses, and returns its message. Pointing at it has to say the same.
fn refusal_at(edit game: Game, hatch: Size) -> Text {
  pointed = hint(game, :hatch(hatch))
  _ = game.take_events()
  game.act_on(:hatch(hatch))
  expect game.take_events().map(event => news(game.station, event)) == [some(pointed)]
  pointed
}

// The steps that a message names, in order. Each of its sentences is about one room at most.
fn steps_in(station: Station, message: Str) -> List<(Deed, Size)> {
  var steps = List<(Deed, Size)>()
  for sentence in message.lower_ascii().split('.') {
    room = station.deck.plan.modules.find_where(
      module => sentence.contains(module.kind.title.lower_ascii())
    ) else continue
    if sentence.contains("seal ") { steps.push((:seal, room)) }
    if sentence.contains("pump ") { steps.push((:pump_out, room)) }
    if sentence.contains("refill ") { steps.push((:refill, room)) }
  }

  steps
}

fn take_steps(edit game: Game, steps: [(Deed, Size)]) {
  for (deed, room) in steps {
    match deed {
      :seal => game.seal(room)
      :pump_out => game.set_pump(room, :emptying)
      :refill => game.set_pump(room, :filling)
    }
  }

  run_for(edit game, 15)
}

fn obey(edit game: Game, message: Str) { take_steps(edit game, steps_in(game.station, message)) }

fn opens(edit game: Game, hatch: Size) -> Bool {
  game.act_on(:hatch(hatch))
  game.station.air.hatches[hatch].is_open
}

test "at the start, the advice is to pump out, and it opens the breached room" {
  var game = Game(each(1..=100))
  hatch = route.hatches_of(game.station.air, game.station.leaks[0].room)[0]
  message = refusal_at(edit game, hatch)
  expect steps_in(game.station, message).all(((deed, _)) => deed != :refill)
  obey(edit game, message)
  expect opens(edit game, hatch)
}

test "once the breached room is nearly empty, only the room outside it is to be pumped out" {
  var game = Game(7)
  run_for(edit game, 80)
  message = refusal_at(edit game, quarters_hatch)
  expect steps_in(game.station, message) == [(:seal, 1), (:pump_out, 1)]
  obey(edit game, message)
  expect opens(edit game, quarters_hatch)
}

// Station 7, once the Hub's pump has run with the hatches open until the tanks stopped it.
fn after_pumping_the_hub(setting: Setting) -> Game {
  var game = Game(7)
  game.set_pump(0, setting)
  while game.station.air.pumps[0].setting != :off { game.tick() }
  game
}

test "with the tanks full, the advice isn't to pump out, and it opens the hatch" {
  var game = after_pumping_the_hub(:emptying)
  expect game.station.air.tally().tanks == 400
  message = refusal_at(edit game, quarters_hatch)
  expect steps_in(game.station, message).all(((deed, _)) => deed != :pump_out)
  obey(edit game, message)
  expect opens(edit game, quarters_hatch)
}

test "with the tanks empty, the advice isn't to refill, and it opens the hatch" {
  var game = after_pumping_the_hub(:filling)
  expect game.station.air.tanks == 0
  message = refusal_at(edit game, quarters_hatch)
  expect steps_in(game.station, message).all(((deed, _)) => deed != :refill)
  obey(edit game, message)
  expect opens(edit game, quarters_hatch)
}

test "going to the breach first, and obeying each refusal, makes a station airtight" {
  set_time_limit(3m)
  var game = Game(each(1..=100))
  for leak in copy game.station.leaks {
    // The way to a hole has fewer hatches than the station has rooms.
    for _ in 0..game.station.air.rooms.size {
      game.act_on(:hull(leak.room, leak.wall.center()))
      while game.errand is not none { game.tick() }
      some(:refused(hatch)) = game.take_events().last() else break
      obey(edit game, news(game.station, :refused(hatch)) else panic("a refusal has a message"))
      expect route.can_pass(game.station.air, hatch)
    }
  }

  expect game.station.is_airtight()
}
