// What the page says about the game.
import ./advice { Advice, Step, seconds_to_wait }
import ./air { hatch_limit }
import ./autopilot { Intent }
import ./game { Event, Game }
import ./refusal { Refusal }
import ./room { kilopascal }
import ./route
import ./station { Station }
import ./target { Target }

// What touching a target would do.
pub fn hint(game: Game, target: Target) -> Text {
  station = game.station
  match target {
    :hatch(number) if station.air.hatches[number].is_open =>
      "Shut the hatch {between(station, number)}."
    :hatch(number) if route.can_pass(station.air, number) =>
      "Open the hatch {between(station, number)}."
    :hatch(number) => explain(station, Refusal.at(game, number))
    :pump(room) => match game.next_setting(room) {
      :off => "Stop the pump in the {station.title(room)}."
      :emptying => "Pump the {station.title(room)} into the tanks."
      :filling => "Refill the {station.title(room)} from the tanks."
    }
    :floor(_, _) => "Go there and release a puff of tracer."
    :hull(_, _) => "Go there and patch the hull."
  }
}

// A refusal has more to say than its event does, so `explain` gives its words.
pub fn news(station: Station, event: Event) -> Text? {
  match event {
    :puffed(_) | :refused(_) | :stayed_shut(_) | :restored | :warned | :lost => none
    :patched(room) => "Patched a leak in the {station.title(room)}."
    :missed => "There's no hole there. Tracer will show just where it is."
    :tanks_full => "The tanks are full, so the pump has stopped."
    :tanks_empty => "The tanks are empty, so the pump has stopped."
    :struck => "Debris has struck the station."
  }
}

pub fn narration(station: Station, intent: Intent) -> Text {
  match intent {
    :seeking => "The caretaker is following the mist."
    :tracing(room) =>
      "The caretaker has sealed the {station.title(room)}, and is tracing its draft."
    :patching => "The caretaker has found a hole."
    :locking_through(room) => "The caretaker is pumping, to get into the {station.title(room)}."
    :bracing => "The caretaker is pumping out marked rooms."
    :tidying =>
      "The station is airtight, with {station.air.tally().aboard().with_commas()} kg left."
  }
}

fn between(station: Station, number: Size) -> Text {
  hatch = station.air.hatches[number]
  "between the {station.title(hatch.near)} and the {station.title(hatch.far)}"
}

// The difference is rounded up, so that it never looks as though the hatch should have opened.
pub fn explain(station: Station, refused: Refusal) -> Text {
  strain = refused.strain.ceil_div(kilopascal)
  count = if refused.asked is :in_a_group(shut) and shut.size > 1 {
    "{shut.size} hatches stayed shut. "
  } else {
    ""
  }

  name = match refused.asked {
    :alone => "this hatch"
    :in_a_group(_) => "the hatch {between(station, refused.hatch)}"
  }

  remedy = match refused.remedy {
    :follow(way) => instructions(station, way)
    :await_restore => "Restore is still refilling."
  }

  "{count}{strain} kPa across {name}, and it opens at {hatch_limit / kilopascal}. {remedy}"
}

fn instructions(station: Station, way: Advice) -> Text {
  steps = way.steps.filter_map(step => instruction(station, step))
  if steps.is_empty() {
    "Wait {seconds_to_wait} seconds for the pumps."
  } else {
    "{steps.join(" ")} Then wait {seconds_to_wait} seconds."
  }
}

fn instruction(station: Station, step: Step) -> Text? {
  title = station.title(step.room)
  match (step.should_seal, step.pump) {
    (true, some(:emptying)) => "Seal the {title} and pump it out."
    (true, some(:filling)) => "Seal the {title} and refill it."
    (true, _) => "Seal the {title}."
    (false, some(:emptying)) => "Pump out the {title}."
    (false, some(:filling)) => "Refill the {title}."
    (false, _) => none
  }
}

pub fn clock(seconds: Int) -> Text { "{seconds / 60}:{(seconds % 60).zero_pad(2)}" }

// `share` is in thousandths.
pub fn percent(share: Int) -> Text { "{share / 10}.{share % 10}%" }

expect clock(65) == "1:05"
expect percent(999) == "99.9%"
