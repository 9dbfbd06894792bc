// Reading a hatch's advice as a player does, from its words alone, and doing as it says.
import ../clock { ticks_a_second }
import ../deck { Deck }
import ../game { Game }
import ./games { run_for }

pub table Deed | word: Str | button: Str {
  seal         | "seal "   | "Seal"
  pump_out     | "pump "   | "Pump out"
  refill       | "refill " | "Refill"
}

// The steps that a message names, in order. Each of its sentences is about one room at most.
pub fn steps_in(layout: Deck, message: Str) -> List<(Deed, Size)> {
  var steps = List<(Deed, Size)>()
  for sentence in message.lower_ascii().split('.') {
    room =
      layout.plan.modules.find_where(module => sentence.contains(module.kind.title.lower_ascii()))
    for deed in Deed.all.filter(deed => sentence.contains(deed.word)) {
      steps.push((deed, room else panic("a step names its room")))
    }
  }

  steps
}

// All that's to be done in one room is one sentence, and is done at once.
pub fn begins_a_sentence(steps: [(Deed, Size)], k: Size) -> Bool {
  k == 0 or steps[k].1 != steps[k - 1].1
}

// How many ticks a player takes to get to the first step, and from each step to the next.
pub type Delay = Int where 0 <= it <= 3 * ticks_a_second
pub data Delays { first: Delay = 0, next: Delay = 0 }

// Takes the steps a sentence at a time, and then waits for 15 seconds.
pub fn take_steps(edit game: Game, steps: [(Deed, Size)], pace: Delays = Delays {}) {
  for k, (deed, room) in steps {
    if begins_a_sentence(steps, k) {
      for _ in 0..(if k == 0 { pace.first } else { pace.next }) { game.tick() }
    }

    match deed {
      :seal => game.seal(room)
      :pump_out => game.set_pump(room, :emptying)
      :refill => game.set_pump(room, :filling)
    }
  }

  run_for(edit game, 15)
}
