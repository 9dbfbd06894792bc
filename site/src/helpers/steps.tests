// Reading a hatch's advice as a player does, from its words alone.
import ../deck { Deck }

pub table Deed | word: Str | button: Str {
  seal         | "seal "   | "Seal"
  pump_out     | "pump "   | "Pump out"
  refill       | "refill " | "Refill"
}

// The steps that a message names, in order. Each of its sentences is about one room at most.
pub fn steps_in(layout: Deck, message: Str) -> List<(Deed, Size)> {
  var steps = List<(Deed, Size)>()
  for sentence in message.lower_ascii().split('.') {
    room =
      layout.plan.modules.find_where(module => sentence.contains(module.kind.title.lower_ascii()))
    for deed in Deed.all.filter(deed => sentence.contains(deed.word)) {
      steps.push((deed, room else panic("a step names its room")))
    }
  }

  steps
}

// All that's to be done in one room is one sentence, and is done at once.
pub fn begins_a_sentence(steps: [(Deed, Size)], k: Size) -> Bool {
  k == 0 or steps[k].1 != steps[k - 1].1
}
