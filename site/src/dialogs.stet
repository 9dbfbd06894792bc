// How a game has ended, the question before one is left, and the page of help.
import widgets/dialog { AlertDialog, Dialog }
import widgets/shortcuts
import ./endings
import ./game { Kind }
import ./input
import ./outcome { Ending, Outcome }
import ./pause
import ./session
import ./words

pub view Score(ending: Ending) {
  readings = session.readings

  <Dialog
    class="score"
    aria-label={if ending is :lost { "Storm lost" } else { "Score" }}
    on.close={endings.dismiss()}
  >
    match ending {
      :scored(outcome) => <Saved outcome={outcome}/>
      :lost => {
        <h2>"Storm {readings.number} is lost"</h2>
        <p>
          "More than half of the air had gone to space by {words.clock(readings.seconds)}, so there's no score."
        </p>
      }
    }
    if readings.weather is some(weather) {
      <dl class="waves" aria-label="Air lost through each wave's holes">
        for k, kilograms in weather.losses key k {
          <div><dt>"Wave {k + 1}"</dt><dd>"{kilograms} kg lost"</dd></div>
        }
      </dl>
    }
    <footer>
      <button class="ghost" on.click={endings.dismiss()}>"Look around"</button>
      <button on.click={session.start(readings.kind, readings.number)}>"Try it again"</button>
      <button class="primary" autofocus on.click={session.start_another(readings.kind)}>
        "Next {readings.kind.name}"
      </button>
    </footer>
  </Dialog>
}

view Saved(outcome: Outcome) {
  readings = session.readings
  (state, best) = if readings.kind == :storm {
    ("weathered", "best in a storm")
  } else {
    ("airtight", "best")
  }

  <h2>"{readings.kind.title} {readings.number} is {state}"</h2>
  <p class="figure">"{outcome.score.with_commas()} kg"</p>
  <p>
    "You saved {words.percent(outcome.share)} of the air, and patched {readings.leaks} leaks in {words.clock(readings.seconds)}."
  </p>
  <p class="muted">
    match outcome.standing {
      :helped => "The caretaker did some of it alone, so it can't be your best."
      :best => "That's your {best} yet."
      :behind(share) => "Your {best} is {words.percent(share)}."
    }
  </p>
}

pub view Question(next: Kind) {
  <AlertDialog class="question" aria-label="Leave this station?" on.close={pause.resume()}>
    <h2>"Leave this station?"</h2>
    <p class="muted">"This game will be lost."</p>
    <footer>
      <button class="primary" autofocus on.click={pause.resume()}>"Stay"</button>
      <button on.click={session.leave(next)}>"Leave"</button>
    </footer>
  </AlertDialog>
}

pub view Help() {
  <Dialog class="help" aria-label="How to play" on.close={pause.resume()}>
    // A dialog scrolls to what has the focus, so in a short window that has to be at its top.
    <h2 tabindex="-1" autofocus>"How to play"</h2>
    <p>
      "The station is leaking, and no more air is coming. Your score is the air that's left when every leak is patched."
    </p>
    <ol>
      <li>
        <b>"Follow the mist. "</b>
        "It drifts toward the holes. Frost gathers on them too, and shows first in your lamp."
      </li>
      <li>
        <b>"Touch a hatch to shut it. "</b>"If a sealed room's gauge keeps falling, it has a hole."
      </li>
      <li><b>"Touch the floor to release tracer. "</b>"It streams right out through the hole."</li>
      <li><b>"Touch the hull to patch it. "</b>"A wrong guess only costs time."</li>
      <li>
        <b>"Touch a pump to save a room's air. "</b>
        "That also chooses the room for the Seal, Pump out and Refill buttons."
      </li>
      <li>
        <b>"Touch a hatch with red lamps, and do what it says. "</b>
        "It has over 20 kPa across it. Going in or coming out, seal the rooms on both sides and pump both out. If the tanks fill first, refill both instead. The hatch says when one room is enough."
      </li>
      <li>
        <b>"Press Restore to put the whole station back. "</b>
        "It refills each room that's more than 5 kPa below the Hub, stops the other pumps, and then opens every hatch that can open. To call it off, press it again, or work a hatch or a pump."
      </li>
    </ol>
    <h3>"Storms"</h3>
    <p class="muted">
      "In a storm, the station starts sound, and four waves of debris strike it. Patch every hole after the fourth to weather it. It's lost if more than half of the air goes to space."
    </p>
    <ul>
      <li>
        <b>"Watch for the stripes. "</b>
        "Each wave marks some rooms for 20 seconds, and then holes all but one of them. The next warning comes once every hole is patched, or after 60 seconds."
      </li>
      <li>
        <b>"Seal the marked rooms, and pump them out. "</b>
        "Above 20 kPa, a room's own air tears its hole wide. Otherwise it only gets a pinhole. The tanks take two rooms or so."
      </li>
      <li>
        <b>"An empty room has no draft to follow. "</b>
        "Refill it after the strike to find its hole, which stays small."
      </li>
    </ul>
    <p class="muted">
      "Scroll or pinch to zoom, and drag to pan. The air waits while you read this."
    </p>
    <details>
      <summary>"Keys"</summary>
      <shortcuts.Sheet commands={input.commands}/>
    </details>
    <footer>
      <button class="primary" on.click={pause.resume()}>"Back to the station"</button>
    </footer>
  </Dialog>
}
