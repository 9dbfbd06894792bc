// The instruments and the controls that lie over the picture.
import icons { Icon }
import ./camera
import ./input
import ./messages
import ./pause
import ./route
import ./session
import ./storm
import ./words

// Where the air is. The three parts always fill the bar.
pub view Ledger() {
  tally = session.readings.tally

  <section class="ledger" aria-label="Air">
    <div class="bar" aria-hidden="true">
      <span class="rooms" style.flex-grow={tally.rooms}></span>
      <span class="tanks" style.flex-grow={tally.tanks}></span>
      <span class="space" style.flex-grow={tally.space}></span>
    </div>
    <dl>
      <div class="rooms"><dt>"Rooms"</dt><dd>{tally.rooms.with_commas()}</dd></div>
      <div class="tanks"><dt>"Tanks"</dt><dd>{tally.tanks.with_commas()}</dd></div>
      <div class="space"><dt>"Space"</dt><dd>{tally.space.with_commas()}</dd></div>
      <div class="supply"><dt>"of"</dt><dd>"{tally.supply().with_commas()} kg"</dd></div>
    </dl>
  </section>
}

pub view Progress() {
  readings = session.readings

  <p class="progress" class.stormy={readings.weather is not none}>
    if readings.weather is some(weather) {
      <span class="wave">
        <span>"Wave {weather.wave} of {storm.wave_count}"</span>
        if weather.seconds_left is some(seconds) { " " <strong>"Strike in {seconds} s"</strong> }
      </span>
      " "
    } else {
      <span class="leaks">
        for k in 0..readings.leaks { <i class.patched={k < readings.patched}></i> }
      </span>
    }
    <span>"{readings.patched} of {readings.leaks} leaks patched"</span>
  </p>
}

// Each room's name and pressure, above and below its pump.
pub view Gauges() {
  live is_cramped = camera.viewport.is_cramped()

  <ul class="gauges" class.cramped={@is_cramped} aria-label="Rooms">
    for gauge in session.readings.gauges {
      at = camera.viewport.to_window(gauge.at)
      <li
        class.falling={gauge.is_falling}
        class.marked={gauge.is_marked}
        class.chosen={gauge.room == session.chosen_room}
        style.left="{at.x.round()}px"
        style.top="{at.y.round()}px"
        style.gap="{(camera.viewport.tile_pixels() * 2.5).round()}px"
      >
        <b>
          if gauge.is_marked {
            <i role="img" aria-label="Marked"><Icon name={icons.triangle_alert}/></i>
          }
          {if @is_cramped { gauge.short_title } else { gauge.title }}
        </b>
        <span>
          {gauge.kilopascals()}
          if not @is_cramped { <small>" kPa"</small> }
        </span>
      </li>
    }
  </ul>
}

// This works on the whole station, so it's kept apart from the room's controls.
pub view Restore() {
  <div class="restore">
    <button
      class="ghost small"
      aria-pressed={session.readings.is_restoring}
      data-tip="Refill the low rooms, and then open every hatch"
      data-tip-keys="R"
      on.click={session.give(:restore)}
    >
      <Icon name={icons.rotate_ccw}/>"Restore"
    </button>
  </div>
}

// The controls of the room that was last touched.
pub view RoomControls() {
  gauge = session.readings.gauges.get(session.chosen_room) else return

  <section class="room" aria-label="Room">
    <h2>{gauge.title}</h2>
    <button
      class="ghost small"
      aria-pressed={gauge.is_shut}
      data-tip="Shut or open all of its hatches"
      data-tip-keys="S"
      on.click={session.give(:seal)}
    >
      <Icon name={icons.door_closed}/>"Seal"
    </button>
    <button
      class="ghost small"
      aria-pressed={gauge.pump == :emptying}
      data-tip="Move its air into the tanks"
      data-tip-keys="P"
      on.click={session.give(:pump(:emptying))}
    >
      <Icon name={icons.fan}/>"Pump out"
    </button>
    <button
      class="ghost small"
      aria-pressed={gauge.pump == :filling}
      data-tip="Fill it from the tanks"
      data-tip-keys="F"
      on.click={session.give(:pump(:filling))}
    >
      <Icon name={icons.wind}/>"Refill"
    </button>
  </section>
}

pub view Hint() {
  // One hatch's advice mustn't be read as another's.
  live is_at_another_refusal = input.hovered is some(:hatch(number))
    and messages.shown is some(shown)
    and shown.hatch != number
    and not route.can_pass(session.game.station.air, number)

  <p class="hint" class.foremost={@is_at_another_refusal}>
    if session.readings.is_lost {
      "The storm is lost. More than half of the air has gone to space."
    } else if input.hovered is some(target) {
      {words.hint(session.game, target)}
    } else if session.intent is some(intent) {
      "{words.narration(session.game.station, intent)} "
      <span>"Touch the station to take over."</span>
    } else if session.readings.weather?.seconds_left is not none {
      "Debris will strike all but one of the marked rooms. Seal them and pump them out."
    } else if session.readings.has_ended {
      {words.narration(session.game.station, :tidying)}
    } else {
      "Follow the mist. Touch the floor for tracer, the hull to patch it, or a hatch to shut it."
    }
  </p>
}

pub view Menu() {
  <nav aria-label="Game">
    <button
      class="ghost small"
      aria-pressed={session.is_watching}
      aria-label="Watch"
      data-tip="Let the caretaker work alone"
      data-tip-keys="W"
      on.click={session.watch(not session.is_watching)}
    >
      <Icon name={icons.eye}/><span class="wide-only">"Watch"</span>
    </button>
    <button
      class="ghost small"
      aria-label="New station"
      data-tip="Leave this station for another"
      data-tip-keys="N"
      on.click={session.offer_to_leave(:station)}
    >
      <Icon name={icons.satellite}/><span class="wide-only">"New station"</span>
    </button>
    <button
      class="ghost small"
      aria-label="Storm"
      data-tip="Keep a station alive through four waves of debris"
      data-tip-keys="T"
      on.click={session.offer_to_leave(:storm)}
    >
      <Icon name={icons.cloud_lightning}/><span class="wide-only">"Storm"</span>
    </button>
    <button class="ghost small" aria-label="How to play" on.click={pause.show_help()}>
      <Icon name={icons.circle_question_mark}/><span class="wide-only">"How to play"</span>
    </button>
  </nav>
}
