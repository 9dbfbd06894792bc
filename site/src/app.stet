// The page: it passes input to the session, and draws the game on each frame.
import browser
import gpu
import graphics
import page
import shading { vec2 }
import widgets/toasts
import widgets/tooltips
import ./bests
import ./camera
import ./dialogs
import ./draw/scene { Scene }
import ./endings
import ./input
import ./panels
import ./pause
import ./session
import ./viewport { Bars }
import ./words

// Nothing is stored but the bests, and only by way of `judge`, whose claims say when.
claim never uses Storage.set except [bests.keep_best]
claim never uses bests.keep_best except [bests.judge]

var screen: HTMLCanvasElement? = none
var has_gpu: Bool? = none

// A browser may take its GPU away, as after a long sleep, and then have none for a while.
task find_gpu {
  loop {
    @has_gpu = await gpu.start()
    if @has_gpu == true {
      await gpu.lost()
      @has_gpu = none
    }

    await sleep(2s)
  }
}

task play {
  run while @has_gpu == true and @screen is some(canvas)
  restart on session.round

  var scene = Scene(session.game, F32(session.ticker.seconds))
  var last_frame = await Window.next_frame()
  loop {
    now = await Window.next_frame()
    graphics.resize_to_display(canvas)
    camera.resize(vec2(F32(canvas.client_width), F32(canvas.client_height)), Bars {
      top: height_of(".top"),
      bottom: height_of(".bottom"),
    })

    events = session.advance(now - last_frame)
    last_frame = now
    scene.follow(session.game, events, F32(session.ticker.seconds))
    scene.draw(canvas, session.game, camera.viewport, input.aim)
  }
}

fn height_of(bar: Str) -> F32 {
  F32(page.rect(bar)?.height else panic("the bars are drawn whenever there's a GPU"))
}

view Page() {
  <main class="dark" on.keydown={input.press_key(event)}>
    <canvas
      role="img"
      aria-label="A space station seen from above, with mist drifting through its rooms"
      class.aiming={input.hovered is not none}
      on.mount={@screen = element}
      on.pointerdown={input.press(event)}
      on.pointermove={input.move(event)}
      on.pointerup={input.lift(event)}
      on.pointercancel={input.cancel(event)}
      on.pointerleave={input.leave()}
      on.wheel={input.turn_wheel(event)}
    ></canvas>
    if @has_gpu == false { <p class="no-gpu">"This page needs WebGPU."</p> } else { <Instruments/> }
    if endings.shown is some(ending) { <dialogs.Score ending={ending}/> }
    if pause.reason == :help { <dialogs.Help/> }
    if pause.reason is some(:question(next)) { <dialogs.Question next={next}/> }
    <toasts.ToastList/>
    <tooltips.Tooltips/>
  </main>
}

view Instruments() {
  <panels.Gauges/>
  <header class="top">
    <hgroup>
      <h1>"Air on a Drifting Station"</h1>
      <p>
        "{session.readings.kind.title} {session.readings.number} · {words.clock(session.readings.seconds)}"
      </p>
    </hgroup>
    <panels.Ledger/>
    <panels.Menu/>
  </header>
  <footer class="bottom">
    <div class="overall"><panels.Restore/><panels.Progress/></div>
    <panels.Hint/>
    <panels.RoomControls/>
  </footer>
}
