// The page: it steps the air, and draws the station on each frame.
import browser
import gpu
import graphics
import shading { vec2 }
import ./draw/scene { Scene }
import ./station { Station }
import ./viewport { Viewport }

var screen: HTMLCanvasElement? = none
var has_gpu: Bool? = none

// A browser may take its GPU away, as after a long sleep, and then have none for a while.
task find_gpu {
  loop {
    @has_gpu = await gpu.start()
    if @has_gpu == true {
      await gpu.lost()
      @has_gpu = none
    }

    await sleep(2s)
  }
}

task play {
  run while @has_gpu == true and @screen is some(canvas)

  var here = Station(7)
  var scene = Scene(here), time = 0.0, last_frame = await Window.next_frame()
  loop {
    now = await Window.next_frame()
    graphics.resize_to_display(canvas)
    seconds = min(now - last_frame, 100.0) / 1000.0
    (last_frame, time) = (now, time + seconds)
    for _ in 0..(seconds * F64(station.steps_a_second)).round().to_int_clamped() { here.air.step() }
    scene.step(here, F32(time), F32(seconds))
    viewport = Viewport { window: vec2(F32(canvas.client_width), F32(canvas.client_height)) }
    scene.draw(canvas, here, viewport, F32(time))
  }
}

view Page() {
  <main>
    <canvas
      role="img"
      aria-label="A space station, seen from above"
      on.mount={@screen = element}
    ></canvas>
    if @has_gpu == false { <p>"This page needs WebGPU."</p> }
  </main>
}
