// The page: it steps the air, and draws the station on each frame.
import browser
import gpu
import graphics
import shading { vec2 }
import ./draw/scene
import ./station { Station }
import ./viewport { Viewport }

var screen: HTMLCanvasElement? = none
var has_gpu: Bool? = none

// A browser may take its GPU away, as after a long sleep, and then have none for a while.
task find_gpu {
  loop {
    @has_gpu = await gpu.start()
    if @has_gpu == true {
      await gpu.lost()
      @has_gpu = none
    }

    await sleep(2s)
  }
}

task play {
  run while @has_gpu == true and @screen is some(canvas)

  var here = Station(7)
  start = await Window.next_frame()
  loop {
    now = await Window.next_frame()
    graphics.resize_to_display(canvas)
    for _ in 0..4 { here.air.step() }
    viewport = Viewport { window: vec2(F32(canvas.client_width), F32(canvas.client_height)) }
    scene.draw(canvas, here, viewport, F32((now - start) / 1000.0))
  }
}

view Page() {
  <main>
    <canvas
      role="img"
      aria-label="A space station, seen from above"
      on.mount={@screen = element}
    ></canvas>
    if @has_gpu == false { <p>"This page needs WebGPU."</p> }
  </main>
}
