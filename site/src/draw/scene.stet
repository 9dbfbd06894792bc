// Draws one frame, from the sky at the back to the glow in front.
import browser
import gpu { Buffer }
import graphics { Frame, RenderPass }
import shading { Vec2, black, transparent, vec2 }
import ../draft
import ../game { Event, Game }
import ../viewport { Viewport }
import ./debris
import ./figure { Figure }
import ./film
import ./frost { Scar }
import ./furniture { Piece }
import ./hatches { Door }
import ./hull
import ./light { Light }
import ./marks
import ./mist { Mist }
import ./outriggers { Outrigger, Tanks }
import ./pumps { Fan }
import ./sky
import ./tracer { Tracer }

// All that moves only for the eye. It follows the game, and can't change it.
pub type Scene {
  mist: Mist,
  tracer: Tracer,
  furniture: Buffer<Piece>,
  outriggers: Buffer<Outrigger>,
  doors: List<Door>,
  fans: List<Fan>,
  scars: List<Scar>,
  time: F32,
}

pub fn Scene.new(game: Game, time: F32) -> Scene {
  Scene {
    mist: Mist(game.station.deck),
    tracer: Tracer(),
    furniture: Buffer.of(furniture.pieces(game.station.deck.plan)),
    outriggers: Buffer.of(outriggers.outriggers(game.station.deck.plan)),
    doors: hatches.doors(game.station),
    fans: pumps.fans(game.station),
    scars: game.station.leaks.map(leak => Scar.of(game.station, leak)),
    time,
  }
}

// Catches up with the game, in which these events have just happened.
pub fn Scene.follow(edit self, game: Game, events: [Event], time: F32) {
  seconds = time - @time
  @time = time
  for event in events {
    if event is :refused(hatch) { @doors[hatch].rattle = 1 }
    if event is :stayed_shut(shut) {
      for hatch in shut { @doors[hatch].rattle = 1 }
    }

    if event is :puffed(at) { @tracer.release(at) }
  }

  for k, edit door in @doors { door.follow(game.station, k, seconds) }
  for k, edit fan in @fans { fan.follow(game.station, k, seconds) }
  for leak in game.station.leaks[@scars.size..] { @scars.push(Scar.of(game.station, leak)) }
  for k, edit scar in @scars { scar.follow(game.station, game.station.leaks[k], seconds) }
  currents = Buffer.of(draft.currents(game.station))
  @mist.step(currents, @time, seconds)
  @tracer.step(currents, @time, seconds)
}

pub fn Scene.draw(self, canvas: HTMLCanvasElement, game: Game, viewport: Viewport, aim: Vec2?) {
  var frame = Frame.new(canvas)
  is_upright = viewport.is_upright()
  (width, height) = if is_upright {
    (frame.height, frame.width)
  } else {
    (frame.width, frame.height)
  }

  camera = viewport.camera()
  light = Light { time: @time, pixel: camera.size.y / F32(height) }
  picture = frame.render_to_texture(width, height, transparent, (edit pass) => {
    pass.camera = camera
    draw_sky(edit pass, vec2(F32(width), F32(height)), light)
    @draw_outriggers(edit pass, Tanks.of(game.station.air), light)
    @draw_inside(edit pass, game, light)
    @draw_hull(edit pass, game, light)
    draw_caretaker(edit pass, game, aim, light)
    draw_storm(edit pass, game, light)
  })

  glow = film.bloom(edit frame, picture)
  frame.render_to_screen(black, (edit pass) => pass.fill(pixel => {
    uv = if is_upright { vec2(pixel.uv.y, pixel.uv.x) } else { pixel.uv }
    film.develop(pixel.sample(picture, uv).rgb() + pixel.sample(glow, uv).rgb())
  }))
}

fn draw_sky(edit pass: RenderPass, size: Vec2, light: Light) {
  pass.fill(pixel => sky.color_at((pixel.uv - 0.5) * size / size.y, 1 / size.y, light))
}

fn Scene.draw_outriggers(self, edit pass: RenderPass, tanks: Tanks, light: Light) {
  pass.draw_quads(
    @outriggers,
    :premultiplied,
    outrigger => outrigger.quad(),
    (pixel, outrigger) => outrigger.color_at(pixel.position_2d(), tanks, light),
  )
}

fn Scene.draw_inside(self, edit pass: RenderPass, game: Game, light: Light) {
  (shells, figure) = (Buffer.of(hull.shells(game.station)), Figure.of(game))
  pass.draw_quads(
    shells,
    :alpha,
    shell => shell.quad(),
    (pixel, shell) => shell.floor_at(pixel.position_2d(), light),
  )
  pass.draw_quads(
    @furniture,
    :premultiplied,
    piece => piece.quad(),
    (pixel, piece) => piece.color_at(pixel.position_2d(), light),
  )
  pass.draw_quads(
    shells,
    :multiply,
    shell => shell.quad(),
    (pixel, shell) => shell.lighting_at(pixel.position_2d(), figure, light),
  )
  pass.draw_quads(
    Buffer.of(@fans),
    :premultiplied,
    fan => fan.quad(),
    (pixel, fan) => fan.color_at(pixel.position_2d(), light),
  )
  @mist.draw(edit pass, light)
  @tracer.draw(edit pass, light)
}

fn Scene.draw_hull(self, edit pass: RenderPass, game: Game, light: Light) {
  (shells, scars) = (Buffer.of(hull.shells(game.station)), Buffer.of(@scars))
  caretaker = Figure.of(game)
  pass.draw_quads(
    shells,
    :alpha,
    shell => shell.quad(),
    (pixel, shell) => shell.wall_at(pixel.position_2d(), light),
  )
  pass.draw_quads(
    scars,
    :alpha,
    scar => scar.quad(),
    (pixel, scar) => scar.frost_at(pixel.position_2d(), caretaker, light),
  )
  pass.draw_quads(
    scars,
    :premultiplied,
    scar => scar.quad(),
    (pixel, scar) => scar.patch_at(pixel.position_2d(), light),
  )
  pass.draw_quads(
    Buffer.of(@doors),
    :premultiplied,
    door => door.quad(),
    (pixel, door) => door.color_at(pixel.position_2d(), light),
  )
}

fn draw_caretaker(edit pass: RenderPass, game: Game, aim: Vec2?, light: Light) {
  (figures, rings) = (Buffer.of([Figure.of(game)]), Buffer.of(marks.marks(game, aim)))
  pass.draw_quads(
    figures,
    :premultiplied,
    figure => figure.quad(),
    (pixel, figure) => figure.color_at(pixel.position_2d(), light),
  )
  pass.draw_quads(
    rings,
    :alpha,
    ring => ring.quad(),
    (pixel, ring) => ring.color_at(pixel.position_2d(), light),
  )
}

fn draw_storm(edit pass: RenderPass, game: Game, light: Light) {
  if game.storm is none { return }
  pass.draw_quads(
    Buffer.of(debris.hazards(game)),
    :alpha,
    hazard => hazard.quad(),
    (pixel, hazard) => hazard.color_at(pixel.position_2d(), light),
  )
  pass.draw_quads(
    Buffer.of(debris.streaks(game)),
    :add,
    streak => streak.quad(),
    (pixel, streak) => streak.color_at(pixel.position_2d(), light),
  )
}
