// What the GPU draws, and what happens without one. A storm's stripes and debris are in
// storm_page.tests.
import shading { vec2 }
import test_tabs { css, open_tab, wait }
import ./station { Station }
import ./draw/furniture
import ./draw/outriggers
import ./helpers/colors { brightness, color, colors_around, draw, hue, hues_around }
import ./helpers/station_7 {
  deck, galley, greenhouse, greenhouse_hatch, leak_in, quarters, quarters_hatch, reactor,
}
import ./helpers/tabs { game_number, heading, ledger, open_station, point_at, touch }

with test_tabs

test "the station is drawn over the stars and the planet, and its breached room is lit red" {
  set_time_limit(12m)
  tab = open_station()
  draw(tab)
  expect brightness(tab.color_at(css("canvas"), 8.0, 200.0)) < 30
  planet = tab.color_at(css("canvas"), 790.0, 348.0)
  expect planet.b > 70

  for k, module in deck.plan.modules {
    corner = module.body.center - module.body.half + module.body.corner
    skin = color(tab, corner - vec2(0.707, 0.707) * (module.body.corner + 0.6))
    expect brightness(skin) > 70

    // There's a strip light in each corner, just inside the skin.
    strip = colors_around(tab, corner - vec2(0.707, 0.707) * (module.body.corner + 0.09), 0.12)
    expect strip.any(seen => Int(seen.r) > Int(seen.g) + 50) == (k == quarters)
  }
}

test "ribbons of mist are drawn through the tubes" {
  set_time_limit(12m)
  tab = open_station()
  wait(8s)
  draw(tab)
  misty = deck.plan.links.count(link => {
    in_tube = deck.threshold(link)[1].toward(link.side, -1).center()
    colors_around(tab, in_tube, 0.7).any(seen => seen.b > 90 and seen.g > seen.r)
  })

  expect misty >= 5
}

test "a hatch's lamp is green while it's open, amber once it's shut, and red if it would refuse" {
  set_time_limit(12m)
  tab = open_station()
  (door, side) = (
    deck.hatch_center(greenhouse_hatch),
    deck.plan.links[greenhouse_hatch].side.direction().perpendicular(),
  )
  barred_side = deck.plan.links[quarters_hatch].side.direction().perpendicular()
  draw(tab)
  expect hue(color(tab, door + side * 2.0)) == :green
  expect hue(color(tab, deck.hatch_center(quarters_hatch) + barred_side * 2.0)) == :red
  expect not hues_around(tab, door, 0.4).has(:orange)

  touch(tab, door)
  wait(500ms)
  draw(tab)
  expect hue(color(tab, door + side * 2.0)) == :orange
  expect hues_around(tab, door, 0.4).has(:orange)
}

test "a pump's ring shows how full its room is, and turns amber while it runs" {
  set_time_limit(12m)
  tab = open_station()
  (full, breached) = (deck.pump_tile(greenhouse).center(), deck.pump_tile(quarters).center())
  draw(tab)
  expect hue(color(tab, full + vec2(-0.88, 0))) == :blue
  expect hue(color(tab, breached + vec2(0.88, 0))) == :blue
  expect hue(color(tab, breached + vec2(-0.88, 0))) == :dull

  touch(tab, breached)
  draw(tab)
  expect hue(color(tab, breached + vec2(0.88, 0))) == :orange
}

test "the caretaker goes where the floor is touched, and a ring shows what the pointer is over" {
  set_time_limit(12m)
  tab = open_station()
  (start, goal) = (
    deck.pump_tile(station.hub).center() + vec2(0, 4),
    deck.pump_tile(reactor).center() + vec2(2, -2),
  )
  draw(tab)
  expect hues_around(tab, start, 0.7).has(:orange) and not hues_around(tab, goal, 0.7).has(:orange)

  point_at(tab, goal)
  draw(tab)
  expect hues_around(tab, goal, 0.6).has(:green)

  touch(tab, goal)
  wait(12s)
  draw(tab)
  expect hues_around(tab, goal, 0.7).has(:orange) and not hues_around(tab, start, 0.7).has(:orange)
}

test "the caretaker's lamp lights the floor ahead" {
  set_time_limit(12m)
  tab = open_station()
  hub = deck.pump_tile(station.hub).center()

  // The caretaker starts south of the pump, and faces south. Mist only adds light, so the darkest
  // samples show the floor.
  draw(tab)
  darkest = [vec2(0, 6.3), vec2(0, -6.3)].map(
    offset => colors_around(tab, hub + offset, 0.5).map(brightness).min() else 0
  )
  expect darkest[0] > darkest[1] * 3 / 2
}

test "a puff of tracer glows green where it's released, and drifts away" {
  set_time_limit(12m)
  tab = open_station()
  at = deck.pump_tile(station.hub).center() + vec2(2.5, -2.5)
  touch(tab, at)
  point_at(tab, vec2(1, 1))
  wait(1800ms)
  draw(tab)
  expect hues_around(tab, at, 2).count(seen => seen == :green) >= 3

  wait(20s)
  draw(tab)
  expect not hues_around(tab, at, 2).has(:green)
}

test "frost grows around a hole, and melts once a patch is over it" {
  set_time_limit(12m)
  tab = open_station()
  wall = leak_in(galley).wall
  inside = wall.center() - wall.side.direction() * 0.7
  draw(tab)
  expect colors_around(tab, inside, 0.3).all(seen => brightness(seen) < 90)

  wait(60s)
  draw(tab)
  expect colors_around(tab, inside, 0.3).count(seen => brightness(seen) > 130) > 12
  expect hue(color(tab, wall.center() + wall.side.direction().perpendicular() * 0.4)) != :orange

  touch(tab, wall.center())
  wait(8s)
  touch(tab, deck.pump_tile(station.hub).center() + vec2(2, -2))
  wait(6s)
  draw(tab)
  expect hue(color(tab, wall.center() + wall.side.direction().perpendicular() * 0.4)) == :orange
  expect colors_around(tab, inside, 0.3).count(seen => seen.b > 130) < 3
}

test "the breach starts with frost, since it has been leaking for a while" {
  set_time_limit(12m)
  (tab, wall) = (open_station(), leak_in(quarters).wall)
  draw(tab)
  inside = wall.center() - wall.side.direction() * 0.7
  expect colors_around(tab, inside, 0.3).count(seen => brightness(seen) > 90) > 12
}

test "each room has its own furniture" {
  set_time_limit(12m)
  tab = open_station()
  draw(tab)
  pieces = furniture.pieces(deck.plan)
  for piece in pieces.filter(piece => piece.model == :core) {
    seen = color(tab, piece.at)
    expect seen.b > 150 and seen.r > seen.g
  }

  // Each room has four pieces.
  plants = pieces[4 * greenhouse].at
  expect colors_around(tab, plants, 0.6).count(seen => Int(seen.g) > Int(seen.b) + 35) > 8
}

test "the tanks fill one after another, and the wings, the dish and the capsule are there" {
  set_time_limit(12m)
  tab = open_station()
  draw(tab)
  all = outriggers.outriggers(deck.plan)
  expect Set.of(all.map(outrigger => outrigger.build)).size == 4
  for outrigger in all {
    seen = color(tab, outrigger.root + vec2(4.8, -1.6).rotate(outrigger.outward))
    match outrigger.build {
      :wing => expect seen.b > 70 and Int(seen.b) > Int(seen.r) + 30
      :tanks => expect hue(seen) != :blue and brightness(seen) > 50
      :dish | :capsule => expect brightness(seen) > 50
    }
  }

  tanks = all.first_where(outrigger => outrigger.build == :tanks) else panic("there are tanks")
  windows = [vec2(4.7, -2.7), vec2(4.7, 2.7), vec2(9.5, -2.7), vec2(9.5, 2.7)].map(
    offset => tanks.root + offset.rotate(tanks.outward)
  )
  expect windows.map(at => hue(color(tab, at))) == [:orange, :orange, :dull, :dull]

  tab.click("Pump out")
  wait(6s)
  draw(tab)
  expect windows.map(at => hue(color(tab, at))) == [:orange, :orange, :orange, :dull]
}

test "night falls on the planet and on the hull" {
  set_time_limit(12m)
  tab = open_station()
  capsule = outriggers.outriggers(deck.plan).first_where(it => it.build == :capsule)
    else panic("there's a capsule")
  cone = capsule.root + capsule.outward * 3.2
  draw(tab)
  (lit_cone, lit_ground) = (color(tab, cone), tab.color_at(css("canvas"), 720.0, 545.0))
  wait(90s)
  draw(tab)
  expect 10 < brightness(color(tab, cone)) < brightness(lit_cone) / 2
  expect brightness(tab.color_at(css("canvas"), 720.0, 545.0)) < brightness(lit_ground) / 2
}

test "each new station is drawn afresh, with its own hatches and leaks" {
  set_time_limit(12m)
  tab = open_station()
  for _ in 0..6 {
    before = heading(tab)
    tab.press("n")
    wait(300ms)
    expect heading(tab) != before
  }

  here = Station(game_number(tab))
  draw(tab)
  expect tab.is_visible("0 of {here.leaks.size} leaks patched")
  for k, link in here.deck.plan.links {
    lamp = color(tab, here.deck.hatch_center(k) + link.side.direction().perpendicular() * 2.0)
    expect hue(lamp) == (if here.air.hatches[k].is_open { :green } else { :red })
  }
}

// ## Without a GPU

test "a browser without WebGPU is told so" {
  expect open_tab("/").is_visible("This page needs WebGPU.")
}

test "the game goes on where it was after the GPU is lost and found" {
  set_time_limit(12m)
  tab = open_station()
  wait(3s)
  tab.lose_gpu(missing_for: 5s)
  wait(3s)
  expect tab.is_visible("This page needs WebGPU.")

  wait(7s)
  draw(tab)
  expect ledger(tab).space > 32
  expect hues_around(tab, deck.pump_tile(station.hub).center() + vec2(0, 4), 0.7).has(:orange)
}
