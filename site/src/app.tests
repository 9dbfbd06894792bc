import test_tabs { css, open_tab, wait }
import ./route
import ./station { Station }
import ./helpers {
  brightness, color, colors_around, draw, hue, hues_around, open_station, point_at, touch,
}

with test_tabs

test "a browser without WebGPU is told so" {
  expect open_tab("/").is_visible("This page needs WebGPU.")
}

test "the station is drawn over the stars and the planet, and its breached room is lit red" {
  set_time_limit(2m)
  (tab, here) = (open_station(), Station(7))
  draw(tab)
  expect brightness(tab.color_at(css("canvas"), 8.0, 200.0)) < 30
  planet = tab.color_at(css("canvas"), 790.0, 400.0)
  expect planet.b > 70

  for k, module in here.deck.plan.modules {
    corner = module.body.center - module.body.half + module.body.corner
    skin = color(tab, corner - vec2(0.707, 0.707) * (module.body.corner + 0.6))
    expect brightness(skin) > 70

    floor = color(tab, module.bay.middle().center() + vec2(2.0, 2.0))
    if k == here.leaks[0].room { expect floor.r > floor.g }
  }
}

test "ribbons of mist are drawn through the tubes" {
  set_time_limit(2m)
  (tab, here) = (open_station(), Station(7))
  wait(8s)
  draw(tab)
  misty = here.deck.plan.links.count(link => {
    in_tube = here.deck.threshold(link)[1].toward(link.side, -1).center()
    colors_around(tab, in_tube, 0.7).any(seen => seen.b > 90 and seen.g > seen.r)
  })

  expect misty >= 5
}

test "a hatch's lamp is green while it's open, amber once it's shut, and red if it would refuse" {
  set_time_limit(2m)
  (tab, here) = (open_station(), Station(7))
  barred = route.hatches_of(here.air, here.leaks[0].room)[0]
  (door, side) =
    (here.deck.hatch_center(0), here.deck.plan.links[0].side.direction().perpendicular())
  barred_side = here.deck.plan.links[barred].side.direction().perpendicular()
  draw(tab)
  expect hue(color(tab, door + side * 2.0)) == :green
  expect hue(color(tab, here.deck.hatch_center(barred) + barred_side * 2.0)) == :red
  expect not hues_around(tab, door, 0.4).has(:orange)

  touch(tab, door)
  wait(500ms)
  draw(tab)
  expect hue(color(tab, door + side * 2.0)) == :orange
  expect hues_around(tab, door, 0.4).has(:orange)
}

test "a pump's ring shows how full its room is, and turns amber while it runs" {
  set_time_limit(2m)
  (tab, here) = (open_station(), Station(7))
  (full, breached) =
    (here.deck.pump_tile(1).center(), here.deck.pump_tile(here.leaks[0].room).center())
  draw(tab)
  expect hue(color(tab, full + vec2(-0.88, 0))) == :blue
  expect hue(color(tab, breached + vec2(0.88, 0))) == :blue
  expect hue(color(tab, breached + vec2(-0.88, 0))) == :dull

  touch(tab, breached)
  draw(tab)
  expect hue(color(tab, breached + vec2(0.88, 0))) == :orange
}

test "the caretaker goes where the floor is touched, and a ring shows what the pointer is over" {
  set_time_limit(2m)
  (tab, here) = (open_station(), Station(7))
  (start, goal) =
    (here.deck.pump_tile(0).center() + vec2(0, 2.4), here.deck.pump_tile(3).center() + vec2(2, -2))
  draw(tab)
  expect hues_around(tab, start, 0.7).has(:orange) and not hues_around(tab, goal, 0.7).has(:orange)

  point_at(tab, goal)
  draw(tab)
  expect hues_around(tab, goal, 0.6).has(:green)

  touch(tab, goal)
  wait(12s)
  draw(tab)
  expect hues_around(tab, goal, 0.7).has(:orange) and not hues_around(tab, start, 0.7).has(:orange)
}

test "a puff of tracer glows green where it's released, and drifts away" {
  set_time_limit(2m)
  (tab, here) = (open_station(), Station(7))
  at = here.deck.pump_tile(0).center() + vec2(-2.5, 1)
  touch(tab, at)
  point_at(tab, vec2(1, 1))
  wait(1800ms)
  draw(tab)
  expect hues_around(tab, at, 2).count(seen => seen == :green) >= 3

  wait(20s)
  draw(tab)
  expect not hues_around(tab, at, 2).has(:green)
}

test "frost grows around a hole, and melts once a patch is over it" {
  set_time_limit(2m)
  (tab, here) = (open_station(), Station(7))
  wall = here.leaks[1].wall
  inside = wall.center() - wall.side.direction() * 0.7
  draw(tab)
  expect colors_around(tab, inside, 0.3).all(seen => brightness(seen) < 90)

  wait(60s)
  draw(tab)
  expect colors_around(tab, inside, 0.3).count(seen => brightness(seen) > 130) > 12
  expect hue(color(tab, wall.center() + wall.side.direction().perpendicular() * 0.4)) != :orange

  touch(tab, wall.center())
  wait(8s)
  touch(tab, here.deck.pump_tile(0).center() + vec2(2, -2))
  wait(6s)
  draw(tab)
  expect hue(color(tab, wall.center() + wall.side.direction().perpendicular() * 0.4)) == :orange
  expect colors_around(tab, inside, 0.3).count(seen => seen.b > 130) < 3
}
