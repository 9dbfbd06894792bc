import test_tabs { css, open_tab, wait }
import ./helpers { brightness, color, colors_around, draw, open_station }

with test_tabs

test "a browser without WebGPU is told so" {
  expect open_tab("/").is_visible("This page needs WebGPU.")
}

test "the station is drawn over the stars and the planet, and its breached room is lit red" {
  set_time_limit(2m)
  (tab, here) = (open_station(), Station(7))
  draw(tab)
  expect brightness(tab.color_at(css("canvas"), 8.0, 200.0)) < 30
  planet = tab.color_at(css("canvas"), 790.0, 400.0)
  expect planet.b > 70

  for k, module in here.deck.plan.modules {
    corner = module.body.center - module.body.half + module.body.corner
    skin = color(tab, corner - vec2(0.707, 0.707) * (module.body.corner + 0.6))
    expect brightness(skin) > 70

    floor = color(tab, module.bay.middle().center() + vec2(2.0, 2.0))
    if k == here.leaks[0].room { expect floor.r > floor.g }
  }
}

test "ribbons of mist are drawn through the tubes" {
  set_time_limit(2m)
  (tab, here) = (open_station(), Station(7))
  wait(8s)
  draw(tab)
  misty = here.deck.plan.links.count(link => {
    in_tube = here.deck.threshold(link)[1].toward(link.side, -1).center()
    colors_around(tab, in_tube, 0.7).any(seen => seen.b > 90 and seen.g > seen.r)
  })

  expect misty >= 5
}
