// The help, and how the game waits while it's open.
import test_tabs { BrowserTab, becomes_true, css, wait }
import ./input
import ./helpers/station_7 { deck, greenhouse, quarters_hatch }
import ./helpers/tabs {
  advice_toast, expect_nothing_to_change, ledger, open_in, open_station, patch_every_leak, point_at,
  touch,
}

with test_tabs

test "the help says how to get through a hatch that refuses, and no advice covers it" {
  set_time_limit(12m)
  tab = open_station()
  touch(tab, deck.hatch_center(quarters_hatch))
  wait(200ms)
  expect tab.is_visible(css(advice_toast))

  tab.click("How to play")
  expect not tab.is_visible(css(advice_toast))
  expect tab.has_text(
    css(".help"),
    "seal the rooms on both sides and pump both out. If the tanks fill first, refill both instead.",
  )
}

test "on a phone that's on its side, the help opens at its first step" {
  set_time_limit(12m)
  tab = open_in(800, 360)
  tab.click("How to play")
  wait(500ms)
  expect tab.bounding_box(css(".help b", text: "Follow the mist.")).y
    > tab.bounding_box(css(".help")).y
}

test "in a narrow window, the help still lists the keys" {
  set_time_limit(12m)
  tab = open_in(600, 800)
  tab.press("?")
  expect tab.is_visible("Keys")
}

test "in a window of any shape, the help opens at its title, has every key, and can be left" {
  set_time_limit(12m)
  tab = open_station()
  for width in [320, 600, 1280] {
    for height in [320, 560, 900] {
      tab.resize(width, height)
      tab.press("?")
      wait(300ms)
      (box, title) = (tab.bounding_box(css(".help")), tab.bounding_box(css(".help h2")))
      expect 0.0 <= box.y <= title.y and box.y + box.height <= F64(height)
      expect not tab.overflows_horizontally(css(".help"))

      tab.click("Keys")
      for command in input.commands { expect tab.is_visible(command.label) }
      tab.click("Back to the station")
      expect tab.count(css(".help")) == 0
    }
  }
}

// ## Waiting

test "no air is lost while the help is open" {
  set_time_limit(12m)
  tab = open_station()
  tab.click("How to play")
  wait(3s)
  expect ledger(tab).space == 17

  tab.click("Back to the station")
  wait(3s)
  expect ledger(tab).space > 22
}

fn watch_until_airtight(tab: BrowserTab) {
  tab.click("Watch")
  expect becomes_true(90s, () => tab.is_visible("4 of 4 leaks patched"))
}

test "a finished station that's being watched stays while the help is open, and then moves on" {
  set_time_limit(12m)
  tab = open_station()
  watch_until_airtight(tab)
  tab.click("How to play")
  wait(30s)
  expect tab.has_text(css("hgroup"), "Station 7 ") and tab.is_visible("4 of 4 leaks patched")

  tab.click("Back to the station")
  expect becomes_true(12s, () => tab.has_text(css(".progress"), "0 of "))
}

type UnderWay = autopilot | press | score | next_station

test "whatever is under way when the help opens, nothing changes until it's shut" {
  set_time_limit(12m)
  under_way = each(UnderWay.autopilot, :press, :score, :next_station)
  tab = open_station()
  match under_way {
    :autopilot => {
      tab.click("Watch")
      wait(2s)
    }
    :press => {
      point_at(tab, deck.pump_tile(greenhouse).center())
      tab.pointer_down()
    }
    :score => {
      patch_every_leak(tab)
      expect becomes_true(30s, () => tab.is_visible("4 of 4 leaks patched"))
    }
    :next_station => {
      watch_until_airtight(tab)
      wait(11s)
    }
  }

  tab.press("?")
  expect tab.texts(css("dialog h2")) == ["How to play"]
  expect_nothing_to_change(tab, under_way == :press)

  tab.press("escape")
  match under_way {
    :autopilot | :press => expect becomes_true(4s, () => tab.is_visible("Station 7 · 0:03"))
    :score => expect becomes_true(2s, () => tab.is_visible("Station 7 is airtight"))
    :next_station => expect becomes_true(2s, () => tab.has_text(css(".progress"), "0 of "))
  }
}
