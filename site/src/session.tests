// When a game waits, and when it's replaced.
import test_tabs { BrowserTab, becomes_true, css, wait }
import ./input
import ./station { Station }
import ./helpers { open_station, patch_every_leak, point_at }

with test_tabs

fn watch_until_airtight(tab: BrowserTab) {
  tab.click("Watch")
  expect becomes_true(90s, () => tab.is_visible("4 of 4 leaks patched"))
}

test "a finished station that's being watched stays while the help is open, and then moves on" {
  set_time_limit(12m)
  tab = open_station()
  watch_until_airtight(tab)
  tab.click("How to play")
  wait(30s)
  expect tab.has_text(css("hgroup"), "Station 7 ") and tab.is_visible("4 of 4 leaks patched")

  tab.click("Back to the station")
  expect becomes_true(12s, () => tab.has_text(css(".progress"), "0 of "))
}

// The station's number, its clock and its instruments, the buttons that are down, and the title of
// each dialog.
fn state_of(tab: BrowserTab) -> List<Text> {
  tab.texts(css(`hgroup p, .ledger dd, .progress, .gauges li, [aria-pressed="true"], dialog h2`))
}

// Lets go of any press, tries every key, and waits for longer than any of the page's timers.
fn expect_nothing_to_change(tab: BrowserTab, is_pressing: Bool) {
  before = state_of(tab)
  if is_pressing { tab.pointer_up() }
  for command in input.commands { tab.press(command.keys.replace("plus", "+")) }
  wait(16s)
  expect state_of(tab) == before
}

type UnderWay = autopilot | press | score | next_station

test "whatever is under way when the help opens, nothing changes until it's shut" {
  set_time_limit(12m)
  under_way = each(UnderWay.autopilot, :press, :score, :next_station)
  tab = open_station()
  match under_way {
    :autopilot => {
      tab.click("Watch")
      wait(2s)
    }
    :press => {
      point_at(tab, Station(7).deck.pump_tile(1).center())
      tab.pointer_down()
    }
    :score => {
      patch_every_leak(tab)
      expect becomes_true(30s, () => tab.is_visible("4 of 4 leaks patched"))
    }
    :next_station => {
      watch_until_airtight(tab)
      wait(11s)
    }
  }

  tab.press("?")
  expect tab.texts(css("dialog h2")) == ["How to play"]
  expect_nothing_to_change(tab, under_way == :press)

  tab.press("escape")
  match under_way {
    :autopilot | :press => expect becomes_true(4s, () => tab.is_visible("Station 7 · 0:03"))
    :score => expect becomes_true(2s, () => tab.is_visible("Station 7 is airtight"))
    :next_station => expect becomes_true(2s, () => tab.has_text(css(".progress"), "0 of "))
  }
}
