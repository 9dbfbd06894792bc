// A refused hatch's advice, as it's read and followed on the page.

import test_tabs { BrowserTab, css, wait }
import ./station { Station }
import ./helpers { open_station, touch, wait_until }

with test_tabs

// These are the same in station 7 and in storm 7.
const deck = Station.intact(7).deck
const greenhouse = 1
const cupola = 6
const hub_hatch = 0

const advice_toast = `.toast[data-kind="warning"]`

fn message(tab: BrowserTab) -> Text {
  [text] = tab.texts(css(advice_toast))[..] else panic("one hatch's advice is showing")
  text
}

fn press_down(tab: BrowserTab, button: Str) {
  if tab.attribute(button, "aria-pressed") != "true" { tab.click(button) }
}

// A touch on a pump chooses its room and starts it, and a second stops it.
fn seal(tab: BrowserTab, room: Size, is_pumped: Bool) {
  for _ in 0..(if is_pumped { 1 } else { 2 }) { touch(tab, deck.pump_tile(room).center()) }
  tab.click("Seal")
}

// Takes the steps that the message gives, a sentence at a time, and then waits for 15 seconds.
fn follow(tab: BrowserTab, first: Duration = 0s, next: Duration = 0s) {
  var delay = first
  for sentence in message(tab).lower_ascii().split('.') {
    if not (sentence.contains("pump ") or sentence.contains("refill ")) { continue }
    room = deck.plan.modules.find_where(
      module => sentence.contains(module.kind.title.lower_ascii())
    ) else panic("a step names its room")
    wait(replace(edit delay, next))
    touch(tab, deck.pump_tile(room).center())
    if sentence.contains("seal ") { press_down(tab, "Seal") }
    press_down(tab, if sentence.contains("refill ") { "Refill" } else { "Pump out" })
  }

  wait(15s)
}

// The hint says what a second touch would do.
fn opens(tab: BrowserTab, hatch: Size) -> Bool {
  touch(tab, deck.hatch_center(hatch))
  wait(500ms)
  tab.texts(css(".hint")).any(hint => hint.starts_with("Shut the hatch"))
}

test "with the tanks nearly full, advice works if its steps are taken 3 seconds apart" {
  set_time_limit(12m)
  (first, next) = each((1s, 3s), (0s, 0s), (3s, 3s))
  tab = open_station()
  seal(tab, greenhouse, false)
  seal(tab, cupola, true)
  wait_until(tab, "1:10")
  touch(tab, deck.hatch_center(hub_hatch))
  wait(100ms)
  expect message(tab).starts_with("22 kPa across this hatch, and it opens at 20. ")
  follow(tab, first: first, next: next)
  expect opens(tab, hub_hatch)
}
