// Starting a game and leaving one. What's different about a storm is in storm_page.tests.
import test_tabs { BrowserTab, becomes_true, css, wait }
import ./helpers/station_7 { deck, galley, greenhouse, leak_in, stores }
import ./helpers/tabs {
  Ledger, expect_nothing_to_change, finish_station, game_number, has_just_begun, heading,
  is_pressed, ledger, open_station, point_at, question, state_of, touch,
}

with test_tabs

test "an address opens a station from 0 to 9999, with Watch off" {
  set_time_limit(12m)
  for (number, leaks, figures) in [
    (0, 4, Ledger { rooms: 1084, tanks: 120, space: 18, supply: 1222 }),
    (9999, 5, Ledger { rooms: 1068, tanks: 120, space: 19, supply: 1207 }),
  ] {
    tab = open_station(address: "/?station={number}")
    expect heading(tab) == "Station {number} · 0:00" and not is_pressed(tab, "Watch")
    expect tab.is_visible("0 of {leaks} leaks patched") and ledger(tab) == figures
    tab.close()
  }
}

test "an address with any other number opens a station at random, with Watch on" {
  set_time_limit(12m)
  var numbers = Set<Size>()
  for number in ["10000", "-1", "x", ""] {
    tab = open_station(address: "/?station={number}")
    expect has_just_begun(tab, :station) and is_pressed(tab, "Watch") and game_number(tab) <= 9999
    numbers.add(game_number(tab))
    tab.close()
  }

  expect numbers.size > 1
}

// ## Leaving a game

// Station 7, just as its first patch has gone on, which is in the Stores.
fn open_with_one_patch() -> BrowserTab {
  tab = open_station()
  touch(tab, leak_in(stores).wall.center())
  expect becomes_true(10s, () => tab.is_visible("Patched a leak in the Stores."))
  tab
}

test "N asks before it leaves a game that's under way, and Escape goes on where that was" {
  set_time_limit(12m)
  tab = open_with_one_patch()
  wait(1s)
  before = state_of(tab)
  tab.press("n")
  expect tab.texts(css("dialog h2")) == [question] and tab.is_focused("Stay")
  expect tab.texts(css("dialog button")) == ["Stay", "Leave"] and not tab.is_visible(css(".toast"))
  expect_nothing_to_change(tab, false)

  tab.press("escape")
  expect state_of(tab) == before and before.pressed == []
  expect tab.is_visible("Station 7 · 0:05") and tab.is_visible("1 of 4 leaks patched")
  wait(3s)
  expect tab.is_visible("Station 7 · 0:08")
}

test "the question stops the caretaker and a press, and a click beside it lets no key through" {
  set_time_limit(12m)
  tab = open_with_one_patch()
  touch(tab, leak_in(galley).wall.center())
  point_at(tab, deck.pump_tile(greenhouse).center())
  tab.pointer_down()
  tab.key_down("n")
  tab.key_repeat("n")
  tab.key_up("n")
  expect tab.is_visible(question)
  expect_nothing_to_change(tab, true)

  tab.point_at(css("dialog"), -40.0, -40.0)
  tab.pointer_down()
  tab.pointer_up()
  expect tab.is_visible(question)
  expect_nothing_to_change(tab, false)

  tab.click("Stay")
  expect tab.is_visible("1 of 4 leaks patched")
  expect becomes_true(10s, () => tab.is_visible("2 of 4 leaks patched"))
}

test "New station asks too, pressing it again stays, and Leave keeps the best as it was" {
  set_time_limit(12m)
  tab = open_with_one_patch()
  tab.store(:local, "best", "900")
  for key in ["enter", "space"] {
    tab.press_in("New station", key)
    expect tab.is_visible(question)
    tab.press(key)
    expect not tab.is_visible(question) and tab.has_text(css("hgroup"), "Station 7 ")
  }

  tab.click("New station")
  tab.click("Leave")
  expect has_just_begun(tab, :station) and tab.stored(:local, "best") == "900"
  wait(1500ms)
  expect heading(tab).ends_with(" 0:01")
}

type Stage = unpatched | watched | finished

test "N leaves at once before any patch, with Watch on, and after the last patch" {
  set_time_limit(12m)
  stage = each(Stage.unpatched, :watched, :finished)
  tab = if stage == :watched { open_with_one_patch() } else { open_station() }
  match stage {
    :unpatched => wait(2s)
    :watched => tab.click("Watch")
    :finished => {
      finish_station(tab)
      tab.click("Look around")
    }
  }

  expect not has_just_begun(tab, :station)
  tab.press("n")
  expect has_just_begun(tab, :station)
}

test "a reload doesn't ask" {
  set_time_limit(12m)
  tab = open_with_one_patch()
  tab.reload()
  expect has_just_begun(tab, :station)
}
