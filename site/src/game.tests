import random
import test_tabs { BrowserTab, css, open_tab, wait }
import ./player { chases, click_as_advised, open_paused, run_for }

with test_tabs

// Plays the game out by reading the line of advice, and doing just what it says.
fn follow_advice(tab: BrowserTab) {
  for _ in 0..150 {
    if tab.is_visible("Another outing") { return }
    click_as_advised(tab)
    wait(2s)
  }
}

// Works out a tip from the rest of its row, which reads as "Pepper 5 7 s spotless $16".
fn checked_tip(row: Str) -> Int {
  [_, ahead, waited, _, coat, tip] = row.split(' ').list() else panic("a row has six words")
  seconds = waited.to_int() else panic("a wait is a number")
  for_speed = if seconds < 12 { 5 } else if seconds < 24 { 3 } else if seconds < 36 { 1 } else { 0 }
  for_coat = match coat {
    "spotless" => 5
    "splashed" => 3
    "muddy" => 1
    else => 0
  }

  dollars = 1 + (ahead.to_int() else panic("a train is a number")) + for_speed + for_coat
  expect tip == "${dollars}"
  dollars
}

test "following the advice gets every dog home, the tips add up, and the best is kept" {
  set_time_limit(120s)
  tab = open_paused()
  tab.click("Resume")
  follow_advice(tab)

  rows = tab.texts(css("tbody tr"))
  expect rows.map(row => Text(row.cut(' ').0)).sorted()
    == ["Biscuit", "Mochi", "Noodle", "Pepper", "Waffles", "Ziggy"]
  expect rows[0].starts_with("Pepper 5 ")
  total = rows.sum(row => checked_tip(row))
  expect tab.texts(css(".verdict")) == ["You made ${total} in tips."]
  expect total >= 64 and tab.name_of(css(".stars")) == "3 of 3 stars"

  tab.resize(1366, 660)
  expect tab.bounding_box("Another outing").y < 600.0
  tab.resize(360, 700)
  expect tab.bounding_boxes(css("td")).all(cell => cell.x + cell.width < 345.0)

  tab.click("Same park again")
  expect chases(tab)[0] == "Biscuit → Waffles" and tab.texts(css(".score")) == ["0 of 6 home $0"]
  tab.reload()
  expect tab.texts(css(".best")) == ["★★★ Best ${total}", "Play", "Play"]
}

test "a slow game is told what the next star needs, and doesn't replace a better one" {
  set_time_limit(120s)
  tab = open_paused()
  tab.store(:local, "bests", `{"tips":{"morning":80}}`)
  run_for(tab, 45s)
  tab.click("Resume")
  follow_advice(tab)
  total = tab.texts(css("tbody tr")).sum(row => checked_tip(row))
  expect tab.texts(css(".verdict")) == ["You made ${total} in tips. The next star is at $44."]
  expect total < 44 and tab.name_of(css(".stars")) == "1 of 3 stars"
  tab.click("Another outing")
  expect tab.texts(css(".best")) == ["★★★ Best $80", "Play", "Play"]
}

test "the menu can be left without losing the game, and a new outing starts clean" {
  tab = open_paused()
  for label in ["Whistle", "Biscuit", "Squeaky toy", "Mochi", "Outings", "Back to the park"] {
    tab.click(label)
  }

  expect chases(tab)[0] == "Biscuit → you"
  tab.click("Outings")
  tab.click("Play Evening rush")
  expect chases(tab).size == 14 and tab.count(css(".vacant")) == 3
  expect tab.texts(css("[aria-pressed=true] b")) == ["Ball"] and tab.is_visible("Pause")
}

test "closing the first screen starts the smallest outing" {
  tab = open_tab("/?park=nonsense")
  tab.press("escape")
  expect tab.texts(css(".score")) == ["0 of 6 home $0"]
}

test "a game that's left alone pauses itself, and can be resumed" {
  set_time_limit(120s)
  tab = open_paused()
  tab.click("Resume")
  wait(89s)
  expect tab.is_visible("Pause")
  wait(3s)
  tab.click("Resume")
  wait(3s)
  expect tab.is_visible("Pause")
}

test "the results and their drawing can be had again after Escape or a look at the menu" {
  set_time_limit(120s)
  tab = open_paused()
  tab.click("Resume")
  follow_advice(tab)
  (caption, rows) = (tab.name_of(css("#drawing")), tab.texts(css("tbody tr")))
  for by_key in [true, false] {
    if by_key { tab.press("escape") } else { tab.click("Another outing") }
    expect tab.is_visible("Play Lunch hour") and tab.count(css("#drawing")) == 0
    if by_key { tab.press("escape") } else { tab.click("Back to the results") }
    expect tab.texts(css("tbody tr")) == rows and tab.name_of(css("#drawing")) == caption
  }
}

fn ways_between_sheets(tab: BrowserTab) -> List<Text> {
  if tab.count(css("dialog")) == 0 { return ["Drawing", "Help", "Outings"] }
  tab.texts(css("dialog button:not(.outing, .puzzle)")).filter(label => label != "Same park again")
}

test "no walk through the sheets loses an outing or its drawing, unless it starts another" {
  set_time_limit(120s)
  tab = open_paused()
  if each(false, true) {
    tab.click("Resume")
    follow_advice(tab)
  } else {
    run_for(tab, 2s)
    tab.click("Drawing")
  }

  (caption, targets) = (tab.name_of(css("#drawing")), chases(tab))
  var rng = random.new(1), viewings = 0
  for _ in 0..40 {
    usable = ways_between_sheets(tab)
    if rng.below(2) == 0 {
      tab.click(usable[rng.below(usable.size)])
    } else {
      tab.press(["escape", "d", "?"][rng.below(3)])
    }

    expect chases(tab) == targets
    if tab.count(css("#drawing")) == 0 { continue }
    expect tab.name_of(css("#drawing")) == caption
    viewings += 1
  }

  expect viewings >= 3
}
