// Double clicks and shaky taps, which mustn't spend a use.
import test_tabs { BrowserTab, css, wait }
import ./player {
  advice, chases, click_all, click_at, count_of_moves, open_puzzle, open_two_pairs, pixel_of,
  point_at, uses_left,
}
import ./rules/grounds { Gate, point }

with test_tabs

// These are where they start, in "To heel" and in "Two pairs".
const scout = point(-170.0, -200.0)
const biscuit = point(-300.0, -150.0)

fn picked(tab: BrowserTab) -> List<Text> { tab.texts(css(".dogs [aria-pressed=true] b")) }

fn expect_no_throw(tab: BrowserTab) {
  expect uses_left(tab) == ["3 left", "1 left", "1 left"]
  expect count_of_moves(tab) == "0 moves, par 4"
}

test "a double click on a dog or its row is one whistle, and that can be taken back" {
  tab = open_puzzle(:to_heel)
  tab.click("Whistle")
  if each(true, false) {
    point_at(tab, scout)
    tab.double_click(css("#park"))
  } else {
    tab.double_click("Scout")
  }

  expect chases(tab)[4] == "Scout → you" and uses_left(tab)[2] == "1 left"
  expect count_of_moves(tab) == "1 move, par 3"
  tab.press("u")
  expect count_of_moves(tab) == "0 moves, par 3" and uses_left(tab)[2] == "2 left"
}

test "two clicks on a row, a second apart, are two moves" {
  tab = open_puzzle(:to_heel)
  click_all(tab, ["Whistle", "Scout"])
  wait(1s)
  tab.click("Scout")
  expect count_of_moves(tab) == "2 moves, par 3" and uses_left(tab)[2] == "0 left"
}

test "a second click on the picked dog's head calls the aim off" {
  tab = open_two_pairs()
  head = biscuit + point(21.0, 0.0)
  click_at(tab, head)
  expect picked(tab) == ["Biscuit"]
  wait(1s)
  click_at(tab, head)
  expect picked(tab) == []
  expect_no_throw(tab)
}

test "on a phone, a tap that slides 8 pixels picks the dog" {
  tab = open_two_pairs()
  tab.resize(320, 640)
  wait(200ms)
  pixel = pixel_of(tab, biscuit)
  tab.finger_down(css("#park"), pixel.x, pixel.y)
  tab.finger_move(css("#park"), pixel.x + 8.0, pixel.y)
  tab.finger_up()
  expect picked(tab) == ["Biscuit"]
  expect_no_throw(tab)
}

test "a double click on the Paused badge resumes, and doesn't throw for the dog that's picked" {
  tab = open_two_pairs()
  click_at(tab, biscuit)
  tab.double_click("Paused. Resume")
  expect tab.is_visible("Pause") and not tab.is_visible("Paused")
  expect_no_throw(tab)
  expect picked(tab) == ["Biscuit"]
}

test "a click on a dog and one at a gate straight after it throw the ball" {
  tab = open_two_pairs()
  for spot in [biscuit, Gate.oak.spot()] { click_at(tab, spot) }
  expect chases(tab)[3] == "Biscuit → the ball" and count_of_moves(tab) == "1 move, par 4"
}

test "a double click on a gate's row throws once, and the line doesn't say that it failed" {
  tab = open_two_pairs()
  tab.click("Biscuit")
  tab.double_click("Throw to Cleo at Oak Gate")
  expect count_of_moves(tab) == "1 move, par 4"
  expect advice(tab).starts_with("Pepper and Mochi are wanted")
}

test "holding Enter on a dog's row is one whistle, and pressing it again is another" {
  tab = open_puzzle(:to_heel)
  tab.click("Whistle")
  tab.focus("Scout")
  tab.key_down("enter")
  tab.key_repeat("enter")
  tab.key_up("enter")
  expect count_of_moves(tab) == "1 move, par 3"
  tab.press("enter")
  expect count_of_moves(tab) == "2 moves, par 3"
}
