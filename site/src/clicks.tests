// Double clicks and shaky taps, which mustn't spend a use.
import math { tau }
import random { Rng }
import test_tabs { BrowserTab, css, wait }
import ./player {
  advice, chases, click_all, click_at, count_of_moves, drag, open_paused, open_puzzle, pixel_of,
  point_at, uses_left,
}
import ./rules/grounds { Gate, Point, direction, point }
import ./rules/puzzles { Puzzle }
import ./two_pairs { biscuit, expect_as_opened }

with test_tabs

// This is where Scout starts in "To heel".
const scout = point(-170.0, -200.0)

fn picked(tab: BrowserTab) -> List<Text> { tab.texts(css(".dogs [aria-pressed=true] b")) }

test "a double click on a dog or its row is one whistle, and that can be taken back" {
  tab = open_puzzle(:to_heel)
  tab.click("Whistle")
  point_at(tab, scout)
  match each(0..3) {
    0 => tab.double_click(css("#park"))
    1 => tab.double_click("Scout")
    else => for _ in 0..2 { tab.tap("Scout") }
  }

  expect chases(tab)[4] == "Scout → you" and uses_left(tab)[2] == "1 left"
  expect count_of_moves(tab) == "1 move, par 3"
  tab.press("u")
  expect count_of_moves(tab) == "0 moves, par 3" and uses_left(tab)[2] == "2 left"
}

test "two clicks on a row, a second apart, are two moves" {
  tab = open_puzzle(:to_heel)
  click_all(tab, ["Whistle", "Scout"])
  wait(1s)
  tab.click("Scout")
  expect count_of_moves(tab) == "2 moves, par 3" and uses_left(tab)[2] == "0 left"
}

test "a second click on the picked dog's head calls the aim off" {
  tab = open_puzzle(:two_pairs)
  head = biscuit + point(21.0, 0.0)
  click_at(tab, head)
  expect picked(tab) == ["Biscuit"]
  wait(1s)
  click_at(tab, head)
  expect picked(tab) == []
  expect_as_opened(tab)
}

test "on a phone, a tap that slides 8 pixels picks the dog" {
  tab = open_puzzle(:two_pairs)
  tab.resize(320, 640)
  wait(200ms)
  pixel = pixel_of(tab, biscuit)
  tab.finger_down(css("#park"), pixel.x, pixel.y)
  tab.finger_move(css("#park"), pixel.x + 8.0, pixel.y)
  tab.finger_up()
  expect picked(tab) == ["Biscuit"]
  expect_as_opened(tab)
}

test "a double click on the Paused badge resumes, and doesn't throw for the dog that's picked" {
  tab = open_puzzle(:two_pairs)
  click_at(tab, biscuit)
  tab.double_click("Paused. Resume")
  expect_as_opened(tab, is_paused: false)
  expect tab.is_visible("Pause") and picked(tab) == ["Biscuit"]
}

test "a click on a dog and one at a gate straight after it throw the ball" {
  tab = open_puzzle(:two_pairs)
  for spot in [biscuit, Gate.oak.spot()] { click_at(tab, spot) }
  expect chases(tab)[3] == "Biscuit → the ball" and count_of_moves(tab) == "1 move, par 4"
}

test "a double click on a gate's row throws once, and the line doesn't say that it failed" {
  tab = open_puzzle(:two_pairs)
  tab.click("Biscuit")
  tab.double_click("Throw to Cleo at Oak Gate")
  expect count_of_moves(tab) == "1 move, par 4"
  expect advice(tab).starts_with("Pepper and Mochi are wanted")
}

test "a double click on a row tosses the toy once, and its second click picks that dog" {
  tab = open_paused()
  click_all(tab, ["Squeaky toy", "Biscuit"])
  wait(1s)
  tab.double_click("Mochi")
  expect chases(tab)[0] == "Biscuit → Mochi"
  expect advice(tab) == "Which dog should Mochi chase? 5 dogs will follow."
  tab.press("u")
  expect chases(tab)[0] == "Biscuit → Waffles"
}

test "a double click on a row picks its dog for the ball, and then calls the aim off" {
  tab = open_puzzle(:two_pairs)
  tab.double_click("Biscuit")
  expect picked(tab) == []
  expect_as_opened(tab)
}

test "a double click that spends the last whistle isn't told that there's none left" {
  tab = open_puzzle(:two_pairs)
  tab.click("Whistle")
  tab.double_click("Biscuit")
  expect uses_left(tab)[2] == "0 left" and advice(tab).starts_with("Pepper and Mochi are wanted")
}

fn beside_biscuit(units: F64) -> Point { biscuit + point(units, 0.0) }

fn expect_thrown_or_called_off(tab: BrowserTab, is_thrown: Bool) {
  expect picked(tab) == []
  if not is_thrown { return expect_as_opened(tab) }
  expect chases(tab)[3] == "Biscuit → the ball" and count_of_moves(tab) == "1 move, par 4"
}

test "a click near enough to pick the picked dog calls the aim off, and one further off throws" {
  (units, is_thrown) = each((50.0, false), (70.0, true))
  tab = open_puzzle(:two_pairs)
  tab.resize(1280, 800)
  click_at(tab, biscuit)
  wait(1s)
  click_at(tab, beside_biscuit(units))
  expect_thrown_or_called_off(tab, is_thrown)
}

test "a drag throws the ball nearer than a click can, unless it ends at the dog's feet" {
  (from, to, is_thrown) = each((0.0, 50.0, true), (40.0, 0.0, false))
  tab = open_puzzle(:two_pairs)
  tab.resize(1280, 800)
  drag(tab, beside_biscuit(from), beside_biscuit(to))
  expect_thrown_or_called_off(tab, is_thrown)
}

test "holding Enter on a dog's row is one whistle, and pressing it again is another" {
  tab = open_puzzle(:to_heel)
  tab.click("Whistle")
  tab.focus("Scout")
  tab.key_down("enter")
  tab.key_repeat("enter")
  tab.key_up("enter")
  expect count_of_moves(tab) == "1 move, par 3"
  tab.press("enter")
  expect count_of_moves(tab) == "2 moves, par 3"
}

// The tests below draw their gestures, on a screen of each shape.
const screens: List<(Int, Int)> = [(1280, 800), (320, 568), (844, 390)]

fn open_on_each_screen(puzzle: Puzzle) -> BrowserTab {
  tab = open_puzzle(puzzle)
  (width, height) = screens[each(0..screens.size)]
  tab.resize(width, height)
  wait(200ms)
  tab
}

fn way_of_length(edit rng: Rng, length: F64) -> Point { direction(tau * rng.float()) * length }

// These pixels are from the window's corner, since a second click may land on something else.
fn slide(tab: BrowserTab, from: Point, by: Point) {
  front = css(if tab.count(css("dialog")) > 0 { "dialog" } else { ".game" })
  box = tab.bounding_box(front)
  tab.point_at(front, from.x - box.x, from.y - box.y)
  tab.pointer_down()
  tab.point_at(front, from.x + by.x - box.x, from.y + by.y - box.y)
  tab.pointer_up()
}

fn middle_of(tab: BrowserTab, target: Str) -> Point {
  tab.hover(target)
  box = tab.bounding_box(target)
  point(box.x + box.width / 2.0, box.y + box.height / 2.0)
}

fn window_pixel_of(tab: BrowserTab, spot: Point) -> Point {
  middle_of(tab, css("#park")) + pixel_of(tab, spot) - pixel_of(tab, point(0.0, 0.0))
}

type Place = dog | grass | badge | dog_row | gate_row | sheet

test "wherever a double click lands, and however it shakes, its second click makes no move" {
  set_time_limit(240s)
  tab = open_on_each_screen(:closing_time)
  var rng = random.new(1), first_moves = 0
  for place in Place.all {
    for keys in [["1", "enter"], ["2", "enter"], ["3"]] {
      tab.click("Try again")
      for key in keys { tab.press_in("Luna", key) }
      if place == :sheet { tab.press("d") }
      wait(1s)
      part = Puzzle.closing_time.layout().cast[1 + rng.below(5)]
      first = match place {
        :dog => window_pixel_of(tab, part.spot)
        :grass => window_pixel_of(tab, way_of_length(edit rng, 250.0 * rng.float()))
        :badge => middle_of(tab, "Paused. Resume")
        :dog_row => middle_of(tab, part.dog.title)
        :gate_row => middle_of(tab, "Throw to Kofi at Ivy Gate")
        :sheet => middle_of(tab, "Back to the park")
      }

      slide(tab, first, way_of_length(edit rng, 11.0 * rng.float()))
      count = count_of_moves(tab)
      if count != "0 moves, par 5" { first_moves += 1 }
      wait(Duration.from_ms(rng.below(450)))
      second = first + way_of_length(edit rng, 11.0 * rng.float())
      slide(tab, second, way_of_length(edit rng, 11.0 * rng.float()))
      expect count_of_moves(tab) == count
    }
  }

  expect first_moves >= 7
}

test "a second click makes a move only if it's over half a second or over 12 pixels from the first" {
  set_time_limit(120s)
  tab = open_on_each_screen(:to_heel)
  for (gap, apart, moves) in [(480ms, 11.0, 1), (520ms, 0.0, 2), (0ms, 13.0, 2)] {
    for is_on_lawn in [true, false] {
      click_all(tab, ["Try again", "Whistle"])
      wait(1s)
      first = if is_on_lawn { window_pixel_of(tab, scout) } else { middle_of(tab, "Scout") }
      slide(tab, first - point(apart / 2.0, 0.0), point(0.0, 0.0))
      wait(gap)
      slide(tab, first + point(apart / 2.0, 0.0), point(0.0, 0.0))
      expect count_of_moves(tab) == "{moves.with_noun("move", "moves")}, par 3"
    }
  }
}

test "a shaky click anywhere that picks a dog picks it, and another there calls the aim off" {
  set_time_limit(120s)
  tab = open_on_each_screen(:two_pairs)
  var rng = random.new(2)
  for tool in ["Ball", "Squeaky toy"] {
    tab.click(tool)
    for turn in 0..12 {
      wait(1s)
      pixel = window_pixel_of(tab, biscuit + way_of_length(edit rng, 55.0 * rng.float().sqrt()))
      slide(tab, pixel, way_of_length(edit rng, 11.0))
      expect picked(tab).join("") == (if turn % 2 == 0 { "Biscuit" } else { "" })
      expect tab.count(css(".refused")) == 0
      expect_as_opened(tab)
    }
  }
}

test "a press that slides 13 pixels is a drag, even just after a click on the same dog" {
  set_time_limit(120s)
  tab = open_on_each_screen(:two_pairs)
  pixel = window_pixel_of(tab, biscuit + point(10.0, 10.0))
  if each(false, true) { slide(tab, pixel, point(0.0, 0.0)) }
  slide(tab, pixel, point(13.0, 0.0))
  expect count_of_moves(tab) == "1 move, par 4"
}
