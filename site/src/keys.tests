import test_tabs { BrowserTab }
import ./player { advice, chases, color_in_park, open_paused, run_for }
import ./rules/grounds { point }

with test_tabs

test "the keys alone can throw the ball onto open grass, before any owner has come" {
  tab = open_paused()
  tab.press_in("Biscuit", "enter")
  for key in ["left", "left", "up", "t"] { tab.press(key) }
  expect chases(tab)[0] == "Biscuit → the ball"
}

test "the ball lands where the arrow keys put it, in every quarter and whichever way up the park is" {
  set_time_limit(240s)
  (width, height) = each((1280, 800), (700, 1100))
  tab = open_paused()
  tab.resize(width, height)
  for (across, x) in [("left", -1.0), ("right", 1.0)] {
    for (upright, y) in [("up", -1.0), ("down", 1.0)] {
      tab.press_in("Biscuit", "enter")
      hold(tab, across)
      hold(tab, upright)
      tab.press(if y < 0.0 { "down" } else { "up" })
      tab.press("t")
      run_for(tab, 800ms)

      // That's one step back from a corner of the lawn.
      landing = if width > height {
        point(416.0 * x, 226.0 * y)
      } else {
        point(386.0 * y, 256.0 * x)
      }

      expect color_in_park(tab, landing) == "#dcee2a"
    }
  }
}

fn hold(tab: BrowserTab, key: Str) {
  tab.key_down(key)
  for _ in 0..28 { tab.key_repeat(key) }
  tab.key_up(key)
}

test "a throw by the keys needs a dog, the ball and a mark that hasn't been called off" {
  tab = open_paused()
  for keys in [["t"], ["left", "escape", "enter", "t"], ["2", "enter", "left", "t"]] {
    tab.press_in("Biscuit", "enter")
    for key in keys { tab.press(key) }
    expect advice(tab).starts_with("To throw by the keys") and chases(tab)[0] == "Biscuit → Waffles"
  }
}
