import test_tabs
import ./player { chases, open_paused }

with test_tabs

test "the keys alone can throw the ball onto open grass, before any owner has come" {
  tab = open_paused()
  tab.press_in("Biscuit", "enter")
  for key in ["left", "left", "up", "t"] { tab.press(key) }
  expect chases(tab)[0] == "Biscuit → the ball"
}
