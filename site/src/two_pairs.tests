// How "Two pairs" opens. Most page tests of a puzzle play that one.
import test_tabs { BrowserTab }
import ./player { chases, count_of_moves, uses_left }
import ./rules/grounds { point }

// These are the spots where the dogs start.
pub const biscuit = point(-300.0, -150.0)
pub const noodle = point(-300.0, 150.0)
pub const mochi = point(300.0, 150.0)
pub const pepper = point(300.0, -150.0)

// Every dog has its first target, and nothing has been spent or counted.
pub fn expect_as_opened(tab: BrowserTab, is_paused: Bool = true) {
  expect chases(tab) == ["Pepper → Mochi", "Mochi → Pepper", "Noodle → Biscuit", "Biscuit → Noodle"]
  expect uses_left(tab) == ["3 left", "1 left", "1 left"]
  expect count_of_moves(tab) == "0 moves, par 4" and tab.is_visible("Paused") == is_paused
}
