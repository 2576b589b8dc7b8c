// The next pick, as the page shows it.
import test_tabs { css }
import ./player {
  chases, click_all, click_at, drag, next_pick, open_paused, open_two_pairs, point_at, run_for,
  start_of,
}
import ./rules/grounds { point }

with test_tabs

const biscuit = point(-300.0, -150.0)
const noodle = point(-300.0, 150.0)
const pepper = point(300.0, -150.0)

test "pointing at a dog or its row, focusing its row or picking it puts its next pick in words" {
  tab = open_two_pairs()
  point_at(tab, point(0.0, -200.0))
  expect next_pick(tab) == "Point at a dog to see its next pick."
  point_at(tab, biscuit)
  expect next_pick(tab) == "Biscuit's next pick is Pepper. Hidden by a bush: Mochi."
  tab.hover("Noodle")
  expect next_pick(tab) == "Noodle's next pick is Mochi."
  tab.focus("Mochi")
  expect next_pick(tab) == "Mochi's next pick is Noodle."
  point_at(tab, biscuit)
  expect next_pick(tab).starts_with("Biscuit's")
  tab.hover("Help")
  expect next_pick(tab).starts_with("Mochi's")
  tab.focus("Squeaky toy")
  expect next_pick(tab) == "Point at a dog to see its next pick."

  tab.click("Squeaky toy")
  click_at(tab, pepper)
  point_at(tab, noodle)
  expect next_pick(tab) == "Pepper's next pick is Biscuit. Hidden by a bush: Noodle."
}

test "a dog with the ball is shown to go back to its best friend, and does" {
  tab = open_two_pairs()
  drag(tab, biscuit, point(0.0, -200.0))
  point_at(tab, biscuit)
  expect next_pick(tab) == "Biscuit's next pick is Noodle."
  drag(tab, noodle, point(0.0, 200.0))
  expect chases(tab)[2..] == ["Noodle → the ball", "Biscuit → Noodle"]
}

test "an outing shows the next pick too, and a dog that's after its tail has none" {
  tab = open_paused()
  click_all(tab, ["Squeaky toy", "Ziggy", "Waffles", "Ball"])
  drag(tab, start_of(:biscuit), point(215.0, 0.0))
  run_for(tab, 3s)
  tab.hover("Biscuit")
  expect next_pick(tab)
    .starts_with("Biscuit's next pick is its own tail. Hidden by a bush: Waffles, ")
  run_for(tab, 4.2s)
  tab.hover("Biscuit")
  expect next_pick(tab) == "Biscuit is after its own tail, and has no next pick."
}
