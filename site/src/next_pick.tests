// The next pick, as the page shows it.
import test_tabs { BrowserTab, css, wait }
import ./player {
  chases, click_all, click_at, color_in_park, drag, has_tag_near, next_pick, open_paused,
  open_puzzle, point_at, run_for, start_of,
}
import ./rules/dogs { Dog }
import ./rules/grounds { Gate, Point, point }
import ./two_pairs { biscuit, mochi, noodle, pepper }

with test_tabs

test "pointing at a dog or its row, focusing its row or picking it puts its next pick in words" {
  tab = open_puzzle(:two_pairs)
  point_at(tab, point(0.0, -200.0))
  expect next_pick(tab) == "Point at a dog to see its next pick."
  point_at(tab, biscuit)
  expect next_pick(tab) == "Biscuit's next pick is Pepper. Hidden by a bush: Mochi."
  tab.hover("Noodle")
  expect next_pick(tab) == "Noodle's next pick is Mochi."
  tab.focus("Mochi")
  expect next_pick(tab) == "Mochi's next pick is Noodle."
  point_at(tab, biscuit)
  expect next_pick(tab).starts_with("Biscuit's")
  tab.hover("Help")
  expect next_pick(tab).starts_with("Mochi's")
  tab.focus("Squeaky toy")
  expect next_pick(tab) == "Point at a dog to see its next pick."

  tab.click("Squeaky toy")
  click_at(tab, pepper)
  point_at(tab, noodle)
  expect next_pick(tab) == "Pepper's next pick is Biscuit. Hidden by a bush: Noodle."
}

test "a dog with the ball is shown to go back to its best friend, and does" {
  tab = open_puzzle(:two_pairs)
  drag(tab, biscuit, point(0.0, -200.0))
  point_at(tab, biscuit)
  expect next_pick(tab) == "Biscuit's next pick is Noodle."
  drag(tab, noodle, point(0.0, 200.0))
  expect chases(tab)[2..] == ["Noodle → the ball", "Biscuit → Noodle"]
  expect color_in_park(tab, biscuit.mix(noodle, 0.7)) == Dog.biscuit.color
}

test "an outing shows the next pick too, and a dog that's after its tail has none" {
  tab = open_paused()
  click_all(tab, ["Squeaky toy", "Ziggy", "Waffles", "Ball"])
  drag(tab, start_of(:biscuit), point(215.0, 0.0))
  run_for(tab, 3s)
  tab.hover("Biscuit")
  expect next_pick(tab)
    .starts_with("Biscuit's next pick is its own tail. Hidden by a bush: Waffles, ")
  run_for(tab, 4.2s)
  tab.hover("Biscuit")
  expect next_pick(tab) == "Biscuit is after its own tail, and has no next pick."
}

fn is_framed(tab: BrowserTab, spot: Point, picker: Dog) -> Bool {
  color_in_park(tab, spot + point(-27.0, 27.0)) == picker.color
}

test "on the lawn the next pick is framed and a hidden favorite is crossed out, with no line to either" {
  set_time_limit(120s)
  tab = open_puzzle(:two_pairs)
  expect not is_framed(tab, pepper, :biscuit)
    and color_in_park(tab, mochi + point(-9.0, 9.0)) != "#2f6b45"
  point_at(tab, biscuit)
  expect is_framed(tab, pepper, :biscuit) and has_tag_near(tab, pepper, "#d5ecff")
  expect color_in_park(tab, mochi + point(-9.0, 9.0)) == "#2f6b45"
    and has_tag_near(tab, mochi, "#2f6b45")
  expect not is_framed(tab, mochi, :biscuit) and not is_framed(tab, noodle, :biscuit)
  for other in [pepper, mochi] {
    expect color_in_park(tab, biscuit.mix(other, 0.3)) == "#000000"
  }
}

test "a next pick that's the dog's owner is framed at their gate" {
  tab = open_puzzle(:two_pairs)
  click_all(tab, ["Outings", "Play Hide and seek", "Show me", "Pause"])
  run_for(tab, 5s)
  tab.hover("Luna")
  expect next_pick(tab) == "Luna's next pick is its owner, Lars. Hidden by a bush: Pip, Rufus."
  expect is_framed(tab, Gate.rose.spot(), :luna)
}

test "on a phone, the next pick stays on the screen when a row far down the page is focused" {
  tab = open_puzzle(:two_pairs)
  tab.resize(320, 568)
  tab.focus("Biscuit")
  expect tab.bounding_box(css("#park")).y < 0.0
  expect 0.0 <= tab.bounding_box(css("#next-pick")).y < tab.bounding_box("Biscuit").y
}

test "a row that scrolls under a resting pointer doesn't take the next pick from the focused one" {
  tab = open_puzzle(:two_pairs)
  click_all(tab, ["Outings", "Play Three rings"])
  tab.resize(320, 640)
  tab.hover("Squeaky toy")
  tab.focus("Ziggy")
  wait(400ms)
  expect next_pick(tab) == "Ziggy's next pick is Pepper. Hidden by a bush: Pip."
}
