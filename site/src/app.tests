import test_tabs { css, open_blank_tab }
import ./player {
  advice, chases, click_all, expect_tools_fit, open_paused, open_puzzle, pixel_of, point_at,
}
import ./rules/grounds { fence_x, point }
import ./two_pairs { biscuit }

with test_tabs

test "each key does what the help says" {
  tab = open_paused()
  for (key, tool) in [("3", "Whistle"), ("2", "Squeaky toy"), ("1", "Ball")] {
    tab.press(key)
    expect tab.texts(css("[aria-pressed=true] b")) == [tool]
  }

  tab.click("Mochi")
  expect advice(tab).starts_with("Where should Mochi run?")
  tab.press("escape")
  expect advice(tab).starts_with("Nobody") and chases(tab)[3] == "Mochi → Noodle"

  expect tab.is_visible("Paused")
  tab.press("p")
  expect not tab.is_visible("Paused")

  for (key, shown) in [("d", "Save the drawing"), ("?", "Your tools")] {
    tab.press(key)
    expect tab.is_visible(shown)
    tab.press("escape")
    expect not tab.is_visible(shown)
  }
}

test "the badge on the lawn says that it resumes, and the keys still work once it has" {
  tab = open_puzzle(:two_pairs)
  expect tab.texts(css(".paused small")) == ["Paused"] and tab.texts(css(".paused b")) == ["Resume"]

  // The dogs' names keep out of this much of the corner.
  for (width, height) in [(320, 640), (844, 390), (1280, 800)] {
    tab.resize(width, height)
    (park, badge) = (tab.bounding_box(css("#park")), tab.bounding_box("Paused. Resume"))
    expect badge.x >= park.x + park.width - 80.0 and badge.y + badge.height <= park.y + 36.0
  }

  tab.click("Paused. Resume")
  expect not tab.is_visible("Paused") and tab.is_visible("Pause")
  tab.press("p")
  expect tab.is_visible("Paused. Resume")
}

test "a drag that ends on the badge throws the ball, and doesn't resume" {
  tab = open_puzzle(:two_pairs)
  point_at(tab, biscuit)
  tab.pointer_down()
  tab.point_at("Paused. Resume", 20.0, 15.0)
  tab.pointer_up()
  expect chases(tab)[3] == "Biscuit → the ball" and tab.is_visible("Paused")
}

test "on a phone, the park and its tools fit the screen" {
  tab = open_paused()
  tab.resize(360, 700)
  box = tab.bounding_box("Whistle")
  expect box.y + box.height <= 700.0 and tab.bounding_box(css("#park")).height > 500.0
  expect not tab.overflows_horizontally(css("html"))
}

test "on a phone held sideways, the lawn is over 400 pixels wide, beside the advice and the tools" {
  tab = open_paused()
  if each(false, true) { click_all(tab, ["Outings", "Play Two pairs"]) }
  tab.resize(844, 390)
  expect pixel_of(tab, point(fence_x, 0.0)).x - pixel_of(tab, point(-fence_x, 0.0)).x >= 400.0

  boxes =
    [css("#park"), css("#next-pick"), css(".coach"), css(".tools")].map(it => tab.bounding_box(it))
  for place, box in boxes {
    expect box.y >= 0.0 and box.y + box.height <= 390.0 and box.x + box.width <= 844.0
    expect not boxes[..place].any(other => other.overlaps(box))
  }
}

test "at 320 pixels wide, each tool's label is clear of its edges, and Try again is at hand" {
  tab = open_puzzle(:two_pairs)
  click_all(tab, ["Outings", "Play Round the fence"])
  expect_tools_fit(tab, 320, 568)
  expect tab.bounding_boxes(css(".puzzle-bar button"))
    .all(it => it.y < 100.0 and it.x + it.width < 316.0)
}

test "nothing that's clicked or pressed at random breaks the page" {
  set_time_limit(120s)
  open_paused().run_random_steps(40)
}

test "the choice to mute outlasts a reload" {
  tab = open_paused()
  tab.click("Mute")
  tab.reload()
  tab.click("Play Lunch hour")
  tab.click("Unmute")
  expect tab.is_visible("Mute")
}

test "the first screen offers eight puzzles beside the outings, and each can be opened" {
  tab = open_blank_tab()
  tab.visit("/")
  titles = tab.texts(css(".puzzle b"))
  expect titles == [
    "Two pairs", "All aboard", "Hide and seek", "Round the fence", "To heel", "Three rings",
    "Weak links", "Closing time",
  ]
  for title in titles {
    tab.click("Play {title}")
    expect tab.texts(css(".puzzle-bar b")) == [title] and tab.is_visible("Paused")
    tab.click("Outings")
  }
}

test "on a phone, the first screen shows all three outings" {
  tab = open_blank_tab()
  tab.resize(390, 780)
  tab.visit("/")
  box = tab.bounding_box("Play Evening rush")
  expect box.y + box.height <= 780.0
}
