import test_tabs { TestColor, css, wait }
import ./player { click_at, color_in_park, drag, has_arrow, open_paused, ring, run_for, start_of }
import ./rules/dogs { Dog }
import ./rules/grounds { Gate, point }
import ./rules/session { Session }
import ./rules/tools { use_lure }

with test_tabs

test "the park is painted with its path in the middle, and again when the window changes" {
  tab = open_paused()
  for (width, height) in [(1280, 800), (390, 800)] {
    tab.resize(width, height)
    wait(400ms)
    box = tab.bounding_box(css("#scenery"))
    middle = tab.color_at(css("#scenery"), box.width / 2.0, box.height / 2.0)
    expect middle == TestColor { r: 0xe0, g: 0xe1, b: 0xae, a: 255 }
  }
}

test "an arrow of each dog's color runs to its best friend, with its head at that end" {
  tab = open_paused()
  for place, dog in ring {
    (from, to) = (start_of(dog), start_of(ring[(place + 1) % 6]))
    way = (to - from).normalize_or_zero()
    beside = way.perpendicular() * 3.2
    expect has_arrow(tab, dog, to)
    expect color_in_park(tab, to - way * 29.0 + beside) == dog.color
    expect color_in_park(tab, from + way * 29.0 + beside) != dog.color
  }
}

test "the first owner stands at a gate, in a coat of their dog's color" {
  tab = open_paused()
  expect color_in_park(tab, Gate.bell.spot()) != Dog.pepper.color
  run_for(tab, 4s)
  expect color_in_park(tab, Gate.bell.spot()) == Dog.pepper.color
}

test "a newcomer is shown the first throw, until they have made one" {
  var session = Session(:morning, 7)
  for _ in 0..150 { session.advance(0.02) }

  // The example's yellow label is halfway from Waffles to the gate.
  label = session.park.body(:waffles).spot.mix(point(-230.0, 256.0), 0.5) - point(0.0, 9.0)
  tab = open_paused()
  run_for(tab, 3s)
  expect color_in_park(tab, label) == "#ffd95e"
  tab.click("Mochi")
  click_at(tab, Gate.mill.spot())
  expect color_in_park(tab, label) != "#ffd95e"
}

test "an arrow follows the ball to where it lands, and goes back to a friend when the ball has gone" {
  tab = open_paused()
  drag(tab, start_of(:biscuit), point(-300.0, 0.0))
  run_for(tab, 1s)
  expect color_in_park(tab, point(-120.0, 0.0)) == Dog.biscuit.color
  expect color_in_park(tab, point(-300.0, 0.0)) == "#dcee2a"

  tab.click("Noodle")
  click_at(tab, Gate.mill.spot())
  expect color_in_park(tab, point(-120.0, 0.0)) != Dog.biscuit.color

  var session = Session(:morning, 7)
  use_lure(edit session.park, :biscuit, :ball(point(-300.0, 0.0)))
  for _ in 0..50 { session.advance(0.02) }
  between = session.park.body(:biscuit).spot.mix(session.park.body(:waffles).spot, 0.3)
  expect color_in_park(tab, between) == Dog.biscuit.color
}
