import test_tabs { TestColor, css, open_tab, wait }
import ./player {
  advice, chases, click_at, color_in_park, drag, has_arrow, has_tag_near, open_paused,
  play_a_second, point_at, ring, run_for, start_of,
}
import ./rules/dogs { Dog }
import ./rules/grounds { Gate, direction, on_lawn, point }
import ./rules/session { Session }
import ./rules/tools { use_lure }

with test_tabs

test "the park is painted with its path in the middle, and again when the window changes" {
  tab = open_paused()
  for (width, height) in [(1280, 800), (390, 800)] {
    tab.resize(width, height)
    wait(400ms)
    box = tab.bounding_box(css("#scenery"))
    middle = tab.color_at(css("#scenery"), box.width / 2.0, box.height / 2.0)
    expect middle == TestColor { r: 0xe0, g: 0xe1, b: 0xae, a: 255 }
  }
}

test "an arrow of each dog's color runs to its best friend, with its head at that end" {
  tab = open_paused()
  for place, dog in ring {
    (from, to) = (start_of(dog), start_of(ring[(place + 1) % 6]))
    way = (to - from).normalize_or_zero()
    beside = way.perpendicular() * 3.2
    expect has_arrow(tab, dog, to)
    expect color_in_park(tab, to - way * 29.0 + beside) == dog.color
    expect color_in_park(tab, from + way * 29.0 + beside) != dog.color
  }
}

test "the first owner stands at a gate, in a coat of their dog's color" {
  tab = open_paused()
  coat = Gate.bell.spot() + point(0.0, 24.0)
  expect color_in_park(tab, coat) != Dog.pepper.color
  run_for(tab, 4s)
  expect color_in_park(tab, coat) == Dog.pepper.color
}

test "a ball that's aimed or thrown to Bell Gate shows, and so does the owner's face" {
  tab = open_paused()
  run_for(tab, 3s)
  (ball, chin) = (on_lawn(Gate.bell.spot()), Gate.bell.spot() + point(0.0, 7.0))
  tab.click("Waffles")
  point_at(tab, Gate.bell.spot())
  expect color_in_park(tab, ball) == "#dcee2a" and color_in_park(tab, chin) == "#dba678"
  tab.click("Throw to Cleo at Bell Gate")
  run_for(tab, 1s)
  expect color_in_park(tab, ball) == "#dcee2a" and color_in_park(tab, chin) == "#dba678"
}

test "a ball that lands where the keeper is passing goes behind their face" {
  tab = open_paused()
  chin = point(79.7, 52.6)
  drag(tab, start_of(:biscuit), chin + point(6.0, 0.0))
  run_for(tab, 1s)
  expect color_in_park(tab, chin) == "#b57a4e"
  expect color_in_park(tab, chin + point(13.0, 0.0)) == "#dcee2a"
}

test "a newcomer is shown the first throw, until they have made one" {
  var session = Session(:morning, 7)
  for _ in 0..150 { session.advance(0.02) }

  // The example's yellow label is beside Waffles, whom the advice says to drag.
  waffles = session.park.body(:waffles).spot
  tab = open_paused()
  run_for(tab, 3s)
  expect has_tag_near(tab, waffles, "#ffd95e")
  tab.click("Mochi")
  click_at(tab, Gate.mill.spot())
  expect not has_tag_near(tab, waffles, "#ffd95e")

  // The advice names Mochi now, so hers is the name that stands out.
  expect advice(tab).contains("drag from Mochi")
  tab.focus("Help")
  expect has_tag_near(tab, session.park.body(:mochi).spot, "#ffffff")
}

test "in the crowd of an evening rush, both dogs that the advice names have their tags" {
  set_time_limit(120s)
  var twin = Session(:evening, 42)
  for _ in 0..900 { twin.advance(0.02) }

  tab = open_tab("/?park=42")
  tab.set_frame_rate(5)
  tab.click("Play Evening rush")
  tab.click("Pause")
  run_for(tab, 18s)
  expect advice(tab).starts_with("Cleo wants Pepper, whose arrows lead to Ziggy.")
  expect has_tag_near(tab, twin.park.body(:pepper).spot, "#33291f")
  expect has_tag_near(tab, twin.park.body(:ziggy).spot, "#ffd95e")
}

test "an arrow follows the ball to where it lands, and goes back to a friend when the ball has gone" {
  tab = open_paused()
  drag(tab, start_of(:biscuit), point(-300.0, 0.0))
  run_for(tab, 1s)
  expect color_in_park(tab, point(-120.0, 0.0)) == Dog.biscuit.color
  expect color_in_park(tab, point(-300.0, 0.0)) == "#dcee2a"

  tab.click("Noodle")
  click_at(tab, Gate.mill.spot())
  expect color_in_park(tab, point(-120.0, 0.0)) != Dog.biscuit.color

  var session = Session(:morning, 7)
  use_lure(edit session.park, :biscuit, :ball(point(-300.0, 0.0)))
  for _ in 0..50 { session.advance(0.02) }
  between = session.park.body(:biscuit).spot.mix(session.park.body(:waffles).spot, 0.3)
  expect color_in_park(tab, between) == Dog.biscuit.color
}

test "a dog that can see no other has an arrow round its tail, until it's given a target" {
  tab = open_paused()
  if each(false, true) { tab.resize(700, 1100, pixel_ratio: 2.0) }

  // Nobody follows Biscuit, so she's alone behind a bush when the ball is used up. A shaft goes
  // under the keeper, so this also waits until the keeper has walked past.
  for label in ["Squeaky toy", "Ziggy", "Waffles", "Ball"] { tab.click(label) }
  drag(tab, start_of(:biscuit), point(215.0, 0.0))
  run_for(tab, 7.2s)
  expect chases(tab)[0] == "Biscuit → own tail"

  // The first three are on the ring, and the last is on a barb of its head.
  marks = [(0.5, 29.0), (2.5, 29.0), (3.5, 29.0), (5.13, 32.5)].map(
    ((angle, radius)) => point(219.0, 0.0) + direction(angle) * radius
  )
  for mark in marks { expect color_in_park(tab, mark) == Dog.biscuit.color }

  // The last click takes the pointer and the focus off her row, which would ring her.
  for label in ["Whistle", "Biscuit", "Ball"] { tab.click(label) }
  for mark in marks { expect color_in_park(tab, mark) != Dog.biscuit.color }
}

test "the last dog's arrow runs to its owner, with its head at that gate and no other" {
  set_time_limit(120s)
  tab = open_paused()
  var twin = Session(:morning, 7)
  for _ in 0..42 {
    play_a_second(tab, edit twin, _ => {})
  }

  expect chases(tab)[1] == "Noodle → Ben" and tab.is_visible("Throw to Ben at Pond Gate")
  noodle = twin.park.body(:noodle).spot
  for gate in Gate.all {
    way = (gate.spot() - noodle).normalize_or_zero()
    for mark in [
      noodle.mix(gate.spot(), 0.6),
      gate.spot() - way * 29.0 + way.perpendicular() * 3.2,
    ] {
      expect (color_in_park(tab, mark) == Dog.noodle.color) == (gate == :pond)
    }
  }
}

test "the arrow of a dog at heel follows the keeper along the path" {
  tab = open_paused()
  for label in ["Whistle", "Mochi"] { tab.click(label) }
  run_for(tab, 1s)

  var twin = Session(:morning, 7)
  use_lure(edit twin.park, :mochi, :whistle)
  for _ in 0..50 { twin.advance(0.02) }

  keeper = point(79.7, 69.6)
  way = (keeper - twin.park.body(:mochi).spot).normalize_or_zero()
  expect color_in_park(tab, keeper) == "#2f6b45"
  expect color_in_park(tab, keeper - way * 29.0 + way.perpendicular() * 3.2) == Dog.mochi.color
}
