import random
import test_tabs { TestColor, css, open_tab, wait }
import ./player { color_in_park }
import ./rules/outings { Outing }
import ./rules/session { Session }

with test_tabs

test "the park is painted with its path in the middle, and again when the window changes" {
  tab = open_tab("/")
  for (width, height) in [(1280, 800), (390, 800)] {
    tab.resize(width, height)
    wait(100ms)
    box = tab.bounding_box(css("#scenery"))
    middle = tab.color_at(css("#scenery"), box.width / 2.0, box.height / 2.0)
    expect middle == TestColor { r: 0xe0, g: 0xe1, b: 0xae, a: 255 }
  }
}

test "an arrow of each dog's color runs from it to its best friend" {
  var rng = random.new(7)
  deal = Outing.evening.deal(edit rng)
  tab = open_tab("/?park=7")
  tab.click("Pause")
  wait(1s)
  for dog, spot in deal.spots {
    friend = deal.spots[deal.favorites[dog][0]]
    expect color_in_park(tab, spot.mix(friend, 0.5)) == dog.color
  }
}

test "the first owner stands at a gate, in a coat of their dog's color" {
  var session = Session(:evening, 7)
  while session.park.pack.wanted.is_empty() { session.advance(0.02) }

  tab = open_tab("/?park=7")
  tab.set_frame_rate(5)
  wait(4s)
  for dog, gate in session.park.pack.wanted { expect color_in_park(tab, gate.spot()) == dog.color }
}
