import test_tabs { BrowserTab, TestColor, css, wait }
import ./player {
  advice, chases, click_all, click_at, color_in_park, drag, has_arrow, open_paused, open_puzzle,
  pixel_of, run_for, start_of,
}
import ./rules/grounds { Gate, Point, point }
import ./rules/park { Park }
import ./rules/session { Session }

with test_tabs

const aiming_biscuit = "Where should Biscuit run? 5 dogs will follow."

test "dragging the toy from one dog to another moves the first one's arrow, and no other" {
  tab = open_paused()
  tab.click("Squeaky toy")
  drag(tab, start_of(:biscuit), start_of(:pepper))
  expect has_arrow(tab, :biscuit, start_of(:pepper))
  expect not has_arrow(tab, :biscuit, start_of(:waffles))
  expect has_arrow(tab, :pepper, start_of(:mochi)) and has_arrow(tab, :ziggy, start_of(:biscuit))
  click_at(tab, start_of(:waffles))
  expect advice(tab) == "Which dog should Waffles chase? No dog will follow."
}

test "a toy that's dropped on the grass changes nothing, and the page says why for a while" {
  tab = open_paused()
  tab.click("Squeaky toy")
  drag(tab, start_of(:biscuit), point(0.0, 80.0))
  expect advice(tab) == "The toy has to go to another dog: the one that Biscuit should chase."
  expect has_arrow(tab, :biscuit, start_of(:waffles))
  wait(5s)
  expect advice(tab).starts_with("Nobody is waiting")
}

test "one click of the whistle turns a dog's arrow to the keeper, and lets the last dog go" {
  tab = open_paused()
  tab.click("Whistle")
  click_at(tab, start_of(:noodle))
  expect has_arrow(tab, :noodle, point(0.0, 0.0))
  click_at(tab, start_of(:biscuit))
  expect has_arrow(tab, :biscuit, point(0.0, 0.0)) and has_arrow(tab, :noodle, start_of(:ziggy))
}

test "two clicks throw the ball as a drag does" {
  tab = open_paused()
  click_at(tab, start_of(:biscuit))
  expect advice(tab) == aiming_biscuit
  click_at(tab, Gate.ivy.spot())

  // The game is paused, so the ball is still in the keeper's hand.
  expect has_arrow(tab, :biscuit, point(0.0, 0.0)) and advice(tab) != aiming_biscuit
}

test "a second click on the dog, a right click or a change of tool calls a throw off" {
  tab = open_paused()
  for way in 0..3 {
    click_at(tab, start_of(:biscuit))
    expect advice(tab) == aiming_biscuit
    match way {
      0 => click_at(tab, start_of(:biscuit))
      1 => tab.right_click(css("#park"))
      else => tab.click("Whistle")
    }

    expect advice(tab).starts_with("Nobody") and has_arrow(tab, :biscuit, start_of(:waffles))
  }
}

test "time slows while a throw is being aimed" {
  set_time_limit(120s)
  tab = open_paused()
  click_at(tab, start_of(:biscuit))
  run_for(tab, 10s)
  expect advice(tab) == aiming_biscuit
  run_for(tab, 10s)
  expect advice(tab) == "Where should Biscuit run? 5 dogs will follow, including Pepper."
}

test "on a phone, a second finger or an interruption doesn't finish a drag" {
  tab = open_paused()
  tab.resize(390, 800, pixel_ratio: 2.0)
  tab.click("Squeaky toy")
  [biscuit, pepper, mochi] = [Dog.biscuit, Dog.pepper, Dog.mochi].map(
    dog => pixel_of(tab, start_of(dog))
  ) else panic("three dogs")
  tab.finger_down(css("#park"), biscuit.x, biscuit.y)
  tab.finger_move(css("#park"), pepper.x, pepper.y)
  tab.cancel_touch()
  expect has_arrow(tab, :biscuit, start_of(:waffles))

  tab.finger_down(css("#park"), biscuit.x, biscuit.y)
  tab.finger_down(css("#park"), mochi.x, mochi.y, finger: 2)
  tab.finger_up(finger: 2)
  tab.finger_move(css("#park"), pepper.x, pepper.y)
  tab.finger_up()
  expect has_arrow(tab, :biscuit, start_of(:pepper))
}

test "a click picks the dog under it in a park that's a fraction of a pixel taller than it's wide" {
  tab = open_paused()
  tab.resize(1280, 1142)
  wait(200ms)
  box = tab.bounding_box(css("#park"))
  expect 0.0 < box.height - box.width < 1.0
  tab.point_at(css("#park"), 824.0, 476.0)
  tab.pointer_down()
  tab.pointer_up()
  expect advice(tab) == aiming_biscuit
}

// Biscuit starts at one end of the lawn. This looks for her to the right of the middle and below
// it, and doesn't ask a Camera which way up the park is.
fn pixels_showing_biscuit(tab: BrowserTab) -> List<Point> {
  box = tab.bounding_box(css("#park"))
  reach = max(box.width, box.height) * 380.0 / 1040.0
  [point(reach, 0.0), point(0.0, reach)]
    .map(way => point(box.width, box.height) / 2.0 + way)
    .filter(pixel => tab.color_at(css("#park"), pixel.x, pixel.y).a == 255)
}

test "a click picks the dog that's painted there, at each size as the park goes from wide to tall" {
  set_time_limit(120s)
  tab = open_paused()
  for (width, square_height, pixel_ratio) in [
    (1280, 1142, 1.0), (1000, 872, 1.5), (500, 696, 3.0),
  ] {
    for height in square_height - 2..=square_height + 2 {
      tab.resize(width, height, pixel_ratio: pixel_ratio)
      wait(200ms)
      [pixel] = pixels_showing_biscuit(tab) else panic("Biscuit is painted once")
      tab.point_at(css("#park"), pixel.x, pixel.y)
      tab.pointer_down()
      tab.pointer_up()
      expect advice(tab) == aiming_biscuit
      tab.press("escape")
    }
  }
}

// The light is a white disc under a dog, of which its name, its trail or an arrow may hide some.
fn lit_dogs(tab: BrowserTab, park: Park) -> List<Dog> {
  wait(200ms)
  probes = [point(-12.0, 22.0), point(12.0, 22.0), point(-12.0, -22.0), point(12.0, -22.0)]
  park.pack.targets.keys().filter(dog => probes.any(probe => {
    pixel = pixel_of(tab, park.body(dog).spot + probe)
    tab.color_at(css("#park"), pixel.x, pixel.y) == TestColor { r: 255, g: 255, b: 255, a: 140 }
  }))
}

test "while the ball is aimed, the dog that would lose it is counted and lit, with its train" {
  set_time_limit(120s)
  var twin = Session(:morning, 7)
  twin.play(2.2)
  tab = open_paused()
  run_for(tab, 2.2s)
  click_all(tab, ["Mochi", "Throw to Cleo at Bell Gate", "Noodle"])
  expect advice(tab) == "Where should Noodle run? 5 dogs will follow, including Pepper."
  expect lit_dogs(tab, twin.park).filter(dog => dog != :noodle)
    == [:biscuit, :waffles, :pepper, :mochi, :ziggy]

  // Nothing has been thrown yet, and the ball is still in the keeper's hand.
  toward_ball = twin.park.body(:mochi).spot.mix(twin.park.keeper_spot(), 0.5)
  expect chases(tab)[3] == "Mochi → the ball" and color_in_park(tab, toward_ball) == Dog.mochi.color

  tab.press("escape")
  click_all(tab, ["Squeaky toy", "Noodle"])
  expect advice(tab) == "Which dog should Noodle chase? No dog will follow."
  expect lit_dogs(tab, twin.park).filter(dog => dog != :noodle) == []
}

test "in a puzzle too, the dog that would lose the ball is said to follow, and does" {
  tab = open_puzzle(:two_pairs)
  click_all(tab, ["Biscuit", "Throw to Cleo at Oak Gate", "Noodle"])
  expect advice(tab) == "Where should Noodle run? 1 dog will follow."
  click_at(tab, Gate.pond.spot())
  expect chases(tab)[2..] == ["Noodle → the ball", "Biscuit → Noodle"]
}

test "the line names every wanted dog that would follow" {
  tab = open_puzzle(:two_pairs)
  click_all(tab, ["Squeaky toy", "Pepper", "Noodle", "Ball", "Biscuit"])
  expect advice(tab) == "Where should Biscuit run? 3 dogs will follow, including Pepper and Mochi."
}

test "if the picked dog's owner comes while the ball is aimed, no dog is said to follow" {
  set_time_limit(120s)
  tab = open_paused()
  run_for(tab, 1.8s)
  tab.click("Pepper")
  expect advice(tab) == "Where should Pepper run? 5 dogs will follow."
  run_for(tab, 3s)
  expect advice(tab).starts_with("Pepper has seen Cleo, and won't fall for that.")

  var twin = Session(:morning, 7)
  twin.play(2.16)
  expect lit_dogs(tab, twin.park).filter(dog => dog != :pepper) == []
}
