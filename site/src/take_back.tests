// Taking back a move, as it's done in the page.
import test_tabs { BrowserTab, becomes_true, css, wait }
import ./player {
  advice, chases, click_all, click_at, color_in_park, count_of_moves, drag, expect_tools_fit,
  open_paused, open_puzzle, run_for, uses_left,
}
import ./rules/dogs { Dog }
import ./rules/grounds { Gate, on_lawn, point }
import ./rules/session { Session }
import ./two_pairs { biscuit, expect_as_opened, noodle }

with test_tabs

test "a ball that was thrown by a slip is taken back, and then there's nothing more to take back" {
  tab = open_puzzle(:two_pairs)
  for spot in [biscuit, noodle] { click_at(tab, spot) }
  expect chases(tab)[3] == "Biscuit → the ball" and uses_left(tab) == ["2 left", "1 left", "1 left"]
  tab.click("Take back")
  expect_as_opened(tab)
  expect advice(tab).starts_with("Pepper and Mochi are wanted")
  tab.click("Take back")
  expect_as_opened(tab)
  expect advice(tab) == "There's nothing to take back, since you can go back one move only."
}

test "the dog that lost the ball has it again, bound for where it was thrown" {
  tab = open_puzzle(:two_pairs)
  drag(tab, biscuit, Gate.oak.spot())
  drag(tab, noodle, Gate.pond.spot())

  // The ball is still in the keeper's hand, in the middle of the park.
  toward_ball = biscuit.mix(point(0.0, 0.0), 0.5)
  expect chases(tab)[2..] == ["Noodle → the ball", "Biscuit → Noodle"]
  expect color_in_park(tab, toward_ball) != Dog.biscuit.color
  for _ in 0..2 {
    tab.press("u")
    expect chases(tab)[2..] == ["Noodle → Biscuit", "Biscuit → the ball"]
    expect color_in_park(tab, toward_ball) == Dog.biscuit.color
    expect uses_left(tab) == ["2 left", "1 left", "1 left"]
    expect count_of_moves(tab) == "1 move, par 4"
  }

  run_for(tab, 800ms)
  expect color_in_park(tab, on_lawn(Gate.oak.spot())) == "#dcee2a"
}

test "a refused move isn't the last move, and taking back calls off an aim" {
  tab = open_puzzle(:two_pairs)
  click_all(tab, ["Whistle", "Noodle", "Ball", "Pepper"])
  expect advice(tab).starts_with("Pepper has seen Cleo")
  tab.click("Biscuit")
  expect tab.count(css(".dogs [aria-pressed=true]")) == 1
  tab.press("u")
  expect tab.count(css(".dogs [aria-pressed=true]")) == 0
  expect_as_opened(tab)
  click_all(tab, ["Whistle", "Biscuit"])
  expect chases(tab)[3] == "Biscuit → you"
}

test "with nothing to take back, the line says so and an aim goes on" {
  tab = open_puzzle(:two_pairs)
  tab.click("Biscuit")
  tab.press("u")
  expect advice(tab) == "There's nothing to take back, since you haven't made a move."
  wait(6s)
  expect advice(tab).starts_with("Where should Biscuit run?")
}

test "a move that's taken back doesn't count against par" {
  set_time_limit(120s)
  tab = open_puzzle(:two_pairs)
  click_all(tab, ["Whistle", "Biscuit", "Take back", "Squeaky toy", "Pepper", "Noodle"])
  click_all(tab, ["Ball", "Biscuit", "Throw to Cleo at Oak Gate", "Paused. Resume"])
  expect becomes_true(6s, () => tab.is_visible("Pepper is home"))
  click_all(tab, ["Biscuit", "Throw to Dev at Ivy Gate"])
  expect becomes_true(10s, () => tab.is_visible("Mochi is home"))
  click_all(tab, ["Biscuit", "Throw to Ben at Pond Gate"])
  expect becomes_true(25s, () => tab.is_visible("4 of 4 home"))

  // The results take a moment to open, and the count can't be lowered in it.
  tab.press("u")
  expect advice(tab) == "The game is over, so there's nothing to take back."
  expect becomes_true(3s, () => tab.is_visible("Another puzzle"))
  expect tab.texts(css("dialog h2")) == ["Two pairs is solved ★★★"]
  expect tab.texts(css(".verdict")) == ["4 of 4 home in 4 moves. Par is 4."]
}

const is_final = "That move is final, because the park has run since you made it."

fn take_back_once_home(tab: BrowserTab, dog: Dog) {
  tab.click("Resume")
  expect becomes_true(15s, () => tab.is_visible("{dog.title} is home"))
  tab.click("Pause")
  tab.press("u")
  expect advice(tab) == is_final
}

test "pressing U as each dog goes home gets no ball back, and no move off the count" {
  set_time_limit(120s)
  tab = open_puzzle(:two_pairs)
  click_all(tab, ["Squeaky toy", "Pepper", "Noodle"])
  click_all(tab, ["Ball", "Biscuit", "Throw to Cleo at Oak Gate"])
  take_back_once_home(tab, :pepper)
  expect chases(tab)[3] == "Biscuit → the ball" and uses_left(tab) == ["2 left", "0 left", "1 left"]
  expect count_of_moves(tab) == "2 moves, par 4"

  // The park hasn't run on this one.
  click_all(tab, ["Whistle", "Biscuit"])
  expect chases(tab)[3] == "Biscuit → you"
  tab.press("u")
  expect chases(tab)[3] == "Biscuit → the ball" and uses_left(tab) == ["2 left", "0 left", "1 left"]

  click_all(tab, ["Ball", "Biscuit", "Throw to Dev at Ivy Gate"])
  take_back_once_home(tab, :mochi)
  click_all(tab, ["Biscuit", "Throw to Ben at Pond Gate"])
  take_back_once_home(tab, :noodle)
  tab.click("Resume")
  expect becomes_true(25s, () => tab.is_visible("4 of 4 home"))
  tab.press("u")
  expect becomes_true(3s, () => tab.is_visible("Another puzzle"))
  expect tab.texts(css("dialog h2")) == ["Two pairs is solved ★★★"]
  expect tab.texts(css(".verdict")) == ["4 of 4 home in 4 moves. Par is 4."]
  expect uses_left(tab) == ["0 left", "0 left", "1 left"]
}

fn whistle_run_and_take_back(tab: BrowserTab) {
  click_all(tab, ["Whistle", "Biscuit"])
  run_for(tab, 1s)
  tab.press("u")
}

test "a whistle that the park has run on is final in a puzzle, though no dog has gone home" {
  tab = open_puzzle(:two_pairs)
  whistle_run_and_take_back(tab)
  expect chases(tab)[3] == "Biscuit → you" and uses_left(tab) == ["3 left", "1 left", "0 left"]
  expect count_of_moves(tab) == "1 move, par 4" and advice(tab) == is_final
}

test "in an outing, a whistle that the park has run on is still taken back" {
  tab = open_paused()
  whistle_run_and_take_back(tab)
  expect chases(tab)[0] == "Biscuit → Waffles"
}

test "a move can't be taken back once its dog has gone home, and the line says so" {
  set_time_limit(120s)
  tab = open_paused()
  tab.click("Resume")
  expect becomes_true(3s, () => tab.is_visible("Cleo wants Pepper"))
  click_all(tab, ["Pause", "Waffles", "Throw to Cleo at Bell Gate"])
  click_all(tab, ["Squeaky toy", "Pepper", "Waffles", "Resume"])
  expect becomes_true(15s, () => tab.is_visible("Pepper is home"))
  tab.click("Pause")
  before = chases(tab)
  tab.press("u")
  expect chases(tab) == before
  expect advice(tab) == "Pepper has gone home, so that move can't be taken back."
}

test "there's nothing to take back after Try again, or during Show me" {
  set_time_limit(120s)
  tab = open_puzzle(:two_pairs)
  click_all(tab, ["Whistle", "Noodle", "Try again"])
  tab.press("u")
  expect_as_opened(tab)
  expect advice(tab).starts_with("There's nothing to take back")

  tab.click("Show me")
  expect becomes_true(3s, () => count_of_moves(tab) == "2 moves, par 4")
  before = chases(tab)
  tab.press("u")
  expect chases(tab) == before and before[3] == "Biscuit → the ball"
  expect advice(tab) == "You're watching a solution, so there's no move of yours to take back."
  expect becomes_true(30s, () => tab.is_visible("Another puzzle"))
  expect tab.texts(css(".verdict"))[0].starts_with("4 of 4 home in 4 moves.")
}

test "in an outing a dog goes back to its last target, from where it has run to" {
  tab = open_paused()
  click_all(tab, ["Squeaky toy", "Biscuit", "Mochi", "Biscuit", "Ziggy"])
  run_for(tab, 1s)
  tab.click("Drawing")
  caption = tab.name_of(css("#drawing"))
  click_all(tab, ["Back to the park", "Take back"])
  expect chases(tab)[0] == "Biscuit → Mochi"

  // Each dog's jacket is where it would be if the move still stood.
  var twin = Session(:morning, 7)
  twin.make_move(:biscuit, :toy(:ziggy))
  twin.play(1.0)
  for dog, body in twin.park.bodies { expect color_in_park(tab, body.spot) == dog.color }
  toward_mochi = twin.park.body(:biscuit).spot.mix(twin.park.body(:mochi).spot, 0.2)
  expect color_in_park(tab, toward_mochi) == Dog.biscuit.color

  tab.click("Drawing")
  expect tab.name_of(css("#drawing")) == caption
  expect caption.contains(" {twin.sketch.meters_run()} meters") and twin.sketch.meters_run() > 30
}

test "the dog that lost the whistle has it again, with as much time left as it had" {
  set_time_limit(120s)
  tab = open_paused()
  tab.set_frame_rate(10)
  click_all(tab, ["Whistle", "Biscuit"])
  run_for(tab, 1s)
  tab.click("Mochi")
  expect chases(tab)[0] == "Biscuit → Waffles" and chases(tab)[3] == "Mochi → you"
  tab.click("Take back")
  expect chases(tab)[0] == "Biscuit → you" and chases(tab)[3] == "Mochi → Noodle"
  run_for(tab, 8.5s)
  expect chases(tab)[0] == "Biscuit → you"
  run_for(tab, 1s)
  expect chases(tab)[0] != "Biscuit → you"
}

test "the help lists Take back and its key" {
  tab = open_paused()
  tab.click("Help")
  expect tab.has_text(css("dialog"), "“Take back” undoes your last move")
  expect tab.has_text(css("dialog"), "a move is final once the park has run since it")
  expect tab.is_visible("Take back your last move") and tab.texts(css("dialog kbd")).has("U")
}

test "on a phone, Take back is in view, and every label has room in its button" {
  set_time_limit(120s)
  tab = if each(true, false) { open_puzzle(:two_pairs) } else { open_paused() }
  for (width, height) in [(320, 640), (844, 390), (430, 800), (560, 800)] {
    expect_tools_fit(tab, width, height)
  }
}
