// The puzzles, as they're played in the page.
import test_tabs { BrowserTab, becomes_true, css, wait }
import ./player {
  advice, chases, click_all, click_at, color_in_park, count_of_moves, drag, open_puzzle, pixel_of,
  run_for, uses_left,
}
import ./rules/dogs { Dog }
import ./rules/grounds { Gate, Point, outing_bushes, point }
import ./rules/puzzles { Puzzle }
import ./two_pairs { biscuit, expect_as_opened, noodle, pepper }

with test_tabs

// A bush is darker than the grass and the path, apart from its blossoms.
fn has_bush_at(tab: BrowserTab, spot: Point) -> Bool {
  wait(200ms)
  [-8.0, 0.0, 8.0].any(aside => {
    pixel = pixel_of(tab, spot + point(aside, 0.0))
    tab.color_at(css("#scenery"), pixel.x, pixel.y).r < 150
  })
}

// The scenery, the owners and the hint are as they open too, with nothing left of another game.
fn expect_fresh_park(tab: BrowserTab) {
  expect_as_opened(tab)
  expect tab.texts(css(".score")) == ["0 of 4 home"]
  expect has_bush_at(tab, point(0.0, 55.0))
    and not outing_bushes.any(it => has_bush_at(tab, it.center))
  expect tab.texts(css(".gates li")) == ["Cleo wants Pepper Oak Gate", "Dev wants Mochi Ivy Gate"]
  expect color_in_park(tab, Gate.oak.spot()) == Dog.pepper.color
  expect tab.texts(css(".to-come li"))
    == ["Ben, for Noodle, at Pond Gate", "Ada, for Biscuit, at Mill Gate"]
  expect advice(tab).starts_with("Pepper and Mochi are wanted")
}

test "a puzzle opens the same way at any address, and after Try again" {
  set_time_limit(120s)
  tab = open_puzzle(:two_pairs, address: each("/", "/?park=7"))
  expect_fresh_park(tab)
  drag(tab, biscuit, Gate.oak.spot())
  run_for(tab, 2s)
  expect tab.texts(css(".puzzle-bar p")) == ["Two pairs 1 move, par 4"]
  tab.click("Try again")
  expect_fresh_park(tab)
}

test "a move that's refused or called off spends nothing, and a spent tool is refused" {
  tab = open_puzzle(:two_pairs)
  click_at(tab, pepper)
  expect advice(tab).starts_with("Pepper has seen Cleo")
  tab.click("Squeaky toy")
  drag(tab, biscuit, point(0.0, -200.0))
  tab.click("Ball")
  click_at(tab, biscuit)
  tab.press("escape")
  expect uses_left(tab) == ["3 left", "1 left", "1 left"]

  tab.click("Whistle")
  click_at(tab, noodle)
  for by_keys in [false, true] {
    tab.press("3")
    if by_keys { tab.press_in("Biscuit", "enter") } else { click_at(tab, biscuit) }
    expect advice(tab) == "You have no whistle left. Try again to get your tools back."
    expect chases(tab)[2..] == ["Noodle → you", "Biscuit → Noodle"]
    expect uses_left(tab) == ["3 left", "1 left", "0 left"]
  }
}

test "a throw spends a ball however it's made, and no dog can be picked for a fourth" {
  tab = open_puzzle(:two_pairs)
  drag(tab, biscuit, point(0.0, -200.0))
  click_all(tab, ["Noodle", "Throw to Cleo at Oak Gate", "Biscuit"])
  for key in ["left", "t"] { tab.press(key) }
  expect uses_left(tab) == ["0 left", "1 left", "1 left"]
  tab.click("Noodle")
  expect advice(tab).starts_with("You have no ball left.")
}

test "a puzzle that has no toy says so, and doesn't say to try again" {
  (puzzle, dog) = each(
    (Puzzle.hide_and_seek, Dog.luna),
    (Puzzle.to_heel, Dog.scout),
    (Puzzle.three_rings, Dog.ziggy),
  )
  tab = open_puzzle(puzzle)
  tab.click("Squeaky toy")
  click_at(tab, puzzle.layout().deal().spots[dog])
  expect advice(tab) == "This puzzle has no squeaky toy."
  expect count_of_moves(tab).starts_with("0 moves")
}

test "a puzzle whose toy is spent says that trying again brings it back" {
  tab = open_puzzle(:two_pairs)
  click_all(tab, ["Squeaky toy", "Pepper", "Noodle", "Mochi"])
  expect advice(tab) == "You have no squeaky toy left. Try again to get your tools back."
}

fn solve_two_pairs(tab: BrowserTab) {
  click_all(tab, [
    "Squeaky toy",
    "Pepper",
    "Noodle",
    "Ball",
    "Biscuit",
    "Throw to Cleo at Oak Gate",
  ])
  tab.click("Resume")
  expect becomes_true(6s, () => tab.is_visible("Pepper is home"))
  expect tab.is_visible("Ben wants Noodle")
  click_all(tab, ["Biscuit", "Throw to Dev at Ivy Gate"])
  expect becomes_true(10s, () => tab.is_visible("Mochi is home"))
  expect tab.texts(css(".to-come li")) == ["Ada, for Biscuit, at Mill Gate"]
  click_all(tab, ["Biscuit", "Throw to Ben at Pond Gate"])
  expect becomes_true(10s, () => tab.is_visible("Noodle is home"))
  expect tab.is_visible("Ada wants Biscuit") and chases(tab)[3] == "Biscuit → the ball"
  expect becomes_true(15s, () => tab.is_visible("Another puzzle"))
}

fn first_puzzle_after_reload(tab: BrowserTab) -> Text {
  tab.reload()
  tab.texts(css(".puzzle"))[0]
}

test "four moves earn three stars, five earn two, and the best is kept beside the outings' bests" {
  set_time_limit(120s)
  tab = open_puzzle(:two_pairs)
  tab.store(:local, "bests", `{"tips":{"morning":80}}`)
  solve_two_pairs(tab)
  expect tab.texts(css("dialog h2")) == ["Two pairs is solved ★★★"]
  expect tab.texts(css(".verdict")) == ["4 of 4 home in 4 moves. Par is 4."]
  expect not tab.screen().contains("$")

  expect first_puzzle_after_reload(tab) == "Two pairs Par 4 ★★★"

  click_all(tab, ["Play Two pairs", "Whistle", "Biscuit"])
  solve_two_pairs(tab)
  expect tab.texts(css("dialog h2")) == ["Two pairs is solved ★★☆"]
  expect first_puzzle_after_reload(tab) == "Two pairs Par 4 ★★★"
  expect tab.texts(css(".best")) == ["★★★ Best $80", "Play", "Play"]
}

test "two moves over par earn one star" {
  set_time_limit(120s)
  tab = open_puzzle(:all_aboard)
  click_all(tab, ["Whistle", "Olive", "Squeaky toy", "Bruno", "Ziggy"])
  wait(1s)
  click_all(tab, ["Bruno", "Fifi", "Ball", "Olive", "Throw to Edie at Pond Gate", "Resume"])
  expect becomes_true(45s, () => tab.is_visible("Another puzzle"))
  expect tab.texts(css("dialog h2")) == ["All aboard is solved ★☆☆"]
  expect tab.texts(css(".verdict")) == ["6 of 6 home in 4 moves. Par is 2."]
}

test "a puzzle whose tools are spent ends unsolved after 30 seconds, with its drawing" {
  set_time_limit(120s)
  tab = open_puzzle(:two_pairs)
  for _ in 0..3 { drag(tab, biscuit, point(-300.0, 0.0)) }
  click_all(tab, ["Whistle", "Noodle", "Squeaky toy", "Pepper", "Mochi", "Resume"])
  wait(29s)
  expect tab.count(css("dialog")) == 0
  wait(2s)
  expect tab.texts(css("dialog h2")) == ["Two pairs is unsolved"] and tab.count(css(".stars")) == 0
  expect tab.texts(css(".verdict")) == ["0 of 4 home, and every tool is spent."]
  expect tab.name_of(css("#drawing")).contains("Two pairs: 4 dogs")
  tab.click("Save the drawing")
  wait(1s)
  expect tab.downloads().map(file => file.name) == ["who-is-chasing-whom-two-pairs.png"]
  tab.click(css("dialog button", text: "Try again"))
  expect_fresh_park(tab)
  expect first_puzzle_after_reload(tab) == "Two pairs Par 4"
}

test "an outing after a puzzle has its four bushes, its advice and no ration" {
  tab = open_puzzle(:two_pairs, address: "/?park=7")
  expect has_bush_at(tab, point(0.0, 55.0))
  click_all(tab, ["Whistle", "Noodle", "Outings", "Play Early morning"])
  wait(2.4s)
  expect tab.is_visible("Throw to Cleo at Bell Gate")
    and advice(tab).starts_with("Cleo wants Pepper")
  expect outing_bushes.all(it => has_bush_at(tab, it.center))
    and not has_bush_at(tab, point(0.0, 55.0))
  expect uses_left(tab) == [] and not tab.is_visible("Try again")
}

test "Show me solves the puzzle at par, takes no moves from the player, and earns nothing" {
  set_time_limit(120s)
  tab = open_puzzle(:two_pairs)
  click_all(tab, ["Whistle", "Noodle", "Show me", "Pause", "Squeaky toy"])
  drag(tab, biscuit, pepper)
  expect advice(tab).starts_with("You're watching a solution.")
  expect chases(tab)[2..] == ["Noodle → Biscuit", "Biscuit → Noodle"]
  expect uses_left(tab) == ["3 left", "1 left", "1 left"]

  tab.click("Resume")
  wait(6s)
  expect advice(tab) == "Move 2 of 4: the ball is thrown for Biscuit."
  expect becomes_true(25s, () => tab.is_visible("Another puzzle"))
  expect tab.texts(css(".verdict"))
    == ["4 of 4 home in 4 moves. Solve it yourself to earn the stars."]
  expect tab.count(css(".stars")) == 0

  tab.click(css("dialog button", text: "Try again"))
  click_all(tab, ["Whistle", "Noodle"])
  expect chases(tab)[2] == "Noodle → you"
  expect first_puzzle_after_reload(tab) == "Two pairs Par 4"
}

test "Show me tells of a toss of the toy, and of a whistle" {
  (puzzle, sentence) = each(
    (Puzzle.two_pairs, "Move 1 of 4: the toy sets Pepper on Noodle."),
    (Puzzle.to_heel, "Move 1 of 3: the whistle brings Scout to heel."),
  )
  tab = open_puzzle(puzzle)
  tab.click("Show me")
  wait(1s)
  expect advice(tab) == sentence
}

test "nothing that's clicked or pressed at random breaks a puzzle" {
  set_time_limit(120s)
  open_puzzle(:two_pairs).run_random_steps(40)
}
