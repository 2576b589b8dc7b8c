// Helpers with which a page test plays the game.
import math { tau }
import test_tabs { BrowserTab, css, open_tab, wait }
import ./paint/camera { Camera }
import ./rules/dogs { Dog }
import ./rules/grounds { Point, direction }
import ./rules/outings { Outing }
import ./rules/park { Park }
import ./rules/puzzles { Puzzle }
import ./rules/samples { take_advice }
import ./rules/session { Session }

// The tests play the early morning of park 7. Each of these dogs begins by chasing the next, and
// after two seconds Cleo comes to Bell Gate for Pepper.
pub const ring: List<Dog> = [:biscuit, :waffles, :pepper, :mochi, :noodle, :ziggy]

pub fn start_of(dog: Dog) -> Point { Session(:morning, 7).park.body(dog).spot }

// Opens that game, or another outing of park 7, paused before any dog has moved.
pub fn open_paused(outing: Outing = :morning) -> BrowserTab {
  tab = open_tab("/?park=7")
  tab.set_frame_rate(5)
  tab.click("Play {outing.title}")
  tab.click("Pause")
  tab
}

// A puzzle opens paused.
pub fn open_puzzle(puzzle: Puzzle, address: Str = "/") -> BrowserTab {
  tab = open_tab(address)
  tab.set_frame_rate(5)
  tab.click("Play {puzzle.title}")
  tab
}

pub fn click_all(tab: BrowserTab, labels: [Str]) {
  for label in labels { tab.click(label) }
}

pub fn run_for(tab: BrowserTab, time: Duration) {
  tab.click("Resume")
  wait(time)
  tab.click("Pause")
}

pub fn advice(tab: BrowserTab) -> Text { tab.texts(css(".coach")).join("") }

pub fn next_pick(tab: BrowserTab) -> Text { tab.texts(css("#next-pick")).join("") }

pub fn chases(tab: BrowserTab) -> List<Text> { tab.texts(css(".chase")) }

pub fn uses_left(tab: BrowserTab) -> List<Text> { tab.texts(css(".tools .left")) }

pub fn count_of_moves(tab: BrowserTab) -> Text { tab.texts(css(".puzzle-bar small")).join("") }

// Resizes the window, and expects each tool and "Take back" to be in view, with room for its label.
pub fn expect_tools_fit(tab: BrowserTab, width: Int, height: Int) {
  tab.resize(width, height)
  expect not tab.overflows_horizontally(css("html"))
  labels = tab.bounding_boxes(css(".tools b"))
  expect labels.size == 4 and tab.texts(css(".tools b"))[3] == "Take back"
  for place, button in tab.bounding_boxes(css(".tools button")) {
    label = labels[place]
    expect label.x >= button.x + 6.0 and label.x + label.width <= button.x + button.width - 6.0
    expect label.height < 20.0 and button.width >= 44.0
    expect button.y >= 0.0 and button.y + button.height <= F64(height)
    expect button.x >= 0.0 and button.x + button.width <= F64(width)
  }
}

// Makes the move that the line of advice asks for, if it asks for one.
pub fn click_as_advised(tab: BrowserTab) {
  sentence = advice(tab)
  order = sentence.cut_text("drag from ").1 else return
  (dog, some(rest)) = order.cut_text(" to ") else return
  goal = rest.replace(".", "")
  is_ball = sentence.contains("With the ball")
  tab.click(if is_ball { "Ball" } else { "Squeaky toy" })
  tab.click(dog)
  tab.click(if is_ball { "Throw to {sentence.cut(' ').0} at {goal}" } else { goal })
}

// Takes the advice and plays for a second, both in a paused tab and in `twin`, which tells the test
// where the page's dogs are. `watch` sees the park after each step.
pub fn play_a_second(tab: BrowserTab, edit twin: Session, watch: fn(Park)) {
  click_as_advised(tab)
  run_for(tab, 1s)

  take_advice(edit twin)
  for _ in 0..50 {
    twin.advance(0.02)
    watch(twin.park)
  }
}

fn camera_in(tab: BrowserTab) -> Camera {
  box = tab.bounding_box(css("#park"))
  Camera { width: box.width, height: box.height }
}

pub fn pixel_of(tab: BrowserTab, spot: Point) -> Point { camera_in(tab).to_screen(spot) }

pub fn point_at(tab: BrowserTab, spot: Point) {
  pixel = pixel_of(tab, spot)
  tab.point_at(css("#park"), pixel.x, pixel.y)
}

pub fn drag(tab: BrowserTab, from: Point, to: Point) {
  point_at(tab, from)
  tab.pointer_down()
  point_at(tab, to)
  tab.pointer_up()
}

pub fn click_at(tab: BrowserTab, spot: Point) { drag(tab, spot, spot) }

// The color that the dogs' canvas has at a spot of the park in its next frame, as in "#e03131".
pub fn color_in_park(tab: BrowserTab, spot: Point) -> Text {
  wait(200ms)
  color_at(tab, pixel_of(tab, spot))
}

fn color_at(tab: BrowserTab, pixel: Point) -> Text {
  color = tab.color_at(css("#park"), pixel.x, pixel.y)
  "#{color.r.hex(2)}{color.g.hex(2)}{color.b.hex(2)}"
}

// Whether a tag of this color is close to a spot of the park. Its lettering hides some of it.
pub fn has_tag_near(tab: BrowserTab, spot: Point, background: Str) -> Bool {
  wait(200ms)
  camera = camera_in(tab)
  probes =
    List.filled_by(48, i => spot + direction(tau * F64(i) / 12.0) * (27.0 + 9.0 * F64(i / 12)))
  probes.count(probe => color_at(tab, camera.to_screen(probe)) == background) >= 2
}

// Whether an arrow of the dog's color is drawn from where it starts toward `goal`.
pub fn has_arrow(tab: BrowserTab, dog: Dog, goal: Point) -> Bool {
  color_in_park(tab, start_of(dog).mix(goal, 0.7)) == dog.color
}
