import test_tabs { BrowserTab, TestColor, css, wait }
import ./paint/camera { Camera }
import ./player { drag, open_paused, play_a_second, run_for, start_of }
import ./rules/dogs { Dog }
import ./rules/grounds { Point, distance, point }
import ./rules/park { Park }
import ./rules/session { Session }

with test_tabs

fn pixel_in_drawing(tab: BrowserTab, spot: Point) -> Point {
  box = tab.bounding_box(css("#drawing"))
  Camera { width: box.width, height: box.height }.to_screen(spot - point(0.0, 34.0))
}

// Whether there's red ink within a few pixels above or below a spot of the park.
fn is_red_near(tab: BrowserTab, spot: Point) -> Bool {
  pixel = pixel_in_drawing(tab, spot)
  List
    .filled_by(13, i => tab.color_at(css("#drawing"), pixel.x, pixel.y + F64(i - 6) / 2.0))
    .any(color => color.r > 200 and color.g < 110 and color.b < 110)
}

test "the drawing has Biscuit's run in Biscuit's color, and nothing where she didn't go" {
  tab = open_paused()
  drag(tab, start_of(:biscuit), point(0.0, 0.0))
  run_for(tab, 1.2s)
  tab.click("Drawing")
  expect is_red_near(tab, point(300.0, 0.0)) and not is_red_near(tab, point(150.0, 0.0))

  // The six dogs' speeds add up to 730 units a second, and 20 units make a meter.
  expect tab.name_of(css("#drawing"))
    .ends_with("Early morning in park 7: 6 dogs, 44 meters and 0 heaps.")
}

test "the game waits while the drawing is open, and the drawing can be saved" {
  tab = open_paused()
  tab.click("Resume")
  tab.click("Drawing")
  tab.click("Save the drawing")
  wait(5s)
  expect tab.downloads().map(file => file.name) == ["who-is-chasing-whom-7.png"]
  expect tab.downloads()[0].body[1..4] == "PNG".bytes
  tab.click("Back to the park")
  expect tab.is_visible("Nobody yet")
  wait(3s)
  expect tab.is_visible("Cleo wants Pepper")
}

// Where each dog has been on its feet. The test notes this itself, and never reads the sketch.
type Tracks = Map<Dog, List<Point>>

fn note_tracks(edit tracks: Tracks, park: Park) {
  for dog, _ in park.pack.targets {
    if park.is_on_feet(dog) { tracks.get_or_insert(dog, []).push(park.body(dog).spot) }
  }
}

// Spots that a dog ran through without stopping, and where no other dog's ink could cover its own.
fn spots_of_its_own(tracks: Tracks, dog: Dog) -> List<Point> {
  track = tracks[dog]
  var spots = List<Point>()
  for step in 5..track.size - 10 by 20 {
    spot = track[step]
    runs_on = 10.0 < distance(spot, track[step + 10]) < 30.0
    is_shared = tracks.any((other, its) => other != dog and its.any(it => distance(it, spot) < 4.0))
    if runs_on and not is_shared { spots.push(spot) }
  }

  spots
}

// A curve lets 15% of what's under it show through, and a thread lets far more.
fn is_ink_of(dog: Dog, color: TestColor) -> Bool {
  rgb = dog.color[1..].parse_digits(16) else panic("a dog's color is in hex")
  [(color.r, rgb >> 16), (color.g, (rgb >> 8) & 255), (color.b, rgb & 255)].all(
    ((seen, pure)) => (seen - pure).abs() <= 39
  )
}

// The curve is made of short straight lines, so it may pass a little to one side of the spot.
fn has_ink_at(tab: BrowserTab, dog: Dog, spot: Point) -> Bool {
  [(0.0, 0.0), (1.0, 0.0), (-1.0, 0.0), (0.0, 1.0), (0.0, -1.0)].any(((x, y)) => {
    pixel = pixel_in_drawing(tab, spot + point(x, y))
    is_ink_of(dog, tab.color_at(css("#drawing"), pixel.x, pixel.y))
  })
}

fn expect_all_drawn(tab: BrowserTab, tracks: Tracks) {
  expect tracks.size == 6
  for dog, _ in tracks {
    spots = spots_of_its_own(tracks, dog)
    expect spots.size >= 5 and spots.filter(spot => not has_ink_at(tab, dog, spot)) == []
  }
}

test "the drawing has every dog's whole run, once one has gone home and at the end of the outing" {
  set_time_limit(120s)
  tab = open_paused()
  var twin = Session(:morning, 7), tracks = Tracks()
  while twin.park.pack.is_loose(:pepper) {
    play_a_second(tab, edit twin, park => note_tracks(edit tracks, park))
  }

  expect tab.is_visible("Pepper is home")
  tab.click("Drawing")
  expect_all_drawn(tab, tracks)
  tab.click("Back to the park")

  while not twin.is_over() {
    play_a_second(tab, edit twin, park => note_tracks(edit tracks, park))
  }

  // There has been a heap, so most of the dogs have a curve from before it and one from after.
  wait(3s)
  expect tab.is_visible("Another outing") and tab.name_of(css("#drawing")).ends_with("1 heap.")
  expect_all_drawn(tab, tracks)

  // Each run ends in a dot.
  for dog, body in twin.park.bodies { expect has_ink_at(tab, dog, body.spot + point(0.0, -2.5)) }
}
