import test_tabs { BrowserTab, css, wait }
import ./paint/camera { Camera }
import ./player { drag, open_paused, run_for, start_of }
import ./rules/grounds { Point, point }

with test_tabs

// Whether there's red ink within a few pixels above or below a spot of the park.
fn is_red_near(tab: BrowserTab, spot: Point) -> Bool {
  box = tab.bounding_box(css("#drawing"))
  pixel = Camera { width: box.width, height: box.height }.to_screen(spot - point(0.0, 34.0))
  List
    .filled_by(13, i => tab.color_at(css("#drawing"), pixel.x, pixel.y + F64(i - 6) / 2.0))
    .any(color => color.r > 200 and color.g < 110 and color.b < 110)
}

test "the drawing has Biscuit's run in Biscuit's color, and nothing where she didn't go" {
  tab = open_paused()
  drag(tab, start_of(:biscuit), point(0.0, 0.0))
  run_for(tab, 1.2s)
  tab.click("Drawing")
  expect is_red_near(tab, point(300.0, 0.0)) and not is_red_near(tab, point(150.0, 0.0))

  // The six dogs' speeds add up to 730 units a second, and 20 units make a meter.
  expect tab.name_of(css("#drawing"))
    .ends_with("Early morning in park 7: 6 dogs, 44 meters and 0 heaps.")
}

test "the game waits while the drawing is open, and the drawing can be saved" {
  tab = open_paused()
  tab.click("Resume")
  tab.click("Drawing")
  tab.click("Save the drawing")
  wait(5s)
  expect tab.downloads().map(file => file.name) == ["who-is-chasing-whom-7.png"]
  expect tab.downloads()[0].body[1..4] == "PNG".bytes
  tab.click("Back to the park")
  expect tab.is_visible("Nobody yet")
  wait(3s)
  expect tab.is_visible("Cleo wants Pepper")
}
