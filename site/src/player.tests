// Helpers with which a page test plays the game.
import test_tabs { BrowserTab, css }
import ./paint/camera { Camera }
import ./rules/grounds { Point }

fn pixel_of(tab: BrowserTab, spot: Point) -> Point {
  box = tab.bounding_box(css("#park"))
  Camera { width: box.width, height: box.height }.to_screen(spot)
}

// The color that the dogs' canvas has at a spot of the park, as in "#e03131".
pub fn color_in_park(tab: BrowserTab, spot: Point) -> Text {
  pixel = pixel_of(tab, spot)
  color = tab.color_at(css("#park"), pixel.x, pixel.y)
  "#{color.r.hex(2)}{color.g.hex(2)}{color.b.hex(2)}"
}
