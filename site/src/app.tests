import test_tabs { TestColor, css, open_tab, wait }

with test_tabs

test "the park is painted with its path in the middle, and again when the window changes" {
  tab = open_tab("/")
  for (width, height) in [(1280, 800), (390, 800)] {
    tab.resize(width, height)
    wait(100ms)
    box = tab.bounding_box(css("#scenery"))
    middle = tab.color_at(css("#scenery"), box.width / 2.0, box.height / 2.0)
    expect middle == TestColor { r: 0xe0, g: 0xe1, b: 0xae, a: 255 }
  }
}
