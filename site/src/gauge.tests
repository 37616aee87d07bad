import test_tabs { css, open_tab }

with test_tabs

test "the legend says what each color means, beside a patch of it" {
  tab = open_tab("/")
  expect tab.texts(css(".legend li:has(.key-color)"))
    == ["Green is calm", "Yellow is a flinch", "Red is a snap"]
  expect tab.texts(css(".legend li:has(.is-flinch)")) == ["Yellow is a flinch"]
  expect tab.texts(css(".legend li:has(.is-snap)")) == ["Red is a snap"]
}

test "all of the legend fits a phone, between the strip and the clam" {
  set_time_limit(120s)
  width = each(320, 390, 800)
  tab = open_tab("/")
  tab.resize(width, 800)
  (strip, stage) = (tab.bounding_box(css(".gauge")), tab.bounding_box(css(".stage")))
  entries = tab.texts(css(".legend li"))
  expect entries.size == 6
  for entry in entries {
    box = tab.bounding_box(css(".legend li", text: entry))
    expect 0.0 <= box.x and box.x + box.width <= F64(width)
    expect strip.y + strip.height <= box.y and box.y + box.height <= stage.y
  }
}
