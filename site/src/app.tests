import test_tabs { css, open_tab }

with test_tabs

test "each dish stands on its peg, at its tilt" {
  tab = open_tab("/")
  expect tab.texts(css("h1")) == ["The Dish Rack Almanac"]
  expect tab.attribute(css("#crock-colander"), "transform") == "translate(461 172) rotate(-14.0)"
  expect tab.attribute(css("#crock-ladle"), "transform") == "translate(993 362) rotate(0.0)"
}
