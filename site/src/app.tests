import test_tabs { css, open_tab }

with test_tabs

test "the first window has its furniture, and a mannequin waiting" {
  tab = open_tab("/")
  expect tab.attribute(css("[data-kind=chair]"), "transform") == "translate(620 500)"
  expect tab.attribute(css(".hips"), "transform") == "translate(135 414) rotate(0) scale(-1 1)"
}
