import test_tabs { css, open_tab, wait }

with test_tabs

test "the ox turns at the end of its furrow" {
  tab = open_tab("/")
  tab.set_frame_rate(4)
  wait(1s)
  expect tab.name_of(css("#field")) == "A white ox ploughs furrow 9, left to right."
  wait(16s)
  expect tab.name_of(css("#field")) == "A white ox ploughs furrow 10, right to left."
}
