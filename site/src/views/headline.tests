import test_tabs { css, open_tab }
import ../pages { open_correcting }

with test_tabs

test "the headline gives the example's count, restart and hours" {
  tab = open_tab("/")
  expect tab.texts(css(".headline h2")) == ["3 of 6 figures are stale"]
  expect tab.texts(css(".corrections code")) == ["supernova_energy 1e50 → 1e51"]
  expect tab.texts(css("#restart dd")) == ["z6", "of Gas and first stars"]
  expect tab.texts(css("#to-redo dd")) == ["216 h", "9 days of computing"]
  expect tab.texts(css("#kept dd")) == ["266 h", "of 482 h from scratch"]
}

test "a setting that the first run read leaves no sound state" {
  tab = open_correcting([("box_size", "25")])
  expect tab.texts(css(".headline h2")) == ["6 of 6 figures are stale"]
  expect tab.texts(css("#restart dd")) == ["None", "start from scratch"]
  expect tab.texts(css("#kept dd")) == ["0 h", "of 560 h from scratch"]
}

test "mistakes on two branches have a restart each" {
  tab = open_correcting([("softening", "0.1"), ("uv_background", "FG20")])
  expect tab.texts(css("#restart dd")) == ["2 states", "listed in the plan"]
  expect tab.texts(css("#to-redo dd")) == ["150 h", "6.3 days of computing"]
}
