import test_tabs { css, open_tab, wait }

test "the copper catches the swinging magnet, and then all is still" with test_tabs {
  tab = open_tab("/")
  wait(700ms)
  expect tab.texts(css(".meters dd"))[1] != "0 A"
  tab.set_frame_rate(20)
  wait(10s)
  expect tab.texts(css(".meters dd"))[..3] == ["0 cm/s", "0 A", "0.0 N"]
}
