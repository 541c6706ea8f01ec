import test_tabs { open_blank_tab, wait }
import ./helpers { goals_done, meters, open_lab, point, press_at }

with test_tabs

test "the demo keeps the eddies going, meets no goal, and stops for the player" {
  set_time_limit(120s)
  tab = open_lab()
  wait(4s)
  expect meters(tab)[1] > 30.0
  wait(5s)
  expect meters(tab)[0] > 100.0 and goals_done(tab) == "0 of 10 done"
  tab.click("Hand")
  wait(4s)
  expect meters(tab)[1] < 10.0
}

test "the player can take the magnet from the demo's hand" {
  tab = open_lab()
  wait(3s)
  press_at(tab, 400.0, 60.0)
  point(tab, 420.0, 60.0)
  wait(2s)
  expect meters(tab)[..3] == [0.0, 0.0, 0.0]
  tab.pointer_up()
  wait(200ms)
  expect meters(tab)[0].is_near(98.0, 2.0)
}

test "someone who prefers less motion sees just one swing" {
  tab = open_blank_tab()
  tab.set_reduced_motion(true)
  tab.set_frame_rate(20)
  tab.visit("/")
  wait(4s)
  expect meters(tab)[1] < 10.0
}
