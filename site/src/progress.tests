import test_tabs { BrowserTab, css, wait }
import ./helpers { open_lab }

with test_tabs

fn count(tab: BrowserTab) -> List<Text> { tab.texts(css(".goals small")) }

test "a goal is ticked and explained once, and it's remembered" {
  tab = open_lab()
  expect count(tab) == ["0 of 10 done"] and tab.count(css(".goals li")) == 3
  tab.click("Saw for me")
  wait(1s)
  tab.click("Swing it")
  wait(1s)
  expect tab.count(css(".toast")) == 1 and tab.has_text(css(".toast"), "Ding!")
  tab.reload()
  expect count(tab) == ["1 of 10 done"] and tab.has_text(css(".goals .done"), "Saw slots")
  tab.click("Drop")
  expect tab.count(css(".goals li")) == 2 and tab.count(css(".goals .done")) == 0
}

test "a goal is ticked even if the browser can't save it" {
  tab = open_lab()
  tab.set_storage_full(true)
  tab.click("Saw for me")
  wait(2s)
  expect count(tab) == ["1 of 10 done"]
  expect tab.texts(css(".toast")).count(text => text.contains("Ding!")) == 1
}

test "saved names that aren't goals, or that come twice, aren't counted" {
  tab = open_lab()
  tab.store(:local, "progress", `{"goals": ["spin_the_wheel", "levitate", "spin_the_wheel"]}`)
  tab.reload()
  expect count(tab) == ["1 of 10 done"]
}
