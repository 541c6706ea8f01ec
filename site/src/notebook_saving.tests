import test_tabs { css, wait }
import ./helpers {
  color_at, findings, goals_done, headings, meters, open_lab, open_with_entries, pin_labels,
  saved_entry, saved_entry_with, sawn, try_out,
}

with test_tabs

test "entries that the browser won't save last the visit, and the page says so" {
  set_time_limit(120s)
  tab = open_lab()
  tab.set_storage_full(true)
  try_out(tab, "Swing it")
  for title in ["Drop", "Swing"] { tab.click(title) }

  expect headings(tab) == ["Entry 1"] and tab.has_text(css(".notebook"), "won’t save")
  expect tab.has_text(css(".toast"), "won’t save")
  tab.set_storage_full(false)
  try_out(tab, "Saw for me")
  expect not tab.has_text(css(".notebook"), "won’t save")
  tab.reload()
  expect headings(tab) == ["Entry 2", "Entry 1"]
}

test "two tabs whose trials run at once both keep their entries" {
  set_time_limit(120s)
  (first, second) = (open_lab(), open_lab())
  second.type("Metal of Sheet", "Brass")
  first.click("Swing it")
  try_out(second, "Swing it")
  expect headings(first) == ["Entry 2", "Entry 1"] and findings(first) == findings(second)
  first.click("Delete entry 2")
  wait(100ms)
  expect headings(second) == ["Entry 1"]
}

test "a saved entry that's damaged is left out, and the others keep their numbers and pins" {
  set_time_limit(120s)
  (good, bad) = each(
    (`"lead"`, `"gold"`),
    (`"start":0`, `"start":2`),
    (`"swing"`, `"rings"`),
    ("[500]", "[]"),
    ("[0,3500,900]", "[]"),
    (`"cuts":"`, `"cuts":"!`),
    (`"number":3`, `"number":2`),
  )
  tab = open_with_entries(
    [saved_entry(1), saved_entry(2), saved_entry(3).replace(good, bad)],
    pins: "2,3,null",
  )
  expect headings(tab) == ["Entry 2", "Entry 1"] and pin_labels(tab) == ["2"]
  tab.click("Drop")
  tab.click("Drop it")
  wait(1s)
  tab.reload()
  expect headings(tab) == ["Entry 2", "Entry 1"] and pin_labels(tab) == ["2"]
  expect tab.stored(:unsent, "notebooks")?.contains(`"next_number":4`) == true
}

// A saved design has room for 841 bytes of cuts, which is more than the sheet has seams for.
test "a saved entry with every seam cut, even in the air, leaves only the metal that's gripped" {
  tab = open_with_entries([saved_entry_with(1, List.filled(841, u8(255)))])
  tab.click("Put back entry 1")
  wait(400ms)
  expect color_at(tab, 232.0, 244.0).a == 0 and meters(tab)[1] == 0.0
  expect findings(tab) == ["Lead {sawn(tab)[0]} 50.0°"]
}

test "if nothing that's saved can be read, the page says so, and keeps the text and the goals" {
  set_time_limit(120s)
  tab = open_lab()
  tab.store(:local, "progress", `{"goals": ["spin_the_wheel"]}`)
  tab.store(:unsent, "notebooks", `{"notebooks":[["swi`)
  tab.reload()
  expect tab.has_text(css(".notebook"), "couldn’t be read")
  try_out(tab, "Swing it")
  expect headings(tab) == ["Entry 1"] and goals_done(tab) == "1 of 10 done"
  expect tab.stored(:unsent, "notebooks.unread") == `{"notebooks":[["swi`
}
