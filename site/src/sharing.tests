import test_tabs { BrowserTab, css, open_blank_tab, wait }
import ./goals { Goal }
import ./helpers {
  captions, color_at, drag, findings, goals_done, goals_ticked, headings, highlighted, meters,
  open_lab, sawn, trial_status, try_out,
}

with test_tabs

// Copies the first entry's link, and gives the part that follows the site's name.
fn copied_link(tab: BrowserTab) -> Text {
  tab.click("Copy link to entry 1")
  address = tab.copied() else panic("the link was copied")
  expect address.starts_with("http") and address.size <= 2000 and tab.is_visible("Link copied.")
  "/?{address.cut('?').1 else panic("a link has a query")}"
}

fn open_elsewhere(address: Str, frames_a_second: Int = 20) -> BrowserTab {
  tab = open_blank_tab(browser: "friend")
  tab.set_frame_rate(frames_a_second)
  tab.visit(address)
  tab
}

test "a link opens its pieces and swings once, and there they give the same figure" {
  set_time_limit(120s)
  tab = open_lab()
  tab.click("Saw")
  drag(tab, (150.0, 240.0), (320.0, 240.0))
  try_out(tab, "Swing it")
  written = findings(tab)
  expect written == ["Copper 13.6 cm sawn 17.2°"]
  address = copied_link(tab)
  tab.close()
  friend = open_elsewhere(address, frames_a_second: 23)
  wait(400ms)
  expect meters(friend)[0] > 100.0 and sawn(friend) == ["13.6 cm sawn"]
  expect color_at(friend, 272.0, 200.0).a == 0 and color_at(friend, 272.0, 290.0).r > 60

  // By now the demo would have stirred the magnet, and swung it again.
  wait(8600ms)
  expect meters(friend)[0] < 5.0 and headings(friend).is_empty() and trial_status(friend) == ""
  expect goals_done(friend) == "0 of 10 done"
  try_out(friend, "Swing it")
  expect findings(friend) == written
  friend.visit(address[..address.size - 10])
  expect sawn(friend) == ["Not sawn"] and friend.value("Metal of Sheet") == "copper"
  expect friend.has_text(css(".toast"), "link couldn’t be read")
}

test "a link's swing rings the bell without meeting the goal, which the player's own then does" {
  set_time_limit(120s)
  tab = open_lab()
  try_out(tab, "Saw for me")
  address = copied_link(tab)
  tab.close()
  friend = open_elsewhere(address)
  wait(3s)
  friend.click("Hand")
  wait(100ms)
  expect goals_done(friend) == "0 of 10 done"
  try_out(friend, "Swing it")
  expect goals_done(friend) == "1 of 10 done"
}

test "a link opens the wheel with all its cuts" {
  set_time_limit(120s)
  tab = open_lab()
  tab.click("Wheel")
  try_out(tab, "Saw for me")
  friend = open_elsewhere(copied_link(tab))
  expect friend.attribute("Wheel", "aria-selected") == "true" and sawn(friend) == ["225.6 cm sawn"]
}

test "a drop's link changes just its strip, and drops past that" {
  set_time_limit(120s)
  tab = open_lab()
  tab.click("Drop")
  for strip in [1, 3] { tab.type("Metal of Strip {strip}", "Aluminum") }

  tab.click("Drop it")
  wait(1200ms)
  friend = open_elsewhere(copied_link(tab))
  wait(2s)
  expect captions(friend) == ["Copper –", "Aluminum –", "Aluminum 0.39 s", "Lead –"]
}

test "a link's drop times its strip, but only the player's own drop there can beat brass" {
  set_time_limit(120s)
  tab = open_lab()
  tab.click("Drop")
  try_out(tab, "Saw for me")
  address = copied_link(tab)
  tab.close()
  friend = open_elsewhere(address)
  wait(1s)
  expect captions(friend)[0] == "Copper 0.18 s" and headings(friend).is_empty()
  for _ in 0..2 { try_out(friend, "Drop it") }

  expect captions(friend)[2] == "Brass 0.23 s" and goals_done(friend) == "0 of 10 done"
  try_out(friend, "Drop it")
  expect goals_ticked(friend) == [Goal.time_every_strip.text]
  try_out(friend, "Drop it")
  expect headings(friend)[0] == "Entry 4 Strip 1"
  expect goals_ticked(friend) == [Goal.time_every_strip.text, Goal.outrun_brass.text]
}

test "a link with nothing left of its code, or with nonsense, opens the ordinary page and says so" {
  tab = open_elsewhere(each("/?t", "/?t=", "/?t=%E0%A4%A", "/?t=AAAAAA"))
  expect sawn(tab) == ["Not sawn"] and tab.has_text(css(".toast"), "link couldn’t be read")
}

test "an address that isn't a link gets no message" {
  expect open_elsewhere("/?from=school").count(css(".toast")) == 0
}

// An earlier page saved these, for the two staircases from (192, 200) to (272, 280). Sawing along
// that line now gives only the first.
const saved_staircases = `{"notebooks":[["swing",{"entries":[{"number":1,"reading":{"design":{"experiment":"swing","start":0,"patterns":[{"metal":"copper","cuts":"AAAAAAAAAAAAAAAAAAAAAAAAAAAAAAAAAAAAAAAAAAAAAAAAAAAAAAAAAAAAAAAAAAAAAAAAAAAAAAAAAAAAAAAAAAAAAAAAAAAAAAAAAAAAAAAAAAAAAAAAAAACAAAAAAAAAAAJAAAAAAAAAAAkAAAAAAAAAACQAAAAAAAAAABAAgAAAAAAAAAACQAAAAAAAAAAJAAAAAAAAAAAkAAAAAAAAAAAQAIAAAAAAAAAAAkAAAAAAAAAACQAAAAAAAAAAJAAAAAAAAAAAEACAAAAAAAAAAAJAAAAAAAAAAAkAAAAAAAAAACQAAAAAAAAAABAAgAAAAAAAAAACQAAAAAAAAAAJAAAAAAAAAAAkAAAAAAAAAAAQA=="}]},"figures":[17],"speeds":[0,189,377,563,746,924,1095,1257,1406,1538,1651,1664,1220,850,624,485,382,295,220,160,113,77,51,32,18,8,1,4,8,10,11,12,13,13,13,12,12,12,11,11,10,10,10,9,9,8,8,7,7,7,6,6,6,5,5,5,5,4,4,4,4]}},{"number":2,"reading":{"design":{"experiment":"swing","start":0,"patterns":[{"metal":"copper","cuts":"AAAAAAAAAAAAAAAAAAAAAAAAAAAAAAAAAAAAAAAAAAAAAAAAAAAAAAAAAAAAAAAAAAAAAAAAAAAAAAAAAAAAAAAAAAAAAAAAAAAAAAAAAAAAAAAAAAAAAAAAAAAJAAAAAAAAAAAkAAAAAAAAAACQAAAAAAAAAABAAgAAAAAAAAAACQAAAAAAAAAAJAAAAAAAAAAAkAAAAAAAAAAAQAIAAAAAAAAAAAkAAAAAAAAAACQAAAAAAAAAAJAAAAAAAAAAAEACAAAAAAAAAAAJAAAAAAAAAAAkAAAAAAAAAACQAAAAAAAAAABAAgAAAAAAAAAACQAAAAAAAAAAJAAAAAAAAAAAkAAAAAAAAAAAQAI="}]},"figures":[12],"speeds":[0,189,377,563,746,924,1095,1257,1406,1538,1651,1663,1212,829,590,446,349,275,213,161,120,87,61,42,27,16,8,3,2,5,7,8,9,9,10,10,10,9,9,9,8,8,8,7,7,7,6,6,6,5,5,5,4,4,4,4,4,3,3,3,3]}}],"next_number":3,"pins":[null,null,null]}]]}`

const staircase_links: List<Text> = [
  "/?t=g6cf9GEw8KECinm5lcDmVVkVAQAAAAAAAAAAAAAAAAAAAAAAAAAAAAAAAAAAAAAAAAAAAAAAAAAAAAAAAAAAAAAAAAAAAAAAAAAAAAAAAAAAAAAAAAAAAAAAAAAAAAAAAAAAAAAAAAAAAAAAAAAAAgAAAAAAAAAACQAAAAAAAAAAJAAAAAAAAAAAkAAAAAAAAAAAQAIAAAAAAAAAAAkAAAAAAAAAACQAAAAAAAAAAJAAAAAAAAAAAEACAAAAAAAAAAAJAAAAAAAAAAAkAAAAAAAAAACQAAAAAAAAAABAAgAAAAAAAAAACQAAAAAAAAAAJAAAAAAAAAAAkAAAAAAAAAAAQAIAAAAAAAAAAAkAAAAAAAAAACQAAAAAAAAAAJAAAAAAAAAAAEAAwAxZfryUkQ",
  "/?t=g6cf9GEw8KECinm5lcDmVVkNAQAAAAAAAAAAAAAAAAAAAAAAAAAAAAAAAAAAAAAAAAAAAAAAAAAAAAAAAAAAAAAAAAAAAAAAAAAAAAAAAAAAAAAAAAAAAAAAAAAAAAAAAAAAAAAAAAAAAAAAAAAACQAAAAAAAAAAJAAAAAAAAAAAkAAAAAAAAAAAQAIAAAAAAAAAAAkAAAAAAAAAACQAAAAAAAAAAJAAAAAAAAAAAEACAAAAAAAAAAAJAAAAAAAAAAAkAAAAAAAAAACQAAAAAAAAAABAAgAAAAAAAAAACQAAAAAAAAAAJAAAAAAAAAAAkAAAAAAAAAAAQAIAAAAAAAAAAAkAAAAAAAAAACQAAAAAAAAAAJAAAAAAAAAAAEACAMAMWQMODlQ",
]

test "a saved entry or a link keeps its own staircase" {
  set_time_limit(120s)
  (number, figure) = each((1, "1.7°"), (2, "1.2°"))
  tab = open_lab()
  tab.store(:unsent, "notebooks", saved_staircases)
  tab.reload()
  tab.click("Put back entry {number}")
  try_out(tab, "Swing it")
  expect highlighted(tab) == ["Entry {number}"] and headings(tab).size == 2
  expect trial_status(tab) == "Entry {number} again: {figure}"
  tab.close()
  friend = open_elsewhere(staircase_links[number - 1])
  try_out(friend, "Swing it")
  expect findings(friend) == ["Copper 16.0 cm sawn {figure}"]
}
