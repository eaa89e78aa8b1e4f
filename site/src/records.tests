import test_tabs { BrowserTab, css }
import ./player { open_game, play_through, text_of }

with test_tabs

const unreadable: List<Text> = [
  "-4",
  "1.5",
  "1e999",
  "99999999999999999999",
  "null",
  "true",
  `"2"`,
  `"\ud800"`,
  `{"Orrery": 4, "Orrery": 4}`,
  "[".repeat(200) + "]".repeat(200),
]

type Score = readable(Size) | unreadable(u8)

fn Score.text(self) -> Text {
  match self {
    :readable(slips) => "{slips}"
    :unreadable(choice) => unreadable[choice % unreadable.size]
  }
}

fn saved_text(members: Str) -> Text { `{"fewest_slips": {` + members + "}}" }

fn save(tab: BrowserTab, members: Str) { tab.store(:local, "records", saved_text(members)) }

fn bests_on_shelf(tab: BrowserTab) -> List<Int?> {
  tab.reload()
  tab.click("Clocks")
  tab.texts(css(".tile small")).map(text => (try text.cut_text("best ").1).to_int())
}

// A clock may be named twice, and then its best is the fewest.
test "whatever is saved beside it, a score that can be read is kept" (scores: List<(u8, Score)>) {
  var members = List<Text>(), bests: List<Size?> = List.filled(clocks.all.size, none)
  for (choice, score) in scores {
    place = choice % clocks.all.size
    members.push("{json.quote(clocks.all[place].name)}: {score.text()}")
    if score is :readable(slips) { bests[place] = min(bests[place] else slips, slips) }
  }

  records = read_records(saved_text(members.join(", "))) else panic("nothing was read")
  expect clocks.all.map(clock => records.fewest_slips.get(clock.name)) == bests
}

test "a clock that's named twice keeps its fewest slips" {
  tab = open_game()
  save(tab, `"Egg Timer": 1, "Egg Timer": 3, "Egg Timer": -4, "Pocket Watch": 2`)
  expect bests_on_shelf(tab)[..3] == [1, 2, none]
}

test "a win keeps the scores on both sides of one that another tab has spoiled" {
  set_time_limit(120s)
  bad = unreadable[each(0..unreadable.size)]
  tab = open_game()
  save(tab, `"Pocket Watch": 2, "Alarm Clock": ` + bad + `, "Cuckoo Clock": 3`)
  play_through(tab, [1])
  expect bests_on_shelf(tab)[..4] == [1, 2, none, 3]
}

test "text that can't be read at all gives no scores, and the next win is saved" {
  text = each("", `{"fewest_slips": {"Orrery": 4`, `{"fewest_slips": [4]}`, "[]")
  tab = open_game()
  tab.store(:local, "records", text)
  expect bests_on_shelf(tab).all(slips => slips is none)
  tab.press("escape")
  play_through(tab, [1])
  expect bests_on_shelf(tab)[0] == 1 and tab.stored(:local, "records.unread") == text
}

test "the page opens on the first clock that has no score, or on the Egg Timer if all have one" {
  tab = open_game()
  save(tab, `"Egg Timer": 1, "Alarm Clock": 2`)
  tab.reload()
  expect text_of(tab, "h2") == "Pocket Watch"
  save(tab, clocks.all.map(clock => "{json.quote(clock.name)}: 5").join(", "))
  expect bests_on_shelf(tab) == List.filled(18, some(5))
  expect text_of(tab, "main h2") == "Egg Timer"
}

test "records that can't be read are passed over" {
  tab = open_game()
  save(tab, `"Egg Timer": -4`)
  tab.reload()
  expect text_of(tab, "h2") == "Egg Timer"
}

test "a score that can't be read leaves the others on the shelf, through the next save too" {
  set_time_limit(120s)
  bad = each("-4", `"two"`)
  tab = open_game()
  scores = `"Egg Timer": 1, "Pocket Watch": 2, "Alarm Clock": ` + bad
  save(tab, scores)
  tab.reload()
  expect text_of(tab, "h2") == "Alarm Clock"
  tab.click("Clocks")
  expect text_of(tab, ".summary").starts_with("2 of 18 oiled in par.")
  tab.press("escape")
  play_through(tab, [2, 1])
  tab.reload()
  tab.click("Clocks")
  expect text_of(tab, ".summary").starts_with("3 of 18 oiled in par.")
}

test "with par saved for the first twelve clocks, the page opens on the Kitchen Clock" {
  tab = open_game()
  scores = `"Egg Timer": 1, "Pocket Watch": 2, "Alarm Clock": 2, "Cuckoo Clock": 1, `
    + `"Mantel Clock": 3, "Ship's Clock": 2, "Calendar Clock": 3, "Carriage Clock": 3, `
    + `"Station Clock": 3, "Grandfather Clock": 4, "Tower Clock": 4, "Orrery": 4`
  save(tab, scores)
  tab.reload()
  expect text_of(tab, "h2") == "Kitchen Clock"
  tab.click("Clocks")
  expect text_of(tab, ".summary").starts_with("12 of 18 oiled in par.")
}
