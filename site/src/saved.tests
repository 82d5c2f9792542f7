import test_tabs { BrowserTab }
import ./player {
  Save, await_answer, day_and_rolls, nest_named, open_cave, open_page, open_with_egg,
  open_with_save, picture, play, read_save, save_key, saved_moves, text_of, write_save,
}

with test_tabs

test "each nest keeps its egg, through a reload too, and Undo still works" {
  set_time_limit(120s)
  tab = open_cave()
  play(tab, "E-N")
  tab.click("Nest 1: Warm Hollow")
  tab.click("Crooked Ledge")
  play(tab, "S")
  tab.reload()
  expect picture(tab).contains("column 1, row 3")
  tab.click("Nest 2: Crooked Ledge")
  tab.click("Warm Hollow")
  expect day_and_rolls(tab) == "Day 2 of 10 | 3 rolls left"
  tab.click("Undo roll")
  expect picture(tab).ends_with("column 4, row 3, with its left wing underneath.")
}

// The other tests go through Save, so only this one spells out the text that players have.
test "a save that leaves out its nest or its roost opens, and is then written in full" {
  set_time_limit(120s)
  (before, after) = each(
    (`{"eggs": {"hollow": "E-"}}`, `{"nest":"hollow","eggs":{"hollow":"E-S"},"roost":[]}`),
    (`{"nest": "ledge"}`, `{"nest":"ledge","eggs":{"ledge":"S"},"roost":[]}`),
    (
      `{"eggs": {"ledge": "SE-"}, "roost": ["E----------hollow"]}`,
      `{"nest":"hollow","eggs":{"ledge":"SE-","hollow":"S"},"roost":["E----------hollow"]}`,
    ),
  )

  tab = open_page()
  tab.store(:local, save_key, before)
  tab.reload()
  play(tab, "S")
  expect tab.stored(:local, save_key) == after
}

test "a saved egg that breaks the rules is replaced by a new one" {
  set_time_limit(120s)
  expect open_with_egg("-NNNNN").is_visible("Day 1 of 10")
}

test "an unknown nest or a broken dragon in a save is passed over, and no dragon is dropped" {
  set_time_limit(120s)
  entries: List<Text> = ["E---hollow", "E----------hollow", "----------moon"]
  tab = open_with_save(Save(nest: "moon", eggs: [("hollow", "E-")], roost: entries))
  expect nest_named(tab) == "Nest 1: Warm Hollow" and tab.is_visible("Roost (1)")
  expect day_and_rolls(tab) == "Day 2 of 10 | 4 rolls left"
  expect picture(tab).ends_with("column 4, row 3, with its left wing underneath.")
  play(tab, "N")
  expect read_save(tab) == Save(eggs: [("hollow", "E-N")], roost: entries)
}

test "two tabs raise the same egg, and neither undoes the other's nights" {
  set_time_limit(120s)
  first = open_with_egg("E-")
  second = open_page()
  play(first, "--")
  play(second, "-")
  expect second.is_visible("Day 5 of 10") and first.is_visible("Day 5 of 10")
}

test "a yes to Restart isn't taken for an egg that was raised since, in another tab" {
  set_time_limit(120s)
  first = open_with_egg("E----------")
  first.click("Restart")
  second = open_page()
  second.click("Hatch the egg")
  second.click("Raise an egg")
  second.click("Set the egg down")
  play(second, "-E--NN--")
  first.click("Start again")
  expect second.is_visible("Day 6 of 10") and first.is_visible("Day 6 of 10")
}

// The tab shows an egg with one handling, and hasn't heard that another has been saved since.
fn open_stale_tab(shown: Str, saved_since: Str) -> BrowserTab {
  tab = open_with_egg(shown)
  await_answer()
  write_save(tab, Save(eggs: [("hollow", saved_since)]), is_heard: false)
  tab
}

test "a roll in a tab that was frozen doesn't erase the nights spent in another" {
  set_time_limit(120s)
  tab = open_stale_tab("E-", "E--NN--SEE-")
  play(tab, "N")
  tab.reload()
  expect tab.is_visible("Day 6 of 10")
}

test "whatever is done in a tab that missed a save, it keeps the newer egg and goes on from it" {
  set_time_limit(120s)
  (shown, clicks) = each(
    ("E-", "Roll north"),
    ("E-", "Rest for the night"),
    ("E-", "Undo night"),
    ("E-", "Restart, Start again"),
    ("E---", "Back to day 3, Go back"),
    ("E-", "Nest 1: Warm Hollow, Warm Hollow"),
    ("E----------", "Hatch the egg, Back to my egg"),
  )

  tab = open_stale_tab(shown, "E--NN--SEE-")
  for target in clicks.split_text(", ") { tab.click(target) }
  expect tab.screen().contains("had changed in another tab")
  tab.click("Roll west")
  expect saved_moves(tab) == "E--NN--SEE-W"
}

test "two tabs that hatch in different nests both keep their dragons" {
  set_time_limit(120s)
  first = open_with_save(Save(eggs: [("hollow", "E----------"), ("ledge", "SE----------")]))
  second = open_page()
  second.click("Nest 1: Warm Hollow")
  second.click("Crooked Ledge")
  first.click("Hatch the egg")
  second.click("Hatch the egg")
  first.click("Roost (2)")
  expect text_of(first, ".gallery small") == "Crooked Ledge · walks | Warm Hollow · walks"
}

test "the game goes on when nothing can be saved" {
  set_time_limit(120s)
  tab = open_with_egg("E---------")
  tab.set_storage_full(true)
  play(tab, "N-")
  tab.click("Hatch the egg")
  tab.click("Raise an egg")
  expect tab.is_visible("Day 1 of 10")
  play(tab, "E-N-S-N-S-N-S-N-")
  expect tab.is_visible("Day 9 of 10")
}
