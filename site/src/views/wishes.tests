import test_tabs
import ../player { open_cave, open_page, play, text_of }

with test_tabs

test "each wish has the hint for the nest that's showing" {
  set_time_limit(120s)
  tab = open_page(address: "/?dragon=----------caldera")
  expect text_of(tab, ".wishes small") == "Both wings 7+, tail 1+ | Needs 7+ heat | Needs 7+ heat"
  tab.click("Raise an egg")
  expect text_of(tab, ".wishes small")
    == "Both wings 4–6, tail 1+, horns 0–6 | Needs 4–6 heat | Needs 4–6 heat"
}

test "a wish's star lights once the body would grant it" {
  set_time_limit(120s)
  tab = open_cave()
  expect text_of(tab, ".wishes small").ends_with("Needs 4–6 heat")
  play(tab, "E--NN--SEE")
  expect text_of(tab, ".granted b") == ""
  play(tab, "-")
  expect text_of(tab, ".granted b") == "a dragon that flies"
  play(tab, "-")
  expect text_of(tab, ".granted b") == "a dragon that flies | a full-grown tail"
}
