// The page as a whole. README.md says where each of its parts is tested.
import test_tabs { css }
import ./player { await_answer, obey_mother, open_page, open_with_egg, picture, text_of }

with test_tabs

test "the first dragon in README.md hatches as it says, and so does the better one" {
  set_time_limit(120s)
  tab = open_page()
  tab.press("right")
  expect text_of(tab, ".forecast") == "Tonight: 3 heat for the left wing."
  for _ in 0..10 { tab.press("r") }
  tab.click("Hatch the egg")
  expect picture(tab) == "Obwick the Lopsided, a dragon that walks."
  expect tab.is_visible("My left wing is enormous.")

  await_answer()
  tab.click("Try again from day 3")
  for _ in 3..=10 {
    obey_mother(tab)
    tab.press("r")
  }

  tab.click("Hatch the egg")
  expect tab.count(css(".wishes .granted")) == 3
}

test "random clicking never breaks the page" {
  set_time_limit(120s)
  open_with_egg(each("", "E---------")).run_random_steps(30)
}
