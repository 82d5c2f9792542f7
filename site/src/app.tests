// The page as a whole. README.md says where each of its parts is tested.
import test_tabs
import ./player { open_with_egg }

with test_tabs

test "random clicking never breaks the page" {
  set_time_limit(120s)
  open_with_egg(each("", "E---------")).run_random_steps(30)
}
