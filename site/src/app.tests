import test_tabs
import ./helpers { open_game }
import ./skip_ahead { open_on_day_five }

with test_tabs

test "random clicks and keys break nothing" {
  set_time_limit(120s)
  open_game().run_random_steps(40)
}

test "random clicks and keys break nothing in a season" {
  set_time_limit(120s)
  open_on_day_five().run_random_steps(40)
}
