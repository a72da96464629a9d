import test_tabs { BrowserTab, css, wait }
import ./helpers {
  action, advice, aim, aim_of, numbers, open_game, open_stage, toss, wait_for_the_landing,
}
import ./rules/layouts { several }
import ./season_helpers { open_season, purse }
import ./skip_ahead { dig_up, open_on_day_five }

with test_tabs

test "dragging in the sky aims, and letting go tosses" {
  (tab, stage) = open_stage()
  tab.point_at(action, 200.0, 200.0)
  tab.pointer_down()

  // Halfway up is 335 centimeters, which is 230 above the shovel.
  tab.point_at(action, 400.0, stage.path() / 2.0)
  wait(1s)
  expect tab.value("Where to stand") == "400" and tab.value("How high") == "230"
  tab.point_at(action, 1199.0, -5.0)
  expect tab.value("Where to stand") == "1040" and tab.value("How high") == "500"
  tab.pointer_up()
  expect tab.is_visible("7 tosses left")
}

test "a quick tap only moves the aim" {
  (tab, _) = open_stage()
  tab.point_at(action, 600.0, 200.0)
  tab.pointer_down()
  tab.pointer_up()
  expect tab.value("Where to stand") == "600" and tab.is_visible("8 tosses left")
}

test "sliding down to the blankets puts the aim back, and so does Escape" {
  (tab, stage) = open_stage()
  tab.point_at(action, 150.0, 200.0)
  tab.pointer_down()
  wait(1s)
  expect advice(tab).starts_with("Let go to toss")
  tab.point_at(action, 150.0, stage.row_top() + 20.0)
  tab.pointer_up()
  expect aim_of(tab) == "180, 380" and tab.is_visible("8 tosses left")

  aim(tab, 300, 200)
  tab.point_at(action, 900.0, 200.0)
  tab.pointer_down()
  tab.press("escape")
  tab.pointer_up()
  expect aim_of(tab) == "300, 200" and tab.is_visible("8 tosses left")
}

type Ending = let_go | slide_down | escape | interrupt | leave_the_window

fn end_the_drag(tab: BrowserTab, stage: Frame, ending: Ending) {
  match ending {
    :let_go => {}
    :slide_down => tab.finger_move(action, 500.0, stage.row_top() + 20.0)
    :escape => tab.press("escape")
    :interrupt => return tab.cancel_touch()
    :leave_the_window => {
      tab.hide()
      tab.show()
    }
  }

  tab.finger_up()
}

test "however a drag ends, its aim is kept if it made a toss, and is otherwise put back" {
  (ending, tosses_by_key) = (each(Ending.all), each(false, true))
  (tab, stage) = open_stage()
  aim(tab, 300, 200)
  tab.finger_down(action, 700.0, 100.0)
  tab.finger_move(action, 400.0, stage.path() / 2.0)
  wait(1s)
  if tosses_by_key { tab.press("space") }
  end_the_drag(tab, stage, ending)
  wait_for_the_landing(tab)
  if tosses_by_key or ending == :let_go {
    expect aim_of(tab) == "400, 230" and tab.is_visible("7 tosses left")
  } else {
    expect aim_of(tab) == "300, 200" and tab.is_visible("8 tosses left")
  }
}

test "Space during a drag tosses from where the pointer is" {
  (tab, _) = open_stage()
  tab.point_at(action, 300.0, 200.0)
  tab.pointer_down()
  tab.press("space")
  tab.pointer_up()
  wait(5s)
  expect tab.value("Where to stand") == "300" and tab.is_visible("7 tosses left")
}

test "a pointer that's held through another toss doesn't toss again" {
  (tab, _) = open_stage()
  tab.point_at(action, 200.0, 200.0)
  tab.pointer_down()
  tab.press_in("Toss blanket 1", "enter")
  wait(6s)
  tab.pointer_up()
  expect tab.is_visible("7 tosses left")
}

test "a drag that's held into a new load doesn't bring the last load's aim with it" {
  (tab, _) = open_stage()
  aim(tab, 1040, 500)
  tab.point_at(action, 600.0, 200.0)
  tab.pointer_down()
  tab.press_in("Diggings", "enter")
  wait(1s)
  tab.press_in(css(".digging-gulch"), "enter")
  tab.press("escape")
  tab.pointer_up()
  expect aim_of(tab) == "180, 380" and tab.is_visible("8 tosses left")
}

test "pressing a blanket in the picture chooses it" {
  (tab, stage) = open_stage()
  toss(tab)
  tab.point_at(action, 830.0, stage.row_top() + 20.0)
  tab.pointer_down()
  tab.pointer_up()
  expect tab.is_visible("Toss blanket 5")
}

test "a drag that's held into a new season neither aims nor tosses there" {
  tab = open_game()
  aim(tab, 300, 200)
  tab.point_at(action, 600.0, 200.0)
  tab.pointer_down()
  wait(1s)
  tab.press_in("Diggings", "enter")
  tab.press_in("Start a season", "enter")
  tab.pointer_up()
  tab.click("Pay $100 and dig")
  expect purse(tab) == 400 and aim_of(tab) == "180, 380" and tab.is_visible("8 tosses left")
}

test "a tool's key calls off a drag, so that letting go doesn't toss another blanket" {
  tab = open_on_day_five()
  dig_up(tab, [[], several(2, :gold, 14)], tosses: 1)
  tab.point_at(action, 900.0, 100.0)
  tab.pointer_down()
  wait(1s)
  tab.press("b")
  tab.pointer_up()
  expect numbers(tab, ".blanket-1 .count") == [2]
  expect aim_of(tab) == "180, 380" and tab.is_visible("7 tosses left")
}

test "a tool's button calls off a drag too" {
  tab = open_season()
  tab.click("Buy the broom")
  tab.click("Pay $100 and dig")
  toss(tab)
  tab.click(css(".blanket-3"))
  was = numbers(tab, ".blanket .count")
  tab.point_at(action, 900.0, 100.0)
  tab.pointer_down()
  wait(1s)
  expect aim_of(tab) != "180, 380"
  tab.press_in("Broom", "enter")
  tab.pointer_up()
  expect numbers(tab, ".blanket .count") == [was[0], was[1] + was[2], 0, was[3], was[4], was[5]]
  expect aim_of(tab) == "180, 380" and tab.is_visible("7 tosses left")
}
