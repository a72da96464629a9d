import test_tabs { wait }
import ./helpers { action, aim, aim_of, open_stage, toss }

with test_tabs

test "dragging in the sky aims, and letting go tosses" {
  (tab, stage) = open_stage()
  tab.point_at(action, 200.0, 200.0)
  tab.pointer_down()

  // Halfway up is 335 centimeters, which is 230 above the shovel.
  tab.point_at(action, 400.0, stage.path() / 2.0)
  wait(1s)
  expect tab.value("Where to stand") == "400" and tab.value("How high") == "230"
  tab.point_at(action, 1199.0, -5.0)
  expect tab.value("Where to stand") == "1040" and tab.value("How high") == "500"
  tab.pointer_up()
  expect tab.is_visible("7 tosses left")
}

test "a quick tap only moves the aim" {
  (tab, _) = open_stage()
  tab.point_at(action, 600.0, 200.0)
  tab.pointer_down()
  tab.pointer_up()
  expect tab.value("Where to stand") == "600" and tab.is_visible("8 tosses left")
}

test "sliding down to the blankets calls off the toss" {
  (tab, stage) = open_stage()
  tab.point_at(action, 300.0, 200.0)
  tab.pointer_down()
  wait(1s)
  tab.point_at(action, 300.0, stage.row_top() + 20.0)
  tab.pointer_up()
  expect tab.is_visible("8 tosses left")
}

test "sliding down to the blankets puts the aim back, and so does Escape" {
  (tab, stage) = open_stage()
  tab.point_at(action, 150.0, 200.0)
  tab.pointer_down()
  wait(1s)
  tab.point_at(action, 150.0, stage.row_top() + 20.0)
  tab.pointer_up()
  expect aim_of(tab) == "180, 380" and tab.is_visible("8 tosses left")

  aim(tab, 300, 200)
  tab.point_at(action, 900.0, 200.0)
  tab.pointer_down()
  tab.press("escape")
  tab.pointer_up()
  expect aim_of(tab) == "300, 200" and tab.is_visible("8 tosses left")
}

test "neither a second finger nor an interrupted touch tosses" {
  (tab, _) = open_stage()
  tab.finger_down(action, 300.0, 200.0)
  tab.finger_down(action, 800.0, 200.0, finger: 2)
  wait(1s)
  tab.finger_up(finger: 2)
  tab.cancel_touch()
  expect tab.value("Where to stand") == "300" and tab.is_visible("8 tosses left")
  tab.finger_down(action, 350.0, 200.0)
  wait(1s)
  tab.finger_up()
  expect tab.is_visible("7 tosses left")
}

test "a pointer that's held through another toss doesn't toss again" {
  (tab, _) = open_stage()
  tab.point_at(action, 200.0, 200.0)
  tab.pointer_down()
  tab.press_in("Toss blanket 1", "enter")
  wait(6s)
  tab.pointer_up()
  expect tab.is_visible("7 tosses left")
}

test "pressing a blanket in the picture chooses it" {
  (tab, stage) = open_stage()
  toss(tab)
  tab.point_at(action, 830.0, stage.row_top() + 20.0)
  tab.pointer_down()
  tab.pointer_up()
  expect tab.is_visible("Toss blanket 5")
}
