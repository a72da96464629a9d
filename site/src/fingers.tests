// Pinches, and other touches with several fingers.
import random
import test_tabs { BrowserTab, css, wait }
import ./helpers { action, aim_of, open_game, open_stage }

with test_tabs

test "neither a second finger nor an interrupted touch tosses" {
  (tab, _) = open_stage()
  tab.finger_down(action, 300.0, 200.0)
  tab.finger_down(action, 800.0, 200.0, finger: 2)
  wait(1s)
  tab.finger_up(finger: 2)
  expect aim_of(tab) == "180, 380"
  tab.cancel_touch()
  expect aim_of(tab) == "180, 380" and tab.is_visible("8 tosses left")
  tab.finger_down(action, 350.0, 200.0)
  wait(1s)
  tab.finger_up()
  expect tab.is_visible("7 tosses left")
}

fn open_on_a_phone() -> (BrowserTab, F64) {
  tab = open_game()
  tab.resize(390, 844)
  wait(500ms)
  (tab, tab.bounding_box(action).height)
}

fn expect_just_the_next_drag_to_toss(tab: BrowserTab) {
  expect aim_of(tab) == "180, 380" and tab.is_visible("8 tosses left")
  tab.finger_down(action, 60.0, 150.0)
  wait(1s)
  tab.finger_up()
  expect tab.is_visible("7 tosses left")
}

type Pinch = in_the_sky | dragging_on | from_a_blanket

test "a pinch neither aims nor tosses, and the next drag does" {
  pinch = each(Pinch.all)
  (tab, height) = open_on_a_phone()
  if pinch == :from_a_blanket {
    tab.finger_down(action, 95.0, height - 30.0)
  } else {
    tab.finger_down(action, 220.0, 150.0)
  }

  tab.finger_down(action, 170.0, 150.0, finger: 2)
  tab.finger_move(action, 340.0, 120.0)
  tab.finger_move(action, 100.0, 180.0, finger: 2)
  wait(500ms)
  tab.finger_up(finger: 2)
  if pinch == :dragging_on {
    tab.finger_move(action, 300.0, 100.0)
    wait(1s)
  }

  tab.finger_up()
  expect_just_the_next_drag_to_toss(tab)
}

// Each gesture lasts until its last finger lifts, and has two down at some point.
test "no gesture with several fingers aims or tosses, however they come, move and go" {
  set_time_limit(5m)
  var rng = random.new(1)
  (tab, height) = open_on_a_phone()
  for gesture in 0..15 {
    var down: List<Int> = []
    for step in 0..9 {
      finger = if step < 2 { step + 1 } else { 1 + rng.below(3) }
      (x, y) = (20.0 + 350.0 * rng.float(), (0.02 + 0.96 * rng.float()) * height)
      if not down.has(finger) {
        tab.finger_down(action, x, y, finger: finger)
        down.push(finger)
      } else if down.size == 1 or rng.below(2) == 0 {
        tab.finger_move(action, x, y, finger: finger)
      } else {
        tab.finger_up(finger: finger)
        down.retain(other => other != finger)
      }

      if rng.below(2) == 0 { wait(500ms) }
      if step > 0 {
        expect (gesture, step, aim_of(tab)) == (gesture, step, "180, 380")
      }
    }

    rng.shuffle(edit down)
    for finger in down { tab.finger_up(finger: finger) }
    expect tab.is_visible("8 tosses left")
  }

  expect_just_the_next_drag_to_toss(tab)
}

test "a pinch with one finger off the picture doesn't toss either" {
  set_time_limit(120s)
  (other, is_sky_first) = (css(each(".coach", ".blanket-1")), each(false, true))
  (tab, _) = open_on_a_phone()
  if is_sky_first { tab.finger_down(action, 220.0, 150.0) }
  tab.finger_down(other, 40.0, 20.0, finger: 2)
  if not is_sky_first { tab.finger_down(action, 220.0, 150.0) }
  tab.finger_move(action, 340.0, 180.0)
  tab.finger_move(other, 2.0, 40.0, finger: 2)
  wait(500ms)
  for finger in [2, 1] { tab.finger_up(finger: finger) }
  expect_just_the_next_drag_to_toss(tab)
}

test "two fingers call off a drag with the mouse" {
  (tab, _) = open_on_a_phone()
  tab.point_at(action, 300.0, 150.0)
  tab.pointer_down()
  wait(1s)
  for finger in [1, 2] {
    tab.finger_down(action, 100.0 * F64(finger), 200.0, finger: finger)
  }

  for finger in [1, 2] { tab.finger_up(finger: finger) }
  tab.pointer_up()
  expect_just_the_next_drag_to_toss(tab)
}

test "a finger that only rests off the picture doesn't stop a drag" {
  (tab, _) = open_on_a_phone()
  tab.finger_down(css(".coach"), 20.0, 20.0, finger: 2)
  expect_just_the_next_drag_to_toss(tab)
}

test "fingers that were on the picture as it went don't stop a later drag" {
  (tab, _) = open_on_a_phone()
  for finger in [1, 2] {
    tab.finger_down(action, 100.0 * F64(finger), 200.0, finger: finger)
  }

  tab.store(:local, "load", `{"season":[]}`)
  for finger in [1, 2] { tab.finger_up(finger: finger) }
  tab.click("Pay $100 and dig")
  expect_just_the_next_drag_to_toss(tab)
}
