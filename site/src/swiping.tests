// Scrolls the cards with a finger, on a phone.
import random
import test_tabs { BoundingBox, BrowserTab, becomes_true, css, open_blank_tab, role, wait }
import ./child { deck_on }

with test_tabs

const stairs_said = "Repeat 12 [Walk 26, Turn 90 left, Walk 20, Turn 90 right]"
const slider = "Slide the steps of move 1"

fn open_on_phone() -> BrowserTab {
  tab = open_blank_tab()
  tab.add_touch_screen()
  tab.visit("/")
  tab.set_frame_rate(4)
  tab.resize(360, 740)
  tab.click("Stairs")
  wait(1500ms)
  tab.scroll_by(css(".speech"), 0.0, 250.0)
  wait(500ms)
  tab
}

test "a swipe up from a slider scrolls the page, and changes nothing" {
  set_time_limit(120s)
  tab = open_on_phone()
  expect deck_on(tab) == stairs_said
  box = tab.bounding_box(slider)
  tab.finger_down(slider, 270.0 - box.x, 14.0)
  tab.finger_move(slider, 270.0 - box.x, 14.0 - 150.0)
  tab.finger_up()

  // Chromium scrolls on another thread, and how far varies with how busy it is.
  expect becomes_true(5s, () => tab.bounding_box(slider).y < box.y - 30.0)
  expect deck_on(tab) == stairs_said and tab.value(slider) == "26"
  expect tab.has_text(role(:status), "I found your pattern!")
  tab.click("Undo")
  expect tab.is_visible("Draw here!")
}

const page = css(".page")

fn wait_until_still(tab: BrowserTab) {
  loop {
    top = tab.bounding_box(page).y
    wait(300ms)
    if tab.bounding_box(page).y == top { return }
  }
}

test "no swipe up or down changes anything, wherever it begins and however crooked it is" {
  set_time_limit(300s)
  tab = open_on_phone()

  // A change would also end the walk, and leave nothing to redo.
  tab.click("Grow move 1")
  tab.click("Twin turn 4")
  tab.click("Undo")
  tab.click("Walk again")
  tab.click("Pause")
  before = tab.screen()
  cards = tab.bounding_box(css(".cards"))
  first = cards.y - tab.bounding_box(page).y
  var dice = random.new(1)
  for row in 0..cards.height.to_int_clamped() / 12 {
    (x, y) = (20.0 + 320.0 * dice.float(), first + 12.0 * (F64(row) + dice.float()))

    // The point is brought between the picture and the tray.
    tab.scroll_by(css(".stage"), 0.0, tab.bounding_box(page).y + y - 450.0)
    wait_until_still(tab)

    // A "move" button is there to be dragged.
    spot = BoundingBox { x, y: tab.bounding_box(page).y + y, width: 1.0, height: 1.0 }
    if tab.bounding_boxes(css(".grip")).any(grip => grip.overlaps(spot)) { continue }

    // A finger may roll to one side as it lands, and go off at a slant.
    (roll, slant) = (20.0 * dice.float() - 10.0, 160.0 * dice.float() - 80.0)
    tab.finger_down(page, x, y)
    tab.finger_move(page, x + roll, y)
    tab.finger_move(page, (x + slant).clamp(5.0, 355.0), y + [-150.0, 150.0][dice.below(2)])
    tab.finger_up()
    expect tab.screen() == before
  }
}

test "a tap on a slider sets its number, even a slow one, and so does a drag, as it goes" {
  set_time_limit(120s)
  tab = open_on_phone()
  (width, steps) = (tab.bounding_box(slider).width, "the steps of move 1")
  tab.finger_down(slider, width / 2.0, 14.0)
  wait(each(50ms, 1s))
  tab.finger_up()
  expect 148 <= (tab.value(steps).to_int() else 0) <= 152

  // This one ends far below the slider.
  tab.finger_down(slider, 100.0, 14.0)
  tab.finger_move(slider, width + 5.0, 20.0)
  expect tab.value(steps) == "300"
  tab.finger_move(slider, -5.0, 100.0)
  tab.finger_up()
  expect tab.value(steps) == "0"
  tab.click("Undo")
  expect deck_on(tab) == stairs_said
}

test "after a swipe, the slider still answers to the keys and to a tap" {
  set_time_limit(120s)
  tab = open_on_phone()
  tab.finger_down(slider, 240.0, 14.0)
  tab.finger_move(slider, 240.0, -60.0)
  tab.finger_up()
  tab.press_in(slider, "right")
  expect tab.value("the steps of move 1") == "27"
  tab.tap(slider)
  expect 148 <= (tab.value("the steps of move 1").to_int() else 0) <= 152
}
