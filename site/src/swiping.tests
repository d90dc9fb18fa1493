// Scrolls the cards with a finger, on a phone.
import test_tabs { BrowserTab, css, open_blank_tab, role, wait }
import ./child { deck_on }

with test_tabs

const stairs_said = "Repeat 12 [Walk 26, Turn 90 left, Walk 20, Turn 90 right]"
const slider = "Slide the steps of move 1"

fn open_stairs() -> BrowserTab {
  tab = open_blank_tab()
  tab.add_touch_screen()
  tab.visit("/")
  tab.set_frame_rate(4)
  tab.resize(360, 740)
  tab.click("Stairs")
  wait(1500ms)
  tab.scroll_by(css(".speech"), 0.0, 250.0)
  wait(500ms)
  tab
}

test "a swipe up from a slider scrolls the page, and changes nothing" {
  set_time_limit(120s)
  tab = open_stairs()
  expect deck_on(tab) == stairs_said
  box = tab.bounding_box(slider)
  tab.finger_down(slider, 270.0 - box.x, 14.0)
  tab.finger_move(slider, 270.0 - box.x, 14.0 - 150.0)
  tab.finger_up()
  expect tab.bounding_box(slider).y < box.y - 100.0
  expect deck_on(tab) == stairs_said and tab.value(slider) == "26"
  expect tab.has_text(role(:status), "I found your pattern!")
  tab.click("Undo")
  expect tab.is_visible("Draw here!")
}
