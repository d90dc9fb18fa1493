import test_tabs { BrowserTab, css, open_blank_tab, wait }
import ./child { draw, open_paper, tortoise_of, trail_of, view_of }
import ./shapes { stairs }

with test_tabs

fn watch_stairs() -> BrowserTab {
  tab = open_paper(frame_rate: 10)
  draw(tab, stairs())
  tab
}

test "the tortoise walks off the paper, and the view draws back to keep it in sight" {
  set_time_limit(120s)
  tab = watch_stairs()
  expect tab.is_visible("Repeat 1 of 12") and view_of(tab) == [-10.0, -10.0, 260.0, 200.0]
  wait(400ms)
  (x, y, bearing) = tortoise_of(tab)
  expect 45 < x < 70 and y == 150 and bearing == 90
  expect trail_of(tab) == [[(x, y)]]

  wait(20s)
  expect tab.is_visible("Repeat 12 of 12") and tortoise_of(tab) == (400, -90, 90)
  expect view_of(tab) is [left, top, width, _]
    and left < 0.0
    and top < -90.0
    and left + width > 400.0
}

fn is_in_sight(tab: BrowserTab) -> Bool {
  (x, y, _) = tortoise_of(tab)
  view_of(tab) is [left, top, width, height]
    and left <= F64(x) <= left + width
    and top <= F64(y) <= top + height
}

test "the view follows the tortoise on its very first walk" {
  tab = watch_stairs()
  tab.type("the steps of move 1", "300")
  tab.click("Walk again")
  wait(4500ms)
  expect tortoise_of(tab).0 > 260 and is_in_sight(tab)
}

test "the tortoise is in sight all the way, whichever walk is long and whichever way it goes" {
  set_time_limit(120s)
  tab = watch_stairs()
  tab.type("Slide the repeats", "2")
  tab.type("Slide the starting direction", each("0", "135", "270"))
  tab.type("Slide the steps of move {each(1, 3)}", "300")
  tab.click("Walk again")
  while not tab.is_visible("Walk again") {
    expect is_in_sight(tab)
    wait(500ms)
  }
}

test "Pause holds the tortoise still, and Walk again starts it over" {
  tab = watch_stairs()
  wait(2s)
  tab.click("Pause")
  paused_at = tortoise_of(tab)
  wait(2s)
  expect tortoise_of(tab) == paused_at
  tab.click("Skip to the end")
  tab.click("Walk again")
  expect tab.is_visible("Repeat 1 of 12")

  // A stair takes about a second and a half.
  wait(2500ms)
  expect tab.is_visible("Repeat 2 of 12")
}

test "Hurry gets there in a few seconds" {
  tab = watch_stairs()
  tab.click("Hurry")
  wait(3s)
  expect tab.is_visible("Walk again")
}

test "a line that's drawn while the view is far away lands on the paper" {
  tab = watch_stairs()
  tab.click("Skip to the end")
  wait(3s)
  draw(tab, stairs().reversed())
  tab.click("Skip to the end")
  expect trail_of(tab)[0] == [(160, 90), (130, 90)]
}

test "someone who wants less motion gets the whole trail at once" {
  tab = open_blank_tab()
  tab.set_reduced_motion(true)
  tab.visit("/")
  draw(tab, stairs())
  expect tab.count(css(".trail path")) == 12
}
