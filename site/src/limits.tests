// The largest things that a child can do to the page.
import random
import test_tabs { css, open_tab, role, wait }
import ./child { begin_drawing, view_of }
import ./shapes { through }

with test_tabs

test "a scribble that goes on and on ends when the pencil runs out" {
  set_time_limit(120s)
  var dice = random.new(1)
  scribble =
    through(List.filled_by(90, _ => (90.0 + 70.0 * dice.float(), 60.0 + 70.0 * dice.float())))
  tab = open_tab("/")
  begin_drawing(tab, scribble + scribble[..10])
  expect tab.has_text(role(:status), "I'll copy your line")
  cards = tab.count(css(".slip"))
  tab.pointer_up()
  wait(300ms)
  expect tab.count(css(".slip")) == cards and not tab.is_visible("Repeat it anyway")
}

test "the largest numbers still give a whole trail, and it's in view" {
  set_time_limit(120s)
  tab = open_tab("/")
  tab.click("Towers")
  wait(1500ms)
  tab.type("Slide the repeats", "360")
  tab.type("Slide the steps of move 1", "300")
  tab.type("Slide the growth of move 1", "60")
  tab.type("Slide the growth of move 5", "0")
  wait(2s)

  // The first walk alone climbs 360 × 300 + 60 × (359 × 360 / 2) steps, or nearly four million.
  expect tab.count(css(".trail path")) == 360 and view_of(tab)[1] < -3_970_000.0
}
