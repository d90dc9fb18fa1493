import test_tabs { css, open_tab, role, wait }
import ./child { draw, tortoise_of, trail_of }
import ./shapes { stairs, star, through }

with test_tabs

test "Undo brings back a line that was drawn over, and Redo takes it away again" {
  tab = open_tab("/")
  expect tab.is_disabled("Undo") and tab.is_disabled("New paper")
  draw(tab, stairs())
  draw(tab, star())
  tab.click("Undo")
  expect tab.value("the steps of move 1") == "30" and trail_of(tab).size == 12
  tab.press("ctrl+shift+z")
  expect tab.value("the degrees of move 2") == "144" and tab.is_disabled("Redo")
  tab.click("New paper")
  expect tab.is_visible("Draw here!") and tab.count(css(".slip")) == 0
  tab.press("ctrl+z")
  expect tab.value("the degrees of move 2") == "144"
}

test "several nudges to one card are undone together" {
  tab = open_tab("/")
  draw(tab, stairs())
  tab.click("Raise the repeats")
  for _ in 0..3 { tab.click("Raise the steps of move 1") }
  tab.click("Undo")
  expect tab.value("the steps of move 1") == "30" and tab.value("the repeats") == "13"
  tab.click("Raise the repeats")
  expect tab.is_disabled("Redo")
  tab.click("Put the cards back")
  expect tab.value("the repeats") == "12" and not tab.is_visible("Put the cards back")
}

test "New paper stops an example that's being drawn" {
  tab = open_tab("/")
  draw(tab, stairs())
  tab.click("Star")
  wait(300ms)
  tab.click("New paper")
  wait(1500ms)
  expect tab.is_visible("Draw here!")
}

test "a star goes round and round until it's helped to escape" {
  tab = open_tab("/")
  draw(tab, star())
  expect tab.has_text(role(:status), "round and round")
  tab.click("Help me escape")
  tab.click("Skip to the end")
  (x, y, _) = tortoise_of(tab)
  expect not (0 <= x <= 240 and 0 <= y <= 180) and not tab.is_visible("Help me escape")
}

test "a copied line can be repeated anyway" {
  tab = open_tab("/")
  draw(tab, through([(20.0, 100.0), (70.0, 100.0), (70.0, 90.0)]))
  tab.click("Repeat it anyway")
  tab.click("Skip to the end")
  expect trail_of(tab)[1] == [(70, 40), (60, 40)] and tab.value("the repeats") == "8"
  expect tab.has_text(role(:status), "These are your own 5 cards!")
}

test "the saved picture has the whole trail, even while the tortoise is still walking" {
  tab = open_tab("/")
  draw(tab, stairs())
  tab.click("Save picture")
  expect tab.downloads() is [file] and file.name == "tortoise-trail.svg"
  picture = tab.downloads()[0].text()
  expect picture.lines().count(line => line.starts_with("<path")) == 12
  expect picture.contains("d='M370 -70L400 -70M400 -70L400 -90'/>\n</svg>")
}

test "Start with cards gives a lone Start card, with the tortoise in the middle, and is one Undo" {
  tab = open_tab("/")
  tab.click("Start with cards")
  expect tab.count(css(".slip")) == 1 and tab.has_text(role(:status), "your own 1 card.")
  expect trail_of(tab) == [] and tortoise_of(tab) == (120, 90, 0)
  expect tab.count(css(".ideas button")) == 0 and tab.is_disabled("Save picture")
  tab.type("the starting direction", "45")
  expect tortoise_of(tab) == (120, 90, 45)
  tab.click("Undo")
  tab.click("Undo")
  expect tab.is_visible("Start with cards") and tab.is_disabled("Undo")
}
