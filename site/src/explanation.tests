import test_tabs { css, open_tab, role }
import ./child { deck_on, draw, open_paper }
import ./geometry { Point }
import ./shapes { centered, flourish, on_grid, through }

with test_tabs

test "the tortoise shows what it measured, and that shorter recipes didn't fit" {
  tab = open_tab("/")
  draw(tab, through([
    (20.0, 150.0), (62.0, 150.0), (62.0, 130.0), (100.0, 130.0), (100.0, 110.0), (140.0, 110.0),
  ]))

  // The working out is about the line, so changing a card doesn't alter it.
  tab.click("Raise the steps of move 1")
  tab.click("How did you know?")
  expect tab.count(css(".piece")) == 5
  expect tab.texts(css(".roundings span")) == ["42, 38, 40", "90, 90", "20, 20", "90, 90"]
  expect tab.texts(css(".roundings b")) == ["Walk 40", "Turn 90° left", "Walk 20", "Turn 90° right"]
  expect tab.texts(css(".won b")) == ["6 cards"]
  expect tab.count(css(".misfit")) == tab.count(css(".rivals li")) - 1
  tab.press("escape")
  expect tab.count(role(:dialog)) == 0
}

test "a shorter recipe that misses the growth is shown as losing for that" {
  tab = open_tab("/")
  draw(tab, on_grid("U40 R50 D50 L50 U60 R50", start: Point { x: 60.0, y: 100.0 }))
  tab.click("How did you know?")
  expect tab.texts(css(".rivals b")) == ["4 cards", "6 cards"]
  expect tab.texts(css(".rivals span")) == ["Misses a change of size", "The winner!"]
}

test "a shorter recipe that stays put is shown as losing for that" {
  tab = open_tab("/")
  draw(tab, on_grid("U80 R80 D80 L73 ".repeat(4), start: Point { x: 60.0, y: 130.0 }))
  tab.click("How did you know?")
  expect tab.texts(css(".rivals b")).first() == "6 cards"
  expect tab.texts(css(".rivals span")).first() == "Doesn't move along with it"
  expect tab.texts(css(".won b")) == ["10 cards"]
}

test "the tortoise says why it copied a line" {
  tab = open_tab("/")
  draw(tab, flourish())
  tab.click("How did you know?")
  expect tab.has_text(role(:dialog), "None of them fits") and tab.count(css(".won")) == 0
  tab.click("Close")
  draw(tab, through([(20.0, 90.0), (120.0, 90.0)]))
  tab.click("How did you know?")
  expect tab.has_text(role(:dialog), "I need to see something two or three times over.")
}

test "a round of eight walks keeps its long and short, and one of twelve is copied" {
  set_time_limit(120s)
  tab = open_paper()
  round = "U30 R15 D30 R15 U60 R15 D60 R15 "
  draw(tab, centered(on_grid(round.repeat(2))))
  towers = [30, 60].map(height => {
    "Walk {height}, Turn 90 right, Walk 15, Turn 90 right, "
      + "Walk {height}, Turn 90 left, Walk 15, Turn 90 left"
  })

  expect deck_on(tab) == "Repeat 6 [{towers.join(", ")}]" and tab.count(css(".slip")) == 18
  tab.click("How did you know?")
  expect tab.texts(css(".rivals b")).find("10 cards") is some(at)
    and tab.texts(css(".rivals span"))[at] == "Misses a change of size"
  tab.click("Close")
  draw(tab, centered(on_grid("{round}U90 R15 D90 R15 ".repeat(2))))
  expect tab.has_text(role(:status), "I'll copy your line. That takes 48 cards.")
}
