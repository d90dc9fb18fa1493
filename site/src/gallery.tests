import test_tabs { css, open_tab, role, wait }
import ./child { deck_on, draw }
import ./shapes { stairs }

with test_tabs

test "a borrowed star is drawn, and then gets its cards" {
  tab = open_tab("/")
  expect tab.is_visible("Draw here!")
  tab.click("Star")
  wait(500ms)
  expect tab.texts(role(:status)) == ["I'm watching…"] and not tab.is_visible("Draw here!")
  wait(1s)
  expect tab.count(css(".slip")) == 4 and tab.value("the degrees of move 2") == "144"
}

test "a second example replaces one that's half drawn" {
  tab = open_tab("/")
  tab.click("Spiral")
  wait(500ms)
  tab.click("Star")
  wait(1500ms)
  expect tab.count(css(".slip")) == 4 and tab.value("the degrees of move 2") == "144"
}

test "the child's own line replaces one that's half drawn" {
  tab = open_tab("/")
  tab.click("Spiral")
  wait(500ms)
  draw(tab, stairs())
  wait(1500ms)
  expect tab.count(css(".slip")) == 6 and tab.value("the steps of move 1") == "30"
}

test "the tortoise notices that a spiral grows" {
  tab = open_tab("/")
  tab.click("Spiral")
  wait(1500ms)
  expect tab.has_text(role(:status), "Your pattern grows each time! It takes just 3 cards.")
  expect tab.texts(css(".curve .before")) == ["Walk", "curving", "each time"]
}

// README.md gives this as its example.
test "the star goes round and round, shows its working, and gets a new trail for a new number" {
  set_time_limit(120s)
  tab = open_tab("/")
  tab.click("Star")
  wait(1500ms)
  expect tab.value("the starting direction") == "18"
  expect deck_on(tab) == "Repeat 15 [Walk 116, Turn 144 right]"
  expect tab.has_text(role(:status), "round and round")
  tab.click("How did you know?")
  expect tab.texts(css(".roundings span")).first() == "121, 117, 109, 113, 121"
  expect tab.is_visible("I tried 10 recipes")
  tab.click("Close")
  tab.type("the degrees of move 2", "143")
  expect tab.has_text(role(:status), "New numbers, new trail!")
}

test "the curved examples get just these cards" {
  (example, facing, cards) = each(
    ("Spiral", "0", "Repeat 36 [Walk 12 curving 90 right each time 11 longer]"),
    ("Waves", "10", "Repeat 9 [Walk 39 curving 160 right, Walk 39 curving 160 left]"),
    ("Loops", "180", "Repeat 12 [Walk 88 curving 180 left, Walk 29 curving 180 left]"),
    ("Flower", "344", "Repeat 18 [Walk 75 curving 210 right, Turn 150 left]"),
  )
  tab = open_tab("/")
  tab.click(example)
  wait(1500ms)
  expect tab.value("the starting direction") == facing and deck_on(tab) == cards
}
