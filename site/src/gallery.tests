import test_tabs { css, open_tab, role, wait }
import ./child { draw }
import ./shapes { stairs }

with test_tabs

test "a borrowed star is drawn, and then gets its cards" {
  tab = open_tab("/")
  expect tab.is_visible("Draw here!")
  tab.click("Star")
  wait(500ms)
  expect tab.texts(role(:status)) == ["I'm watching…"] and not tab.is_visible("Draw here!")
  wait(1s)
  expect tab.count(css(".slip")) == 4 and tab.value("the degrees of move 2") == "144"
}

test "a second example replaces one that's half drawn" {
  tab = open_tab("/")
  tab.click("Spiral")
  wait(500ms)
  tab.click("Star")
  wait(1500ms)
  expect tab.count(css(".slip")) == 4 and tab.value("the degrees of move 2") == "144"
}

test "the child's own line replaces one that's half drawn" {
  tab = open_tab("/")
  tab.click("Spiral")
  wait(500ms)
  draw(tab, stairs())
  wait(1500ms)
  expect tab.count(css(".slip")) == 6 and tab.value("the steps of move 1") == "30"
}

test "the tortoise notices that a spiral grows" {
  tab = open_tab("/")
  tab.click("Spiral")
  wait(1500ms)
  expect tab.has_text(role(:status), "Your pattern grows each time! It takes just 3 cards.")
  expect tab.texts(css(".curve .before")) == ["Walk", "curving", "each time"]
}
