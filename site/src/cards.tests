import test_tabs { BrowserTab, css, open_tab, role, wait }
import ./child { draw, open_stairs, trail_of }
import ./geometry { Point }
import ./shapes { Side, flourish, through, traced }

with test_tabs

// Reads each line of each card aloud, with its number.
fn read_cards(tab: BrowserTab, names: [Str]) -> List<Text> {
  (before, after) = (tab.texts(css(".dial .before")), tab.texts(css(".dial .after")))
  expect before.size == names.size
  List.filled_by(names.size, i => "{before[i]} {tab.value(names[i])} {after[i]}")
}

test "a staircase gets six cards" {
  tab = open_stairs()
  expect tab.texts(role(:status))
    == ["I found your pattern! It takes just 6 cards. Try changing a number."]
  expect tab.count(css(".slip")) == 6
  names = [
    "the starting direction",
    "the repeats",
    "the steps of move 1",
    "the degrees of move 2",
    "the steps of move 3",
    "the degrees of move 4",
  ]
  expect read_cards(tab, names) == [
    "Start facing 90 degrees",
    "Repeat 12 times",
    "Walk 30 steps grow",
    "Turn 90 degrees left",
    "Walk 20 steps grow",
    "Turn 90 degrees right",
  ]
}

test "a shrinking spiral says so, and walks backward once its steps run out" {
  tab = open_tab("/")
  draw(tab, through([
    (90.0, 130.0), (90.0, 70.0), (140.0, 70.0), (140.0, 110.0), (110.0, 110.0), (110.0, 90.0),
  ]))
  expect tab.has_text(role(:status), "Your pattern shrinks! It takes 4 cards.")
  tab.type("the repeats", "8")
  names = [
    "the starting direction",
    "the repeats",
    "the steps of move 1",
    "the growth of move 1",
    "the degrees of move 2",
  ]
  expect read_cards(tab, names)[2..4] == ["Walk 60 steps grow", "each time 10 steps shorter"]
  expect trail_of(tab)[5..].flat_map(corners => corners) == [(120, 90), (130, 90)]
}

test "each number and word on a card redraws the trail" {
  tab = open_stairs()
  tab.type("the repeats", "2")
  expect trail_of(tab).flat_map(corners => corners)
    == [(70, 150), (70, 130), (100, 130), (100, 110)]
  tab.click("Raise the steps of move 1")
  tab.type("Slide the steps of move 3", "5")
  expect trail_of(tab)[1] == [(102, 145), (102, 140)]
  tab.click("Move 4 goes right")
  expect trail_of(tab)[1] == [(40, 145), (40, 150)]
  tab.type("the degrees of move 2", "0")
  expect trail_of(tab)[1] == [(76, 119), (76, 114)]
  tab.type("the starting direction", "180")
  expect trail_of(tab)[1] == [(71, 186), (76, 186)]
  tab.click("Grow move 1")
  tab.click("Lower the growth of move 1")
  expect trail_of(tab)[1] == [(73, 186), (78, 186)]
  tab.click("Move 1 gets longer")
  expect trail_of(tab)[1] == [(69, 186), (74, 186)]
  tab.click("Grow move 1")
  expect trail_of(tab)[1] == [(71, 186), (76, 186)]
}

test "each control changes its own number or word, and nothing else on the cards" {
  set_time_limit(120s)
  tab = open_tab("/")
  arches = [30.0, 45.0, 60.0].map(length => Side { length, bend: 180.0, turn: 180.0 })
  draw(tab, traced(arches).map(point => point + Point { x: 40.0, y: 100.0 }))
  names = [
    "the starting direction",
    "the repeats",
    "the steps of move 1",
    "the degrees of move 1",
    "the growth of move 1",
    "the degrees of move 2",
  ]
  var lines = read_cards(tab, names)
  for i, name in names {
    lines[i] = lines[i].replace(tab.value(name), "{i + 2}")
    tab.type(name, "{i + 2}")
    expect read_cards(tab, names) == lines
  }

  for (i, button, line) in [
    (3, "Move 1 goes right", "curving 5 degrees left"),
    (4, "Move 1 gets longer", "each time 6 steps shorter"),
  ] {
    lines[i] = line
    tab.click(button)
    expect read_cards(tab, names) == lines
  }

  tab.click("Grow move 1")
  expect read_cards(tab, names[..4] + names[5..]) == lines[..4] + lines[5..]
}

test "the card that's being followed lights up" {
  tab = open_stairs()
  lit = css("[aria-current=step] .before")
  expect tab.texts(lit) == ["Walk"]
  wait(750ms)
  expect tab.texts(lit) == ["Turn"]
  tab.click("Skip to the end")
  expect tab.count(lit) == 0
}

test "a line with no repeat is copied, and has no Repeat card" {
  tab = open_tab("/")
  draw(tab, flourish())
  expect tab.has_text(
    role(:status),
    "I'll copy your line. That takes {tab.count(css(".slip"))} cards.",
  )
  expect tab.count(css(".repeat")) == 0 and tab.count(css(".grow")) == 0
  tab.click("Skip to the end")
  expect trail_of(tab) is [corners]
    and corners.size == 5
    and corners.last() is some((x, y))
    and (x - 200).abs() <= 1
    and (y - 160).abs() <= 1
}
