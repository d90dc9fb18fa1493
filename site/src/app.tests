import test_tabs { css, open_blank_tab, open_tab, role, wait }
import ./child { begin_drawing, corners_of, deck_on, draw, picture, trail_of }
import ./geometry { Point, paper }
import ./shapes { arches, centered, flourish, heart, on_grid, oval, sampled, stairs, through }

with test_tabs

test "a staircase is carried on past where the child stopped" {
  tab = open_tab("/")
  draw(tab, stairs())
  tab.click("Skip to the end")
  expect trail_of(tab) == List.filled_by(12, i => [150, 130].map(y => (70 + 30 * i, y - 20 * i)))
}

test "the tortoise says that a slow spiral shrinks, or that it grows and walks it off the paper" {
  tab = open_tab("/")
  draw(tab, on_grid("U140 R130 D120 L110 U100 R90", start: Point { x: 50.0, y: 160.0 }))
  expect tab.has_text(role(:status), "Your pattern shrinks! It takes 4 cards.")
  draw(
    tab,
    on_grid(
      "U80 R85 D90 L95 U100 R105 D110 L115 U120 R125",
      start: paper.middle() + Point { x: -40.0, y: 40.0 },
    ),
  )
  expect tab.has_text(role(:status), "Your pattern grows each time! It takes just 4 cards.")
  tab.click("Skip to the end")
  expect trail_of(tab).last()?.last() is some((x, y))
    and not paper.holds(Point { x: F64(x), y: F64(y) })
}

test "a closed oval sends the tortoise round and round, until it's helped to escape" {
  tab = open_tab("/")
  draw(tab, oval(120.0, 100.0, 15.0, 375.0).chunks(10).map(chunk => chunk[0]))
  expect tab.has_text(role(:status), "they send me round and round")
  tab.click("Skip to the end")
  expect trail_of(tab).all(round => round.all(is_on_paper))
  tab.click("Help me escape")
  tab.click("Skip to the end")
  expect trail_of(tab).last()?.last() is some(end) and not is_on_paper(end)
}

test "a triangle that's drawn twice stays where it was drawn, until it's helped to escape" {
  tab = open_tab("/")
  corners = [(80.0, 120.0), (80.0, 60.0), (160.0, 120.0)]
  draw(tab, through(corners.repeat(2) + [corners[0]]))
  expect tab.has_text(role(:status), "just 8 cards, but they send me round and round")
  tab.click("Skip to the end")
  expect trail_of(tab).size == 6
  for round in trail_of(tab) {
    for i, (x, y) in round {
      expect through([corners[(i + 1) % 3]])[0].distance_to(Point { x: F64(x), y: F64(y) }) <= 3.0
    }
  }

  tab.click("Help me escape")
  tab.click("Skip to the end")
  expect trail_of(tab).last()?.any(corner => not is_on_paper(corner)) == true
}

test "a tight zigzag walks off the paper with no help" {
  tab = open_tab("/")
  draw(tab, through(List.filled_by(13, i => (40.0 + 7.0 * F64(i), 130.0 - 70.0 * F64(i % 2)))))
  expect tab.has_text(role(:status), "I found your pattern! It takes just 6 cards.")
  expect not tab.is_visible("Help me escape")
  tab.click("Skip to the end")
  expect trail_of(tab).last()?.last() is some((x, y)) and x > 240 and (y - 130).abs() <= 15
}

test "the page shows three arches as they were drawn, and copies a heart" {
  set_time_limit(120s)
  tab = open_tab("/")
  draw(tab, centered(sampled(arches([25.0, 25.0, 50.0].repeat(2)), 2.0, keeps_corners: true)))
  expect tab.has_text(role(:status), "I found your pattern! It takes just 8 cards.")
  round = [39, 39, 79].map(steps => "Walk {steps} curving 180 right, Turn 180 left")
  expect deck_on(tab) == "Repeat 6 [{round.join(", ")}]"
  draw(tab, centered(sampled(heart(), 2.0)))
  expect tab.has_text(role(:status), "I'll copy your line") and tab.count(css(".repeat")) == 0
}

fn is_on_paper(corner: (Int, Int)) -> Bool {
  paper.holds(Point { x: F64(corner.0), y: F64(corner.1) })
}

test "each repeat has another color than the one before" {
  tab = open_tab("/")
  draw(tab, stairs())
  tab.click("Skip to the end")
  colors = List.filled_by(12, i => tab.attribute(css(".trail path:nth-child({i + 1})"), "stroke"))
  for i in 1..12 { expect colors[i] != colors[i - 1] }
}

test "the right button doesn't draw" {
  tab = open_tab("/")
  tab.right_click(picture)
  expect tab.has_text(role(:status), "Draw me the start of a pattern")
}

test "a tap leaves the picture as it was, and gets a hint that soon goes" {
  tab = open_tab("/")
  tab.set_frame_rate(4)
  draw(tab, stairs())
  before = tab.attribute(css(".sketch"), "d")
  draw(tab, through([(50.0, 50.0), (54.0, 50.0)]))
  expect tab.attribute(css(".sketch"), "d") == before
  expect tab.has_text(role(:status), "too short")
  wait(4100ms)
  expect tab.has_text(role(:status), "I found your pattern!")
}

test "Escape drops the line that's being drawn" {
  tab = open_tab("/")
  begin_drawing(tab, flourish())
  expect tab.count(css(".sketch")) == 1
  tab.press("escape")
  tab.pointer_up()
  expect tab.count(css(".sketch")) == 0
}

test "a second finger doesn't draw, and an interrupted touch is dropped" {
  tab = open_blank_tab()
  tab.add_touch_screen()
  tab.visit("/")
  tab.finger_down(picture, 20.0, 20.0)
  tab.finger_down(picture, 200.0, 150.0, finger: 2)
  tab.finger_move(picture, 120.0, 20.0)
  tab.finger_move(picture, 200.0, 100.0, finger: 2)
  tab.finger_up(finger: 2)
  expect corners_of(tab, ".sketch.fresh").all(((_, y)) => y == 20)
  expect corners_of(tab, ".sketch.fresh").last() == (120, 20)
  tab.cancel_touch()
  expect tab.count(css(".sketch")) == 0
}

test "the page fits a phone, and the picture stays in sight while the last card is changed" {
  tab = open_tab("/")
  tab.resize(360, 740)
  tab.click("Towers")
  wait(1500ms)
  tab.click("Raise the degrees of move 8")
  expect not tab.overflows_horizontally(css("html"))
    and not tab.overflows_horizontally(css("section"))
  expect tab.bounding_box(picture).y == 0.0
}

test "pressing things at random does no harm" {
  set_time_limit(120s)
  tab = open_tab("/")
  tab.set_frame_rate(4)
  tab.click(each("Maze", "Flower", "Start with cards"))
  wait(1500ms)
  tab.run_random_steps(60)
}
