import test_tabs { open_tab, wait }

with test_tabs

const keys: List<Text> = ["", "0", "9", "-", ".", "x"]

// The slider has no text of its own, so it always has the number that the tortoise walks.
test "whatever is typed, the tortoise walks that number or its limit, and Enter settles it" {
  set_time_limit(120s)
  (name, low, high) = each(
    ("the starting direction", 0, 360),
    ("the repeats", 1, 360),
    ("the growth of move 1", 0, 60),
  )
  start = each("", "999")
  tab = open_tab("/")
  tab.set_frame_rate(1)
  tab.click("Maze")
  wait(1500ms)
  for text in keys.flat_map(first => keys.map(second => "{start}{first}{second}")) {
    tab.type(name, text)
    walked = tab.value("Slide {name}").to_int()
    expect tab.value(name) == text
    if text.to_int() is some(shown) { expect shown.clamp(low, high) == walked }
    tab.press("enter")
    expect tab.value(name) == tab.value("Slide {name}")
    if text.to_int() is not none { expect tab.value(name).to_int() == walked }
  }
}
