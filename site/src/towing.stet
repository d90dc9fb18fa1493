// Drags a card with a mouse, a pen or a finger. No card shifts until it's dropped, and a line shows
// where it would land.
import browser
import page
import extra/sortable/dragging
import ./building { Gap, gaps_in }
import ./carrying { Load }
import ./session

pub type Target = gap(Gap) | bin

// A card that's dropped more than this many pixels to the side of the deck goes back.
const reach = 60.0

// In pixels a millisecond.
const scroll_speed = 0.6

pub var target: Target? = none

live drag = dragging.drag<Load>(
  on.lift: lift(value),
  on.follow: aim(),
  on.drop: drop(),
  on.cancel: carrying.let_go(),
)

pub live pointer = @drag.pointer

pub fn gap_id(gap: Gap) -> HtmlName { "gap-{gap.at}-{gap.depth}" }

// A finger has to rest on a card to lift it, unless it's on a handle, so that it can still scroll.
pub fn press(load: Load, event: PointerEvent, on_handle: Bool) {
  @drag.begin(load, event.handle, on_handle: on_handle)
}

fn lift(load: Load) {
  @drag.capture_in(document.element("div.workbench"))
  carrying.lift(load)
}

fn drop() {
  match (@target, carrying.load) {
    (some(:gap(gap)), _) => carrying.put_down(gap)
    (some(:bin), some(:card(at))) => carrying.remove(at)
    else => carrying.let_go()
  }
}

// A press is forgotten if the cards change under it, since it may then be on another card.
task give_up {
  restart on carrying.arrangement

  @drag.stop()
}

task scroll_along {
  run while carrying.is_dragged

  on_exit(() => {
    @drag.stop()
    @target = none
  })

  var last_frame = await Window.next_frame()
  loop {
    now = await Window.next_frame()
    elapsed = min(now - last_frame, 100.0)
    last_frame = now

    // On a phone the picture hides the top of the window, so that's the edge.
    if is_over(".stage") {
      window.scroll_by(0.0, -scroll_speed * elapsed)
    } else {
      @drag.scroll_near_edges(document.element("section.cards"), elapsed)
    }

    aim()
  }
}

fn aim() { @target = target_under_pointer() }

fn target_under_pointer() -> Target? {
  if is_over(".dump") { return :bin }
  if is_over(".stage") or (is_over(".tray") and carrying.load is some(:new(_))) { return none }
  cards = try page.rect(".cards")
  if not cards.x - reach <= @pointer.x <= cards.x + cards.width + reach { return none }

  // Gaps that are scrolled out of sight don't draw the card to them.
  y = max(min(@pointer.y, (try page.rect(".tray")).y), cards.y)
  :gap(try carrying.gaps.min_by(gap => pixels_from(y, gap)))
}

pub fn gap_by_tray() -> Gap? {
  tray = try page.rect(".tray")
  gaps_in((try session.scene).deck.slips).min_by(gap => pixels_from(tray.y, gap))
}

fn pixels_from(y: F64, gap: Gap) -> Int {
  box = page.rect("#{gap_id(gap)}") else return Int.max_value()
  max(box.y - y, y - box.y - box.height).to_int_clamped()
}

fn is_over(selector: Str) -> Bool {
  box = page.rect(selector) else return false
  box.x <= @pointer.x <= box.x + box.width and box.y <= @pointer.y <= box.y + box.height
}
