// The new cards that a child can add, and the card that's being dragged.
import icons { Icon }
import ./carrying { tray_id }
import ./deck { Kind }
import ./session
import ./towing

table label(kind: Kind) -> Str {
  :walk   => "Walk"
  :curve  => "Curve"
  :turn   => "Turn"
  :repeat => "Repeat"
}

table icon(kind: Kind) -> icons.Drawing {
  :walk   => icons.footprints
  :curve  => icons.redo
  :turn   => icons.corner_up_right
  :repeat => icons.repeat
}

// The keys go back to where the child last built. A finger or a mouse may have scrolled since, and
// stays there.
fn pick_up(kind: Kind, event: PointerEvent) {
  in_sight = if event.click_count == 0 { none } else { towing.gap_by_tray() }
  carrying.pick_up(:new(kind), in_sight else carrying.gap_below_place())
}

pub view Tray() {
  <div class="tray" role="group" aria-label="New cards">
    <span>"Add a card"</span>
    for kind in Kind.all {
      <button
        id={tray_id(kind)}
        data-kind={kind.name}
        aria-label="Add a {label(kind)}"
        aria-pressed={carrying.load == :new(kind)}
        on.pointerdown={towing.press(:new(kind), event, true)}
        on.click={pick_up(kind, event)}
        on.keydown.up.prevent={carrying.focus_card(session.scene?.place else 0)}
      >
        <Icon name={icon(kind)}/>{label(kind)}
      </button>
    }
    if carrying.is_dragged and carrying.load is some(:card(_)) {
      <div class="cover">
        <p class="dump" class.aimed={towing.target == :bin}>
          <Icon name={icons.trash_2}/>"Remove it"
        </p>
      </div>
    }
  </div>
}

// This follows the pointer.
pub view Towed() {
  if not carrying.is_dragged { return }

  kind = match carrying.load else return {
    :new(new) => new
    :card(at) => session.scene?.deck.slips.get(at)?.face.kind() else return
  }

  <p
    class="towed"
    data-kind={kind.name}
    aria-hidden="true"
    style.left="{towing.pointer.x}px"
    style.top="{towing.pointer.y}px"
  >
    <Icon name={icon(kind)}/>{label(kind)}
  </p>
}
