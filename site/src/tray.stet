// The new cards that a child can add.
import icons { Icon }
import ./carrying { tray_id }
import ./deck { Kind }
import ./session

table label(kind: Kind) -> Str {
  :walk   => "Walk"
  :curve  => "Curve"
  :turn   => "Turn"
  :repeat => "Repeat"
}

table icon(kind: Kind) -> icons.Drawing {
  :walk   => icons.footprints
  :curve  => icons.redo
  :turn   => icons.corner_up_right
  :repeat => icons.repeat
}

pub view Tray() {
  <div class="tray" role="group" aria-label="New cards">
    <span>"Add a card"</span>
    for kind in Kind.all {
      <button
        id={tray_id(kind)}
        data-kind={kind.name}
        aria-label="Add a {label(kind)}"
        aria-pressed={carrying.load == :new(kind)}
        on.click={carrying.pick_up(:new(kind))}
        on.keydown.up.prevent={carrying.focus_card(session.scene?.place else 0)}
      >
        <Icon name={icon(kind)}/>{label(kind)}
      </button>
    }
  </div>
}
