// The buttons at the top of the page, and their keys.
import browser
import icons { Icon }
import widgets/shortcuts { Command, Listener }
import ./carrying
import ./keepsake { picture_file }
import ./pencil
import ./session

type Deed = undo | redo | new_paper | drop_line

const commands: List<Command<Deed>> = [
  Command { id: :undo, label: "Undo", keys: "mod+z" },
  Command { id: :redo, label: "Redo", keys: "mod+shift+z" },
  Command { id: :drop_line, label: "Stop drawing", keys: "escape" },
]

var listener = Listener()

pub fn press_key(event: KeyEvent) {
  if @listener.press(event, commands) is some(deed) { carry_out(deed) }
}

// A line that's half drawn would land on top of the change, so it's dropped first. So is a
// card that has been picked up.
fn carry_out(deed: Deed) {
  pencil.drop()
  carrying.put_back()
  match deed {
    :undo => session.ask(:undo)
    :redo => session.ask(:redo)
    :new_paper => session.ask(:show(none))
    :drop_line => {}
  }
}

fn save_picture() {
  Files.download(File([picture_file(session.legs)], "tortoise-trail.svg", type: "image/svg+xml"))
}

pub view Toolbar() {
  <div class="toolbar">
    <Tool
      label="Undo"
      icon={icons.undo_2}
      disabled={not session.can_undo}
      on.click={carry_out(:undo)}
    />
    <Tool
      label="Redo"
      icon={icons.redo_2}
      disabled={not session.can_redo}
      on.click={carry_out(:redo)}
    />
    <Tool
      label="New paper"
      icon={icons.eraser}
      disabled={session.scene is none}
      on.click={carry_out(:new_paper)}
    />
    <Tool
      label="Save picture"
      icon={icons.download}
      disabled={session.legs.is_empty()}
      on.click={save_picture()}
    />
  </div>
}

view Tool(label: Str, icon: icons.Drawing, ...button) {
  <button class="ghost" aria-label={label} ...><Icon name={icon}/><span>{label}</span></button>
}
