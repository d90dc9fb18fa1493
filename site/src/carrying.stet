// The card that the child has picked up, and their place among the cards. The deck doesn't change
// until the card is put down, so that's one move, however far it goes.
import page
import ./building { Gap, gaps_in }
import ./deck { Kind, Slip }
import ./pencil
import ./session
import ./timeline { Job }

pub type Load = new(Kind) | card(Size)

pub var load: Load? = none

pub live is_dragged = @load is not none and @was_lifted
var was_lifted = false

live slips: List<Slip> = session.scene?.deck.slips else []
pub live arrangement = session.scene?.deck.arrangement()

// The gaps that the load can go in. Those that would break a limit count too, so that the tortoise
// can say why.
pub live gaps: List<Gap> = match @load {
  none => []
  some(:new(_)) => gaps_in(@slips)
  some(:card(at)) =>
    gaps_in(@slips).filter(gap => at < @slips.size and not gap.is_inside(@slips, at))
}

// Unless the card is dragged, each gap has a button. The one just above a card stands for the one
// just below it.
pub live offered: List<Gap> = match @load {
  _ if @is_dragged => []
  some(:card(at)) => @gaps.filter(gap => gap.at == at or not gap.is_beside(@slips, at))
  else => @gaps
}

// Undo or a new line can change the cards under the child's hand, or take away the one that has the
// focus.
task keep_up {
  restart on @arrangement, pencil.is_drawing

  @load = none
  await next_draw()
  if page.exists(".cards:focus-within") { focus_place() }
}

pub fn card_id(at: Size) -> HtmlName { "card-{at}" }
pub fn grip_id(at: Size) -> HtmlName { "grip-{at}" }
pub fn tray_id(kind: Kind) -> HtmlName { "tray-{kind.name}" }
pub fn slot_id(gap: Gap) -> HtmlName { "slot-{gap.at}-{gap.depth}" }

pub fn lift(load: Load) {
  @load = load
  @was_lifted = true
  session.forget_refusal()
}

pub fn let_go() { @load = none }

// The focus goes to the gap's button. Pressing the same card again puts it back.
pub fn pick_up(load: Load, gap: Gap) {
  if @load == load { return put_back() }
  lift(load)
  @was_lifted = false
  Window.focus(slot_id(gap))
}

// This is the very end, until the child has built something.
pub fn gap_below_place() -> Gap {
  at = session.scene?.place else return Gap { at: @slips.size, depth: 0 }
  Gap { at: at + 1, depth: @slips[at].depth_below() }
}

pub fn put_back() {
  match @load.take() else return {
    :new(kind) => Window.focus(tray_id(kind))
    :card(at) => Window.focus(grip_id(at))
  }
}

pub fn put_down(gap: Gap) {
  job: Job = match @load else return {
    :new(kind) => :add(kind.new_face(), gap)
    :card(at) => :move(at, gap)
  }

  if not session.ask(:build(job)) { return put_back() }
  @load = none
  focus_place()
}

pub fn twin(at: Size) {
  @load = none
  if session.ask(:build(:twin(at))) { focus_place() }
}

pub fn remove(at: Size) {
  @load = none
  session.ask(:build(:remove(at)))
  focus_place()
}

pub fn focus_place() {
  if session.scene?.place is some(at) { focus_card(at) } else { focus_card(@slips.size) }
}

// The tray comes after the last card.
pub fn focus_card(at: Size) {
  if at >= @slips.size { return Window.focus(tray_id(:walk)) }
  Window.scroll_into_view(card_id(at))
  Window.focus(grip_id(at))
}

pub fn focus_slot_beside(gap: Gap, way: Int) {
  index = @offered.find(gap) else return
  Window.focus(slot_id(@offered.get(index + way) else return))
}
