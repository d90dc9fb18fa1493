// What's on the paper: the child's line, what the tortoise made of it, and the cards as they are
// now.
import extra/undo
import ./building { Gap, added, moved, removed, twinned }
import ./deck { Deck, Face, deck_of, end_of }
import ./finder { Finding, find_pattern }
import ./geometry { Point, paper }
import ./limits { Allowed, Refusal, allowed }
import ./line { Line }
import ./pencil
import ./recipe { Recipe }
import ./trail { Leg, lay_trail }
import ./tweaks { Tweak, tweaked }
import ./walker

pub data Drawing { line: Frozen<Line>, finding: Frozen<Finding> }

pub data Scene {
  // There's none if the child started with cards.
  drawing: Drawing?,
  deck: Allowed,
  // The card where the child last built. It's kept here so that Undo brings it back.
  place: Size? = none,
}

pub fn Scene.start(self) -> Point { @drawing?.finding.start else paper.middle() }

// The part of a deck that was changed.
type Part = facing | card(Size)

pub var scene: Scene? = none
pub var history = undo.History<Scene?>.new(max_steps: 50)

// Changes to the same card, one after another, are undone together.
var last_changed: Part? = none

// Why the last change wasn't made.
pub var refusal: Refusal? = none

// A number is a change at each key as it's typed. This has how things stood before the first, and
// whether the field spells a number now.
data Typing { scene: Scene?, history: undo.History<Scene?>, last_changed: Part?, has_number: Bool }
var typing: Typing? = none
pub live is_typing = @typing is not none

// The trail is never stored, so it can't fall out of step with the cards.
pub live legs: List<Leg> = match @scene {
  some(shown) => lay_trail(shown.deck, shown.start())
  none => []
}

pub fn study(line: Line) {
  finding = find_pattern(line)
  deck = allowed(deck_of(finding.recipe)) catch _ { panic("the pencil runs out long before that") }
  show(Scene { drawing: Drawing { line: Frozen.of(line), finding: Frozen.of(finding) }, deck })
}

pub fn start_with_cards() { show(Scene { drawing: none, deck: Deck { facing: 0 } }) }

pub fn clear() { show(none) }

fn show(take next: Scene?) {
  end_typing()
  @history.record(@scene)
  @scene = next
  forget_changes()
  walker.set_off()
}

// Swaps in other cards for the same line, and walks them from the start.
pub fn set_recipe(recipe: Recipe) {
  deck = allowed(deck_of(recipe)) catch reason {
    refuse(reason)
    return
  }

  show(Scene { drawing: @scene?.drawing, deck })
}

// The whole of the new trail is shown at once, so that it can be watched as a slider moves.
pub fn change(tweak: Tweak) {
  if tweak is :card(_, :flip_side | :flip_way | :toggle_growth) { end_typing() }
  shown = @scene else return
  deck = allowed(tweaked(shown.deck, tweak)) catch reason {
    refuse(reason)
    return
  }

  @refusal = none
  if deck == shown.deck { return }
  part: Part = match tweak {
    :facing(_) => :facing
    :repeats(at, _) | :card(at, _) => :card(at)
  }

  if @last_changed != part { @history.record(@scene) }
  @scene = Scene { ..shown, deck }
  @last_changed = part
  walker.skip_to_end()
}

// These three return false if the cards stay as they were.
pub fn add(face: Face, gap: Gap) -> Bool {
  shown = settled_scene() else return false
  deck = added(shown.deck, face, gap) catch reason {
    refuse(reason)
    return false
  }

  rebuild(shown, deck, gap.at)
  true
}

pub fn twin(at: Size) -> Bool {
  shown = settled_scene() else return false
  deck = twinned(shown.deck, at) catch reason {
    refuse(reason)
    return false
  }

  rebuild(Scene { ..shown, place: at }, deck, end_of(shown.deck.slips, at))
  true
}

pub fn move(at: Size, gap: Gap) -> Bool {
  shown = settled_scene() else return false
  if gap.is_beside(shown.deck.slips, at) { return false }
  deck = moved(shown.deck, at, gap) catch reason {
    refuse(reason)
    return false
  }

  rebuild(Scene { ..shown, place: at }, deck, gap.landing(shown.deck.slips, at))
  true
}

// The child's place is then the card that followed it, or else the last.
pub fn remove(at: Size) {
  shown = settled_scene() else return
  deck = removed(shown.deck, at) catch _ { panic("fewer cards never take more moves") }
  rebuild(Scene { ..shown, place: at }, deck, Size.of(min(at, deck.slips.size - 1)))
}

fn rebuild(before: Scene, deck: Allowed, place: Size?) {
  @history.record(before)
  @scene = Scene { ..before, deck, place }
  settle()
}

pub fn go_back() {
  end_typing()
  if @history.undo(edit @scene) { settle() }
}

pub fn go_forward() {
  end_typing()
  if @history.redo(edit @scene) { settle() }
}

fn settle() {
  forget_changes()
  walker.skip_to_end()
}

fn forget_changes() {
  @last_changed = none
  @refusal = none
}

// The reason is said at once, in place of any hint about a short line.
fn refuse(reason: Refusal) {
  @refusal = reason
  pencil.drop_hint()
}

pub fn forget_refusal() { @refusal = none }

// This comes at each key, before its change. That's then made to the cards as they were, so a
// number that's refused leaves none of its digits behind. With no number, the trail waits.
pub fn retype(has_number: Bool = true) {
  before = @typing.take()
    else Typing { scene: @scene, history: @history, last_changed: @last_changed, has_number }
  if has_number { take_back(before) }
  @typing = Typing { ..before, has_number }
}

pub fn end_typing() {
  if @typing.take() is some(before) and not before.has_number { take_back(before) }
}

// A finger can drag a card without leaving the field that it has typed in.
fn settled_scene() -> Scene? {
  end_typing()
  @scene
}

fn take_back(before: Typing) {
  if @scene?.deck != before.scene?.deck { walker.skip_to_end() }
  @scene = before.scene
  @history = before.history
  @last_changed = before.last_changed
}
