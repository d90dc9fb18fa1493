// Keeps the child's work, and passes each change to it on to the tortoise.
import ./deck { Deck, deck_of }
import ./fields { Field }
import ./finder { find_pattern }
import ./limits { Refusal, allowed }
import ./line { Line }
import ./pencil
import ./recipe { Recipe }
import ./spelling { spelled }
import ./timeline { Drawing, Request, Scene, Timeline }
import ./trail { Leg, lay_trail }
import ./walker

var timeline = Timeline()
pub live scene = @timeline.scene
pub live can_undo = @timeline.history.can_undo()
pub live can_redo = @timeline.history.can_redo()

// Why the last change wasn't made.
pub var refusal: Refusal? = none

// The child's own text stays in the field until the typing ends, whatever the card makes of it.
// `before` is how things stood before the first key.
data Typing { field: Field, text: Text, before: Timeline }
var typing: Typing? = none
pub live typed_field = @typing?.field
pub live typed_text = @typing?.text

// The trail is never stored, so it can't fall out of step with the cards.
pub live legs: List<Leg> = match @scene {
  some(shown) => lay_trail(shown.deck, shown.start())
  none => []
}

// Every change but a typed one comes through here. It ends any typing first, since a finger can
// press or drag without leaving the field. Returns false if the cards stay as they were.
pub fn ask(request: Request) -> ignorable Bool {
  end_typing()
  attempt(request)
}

pub fn study(line: Line) {
  finding = find_pattern(line)
  deck = allowed(deck_of(finding.recipe)) catch _ { panic("the pencil runs out long before that") }
  drawing = Drawing { line: Frozen.of(line), finding: Frozen.of(finding) }
  ask(:show(Scene { drawing, deck }))
}

pub fn start_with_cards() {
  ask(:show(Scene { drawing: none, deck: Deck { facing: 0 } }))
}

// Swaps in other cards for the same line.
pub fn set_recipe(recipe: Recipe) {
  deck = allowed(deck_of(recipe)) catch reason { return refuse(reason) }
  ask(:show(Scene { drawing: @scene?.drawing, deck }))
}

// A new scene is walked from the start. After any other change the whole trail is shown at once, so
// that it can be watched as a slider moves.
fn attempt(request: Request) -> ignorable Bool {
  has_changed = @timeline.apply(request) catch reason {
    refuse(reason)
    return false
  }

  // A number that's allowed answers a refusal, even if the card had it already.
  if has_changed or request is :tweak(_) | :nudge(_, _) { forget_refusal() }
  if not has_changed { return false }
  if request is :show(_) { walker.set_off() } else { walker.skip_to_end() }
  true
}

// The reason is said at once, in place of any hint about a short line.
fn refuse(reason: Refusal) {
  @refusal = reason
  pencil.drop_hint()
}

pub fn forget_refusal() { @refusal = none }

// Each key sets the number afresh, on the cards as they were. So the whole number is one Undo, and
// one that's refused leaves none of its digits behind. With no number, the trail waits.
pub fn type_in(field: Field, text: Str) {
  typed = Typing { field, text, before: @typing.take()?.before else @timeline }
  if typed.number() is some(number) {
    take_back(typed.before)
    attempt(:tweak(field.set_to(number)))
  }

  @typing = typed
}

// A field that's left with no number gets its old one back.
pub fn end_typing() {
  if @typing.take() is some(ended) and ended.number() is none { take_back(ended.before) }
}

fn Typing.number(self) -> Int? {
  (low, high) = @field.limits()
  spelled(@text, low, high)
}

fn take_back(before: Timeline) {
  if @scene?.deck != before.scene?.deck { walker.skip_to_end() }
  @timeline = before
}
