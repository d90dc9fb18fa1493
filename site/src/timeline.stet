// What's on the paper, what Undo and Redo can bring back, and each way that a child can change it.
import extra/undo
import ./building { Gap, added, moved, removed, twinned }
import ./deck { Face, end_of }
import ./fields { Field }
import ./finder { Finding }
import ./geometry { Point, paper }
import ./limits { Allowed, allowed }
import ./line { Line }
import ./tweaks { Tweak, tweaked }

pub data Drawing { line: Frozen<Line>, finding: Frozen<Finding> }

pub data Scene {
  // There's none if the child started with cards.
  drawing: Drawing?,
  deck: Allowed,
  // The card where the child last built. It's kept here so that Undo brings it back.
  place: Size? = none,
}

pub fn Scene.start(self) -> Point { @drawing?.finding.start else paper.middle() }

// The part of a deck that was changed.
type Part = facing | card(Size)

pub type Request = show(Scene?) | tweak(Tweak) | nudge(Field, Int) | build(Job) | undo | redo
pub type Job = add(Face, Gap) | twin(Size) | move(Size, Gap) | remove(Size)

// Tweaks to the same card, one after another, are undone together.
pub type Timeline {
  pub readonly scene: Scene?,
  pub readonly history: undo.History<Scene?>,
  last_tweaked: Part?,
}

pub fn Timeline.new() -> Timeline {
  Timeline { scene: none, history: undo.History<Scene?>.new(max_steps: 50), last_tweaked: none }
}

// Returns false if there's nothing to change, and fails with a Refusal if it would break a limit.
pub fn Timeline.apply(edit self, request: Request) -> Bool {
  match request {
    :show(next) => {
      @history.record(@scene)
      @scene = next
    }
    :tweak(tweak) => return @tweak(tweak)
    :nudge(field, more) => {
      shown = @scene else return false
      number = field.number_in(shown.deck) else return false
      return @tweak(field.set_to(number + more))
    }
    :build(job) => if not @build(job) { return false }
    :undo => if not @history.undo(edit @scene) { return false }
    :redo => if not @history.redo(edit @scene) { return false }
  }

  @last_tweaked = none
  true
}

fn Timeline.tweak(edit self, tweak: Tweak) -> Bool {
  shown = @scene else return false
  deck = allowed(tweaked(shown.deck, tweak))
  if deck == shown.deck { return false }
  part: Part = match tweak {
    :facing(_) => :facing
    :repeats(at, _) | :card(at, _) => :card(at)
  }

  if @last_tweaked != part { @history.record(shown) }
  @scene = Scene { ..shown, deck }
  @last_tweaked = part
  true
}

fn Timeline.build(edit self, job: Job) -> Bool {
  shown = @scene else return false
  slips = shown.deck.slips

  // Each job gives the new cards and the child's place among them.
  (deck, place): (Allowed, Size?) = match job {
    :add(face, gap) => (added(shown.deck, face, gap), gap.at)
    :twin(at) => (twinned(shown.deck, at), end_of(slips, at))
    :move(at, gap) if gap.is_beside(slips, at) => return false
    :move(at, gap) => (moved(shown.deck, at, gap), gap.landing(slips, at))
    :remove(at) => {
      rest = removed(shown.deck, at) catch _ { panic("fewer cards never take more moves") }

      // That's the card that followed it, or else the last.
      (rest, Size.of(min(at, rest.slips.size - 1)))
    }
  }

  // Undo goes back to the card that was worked on.
  @history.record(match job {
    :add(_, _) => shown
    :twin(at) | :move(at, _) | :remove(at) => Scene { ..shown, place: at }
  })

  @scene = Scene { ..shown, deck, place }
  true
}
