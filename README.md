# The Tortoise Finds the Pattern

Draw the start of a pattern in one line, such as a rough staircase, a star or a spiral. A tortoise
works out the short recipe behind it, shows it as a few cards, and follows them off the paper.

- **Draw** with a mouse, a pen or a finger, or try one of the eight examples. The keyboard can pick an
  example, change its cards and build with them, but doesn't draw.
- **Change any number** by its buttons, its field or its slider, and the trail is redrawn. Try 143 in
  place of a star's 144.
- **Build** with the cards: add, move and remove them, give one a **Twin**, or **Start with cards** and
  draw nothing.
- **How did you know?** shows the pieces of your line, how they were rounded, and some recipes that lost.
- **Undo** (Ctrl+Z) brings back a line, a card or a number, and **Save picture** downloads the trail as SVG.
  Undo goes back 50 changes. A reload starts on clean paper, since children share computers.

It's written in Stet, whose pages are experimental. It has only been tried in Chromium.

    stet run --watch                  # serves it at http://127.0.0.1:8080
    stet prove --thorough
    stet test --thorough --scripts    # needs Node 22.15 or later, and Chromium
    stet release                      # writes the site to site/dist

## The rules

### Following and changing the cards

The proofs are about the cards and the tortoise's moves, and not about the screen. So for every rule here,
it's only tested that a press, a key, a drag or a typed number asks for the right change, and that the page
shows the answer. So are Undo, the focus and the layout.

| Rule | Proved | Only tested |
|-|-|-|
| The trail is exactly what the cards say, in whole steps, degrees and repeats, however they're arranged. | The tortoise follows every Walk and Turn from the top down, once in each round of the Repeats that hold it. It uses that card's whole steps and degrees, grown by the nearest Repeat's round. Each move sets off where the last one ended, facing the same way. | Working out where a move ends on the paper, and drawing it. |
| Changing a number changes nothing else. | A change sets one number or flips one word, and leaves the rest of that card and all other cards alone. | |
| Adding, removing or moving a card changes no other. | If the change is made, the rest keep their numbers, words and order, and none is lost or doubled. A new Repeat is empty, a moved one holds just what it did, and a removed one's cards come out by one level. | |
| A twin says just what its card says, and making it changes no other card. | If a twin is made, it comes straight after its card and all that the card holds, in the same Repeats and no others. It has the same numbers, words and arrangement. The rest keep their numbers, words and order. Changing either of the two leaves the other alone. | |
| No change takes the cards past a limit. | A card is only added, or given a twin, if that makes at most 60 in all. The limit on moves refuses just the cards that would take over 18,000. That limit, and Repeats going only two deep, are checked on every change. | That nothing else is refused, that a refusal leaves the cards as they were, and that **Repeat it anyway** keeps under 60 cards. |
| What the tortoise says is true of the cards. | It picks "your own" just when there's no line or the cards' kinds, order or nesting have changed, and "new numbers" just when they've changed in some other way. For the cards as they were found, it picks "grows" just when a card gets longer, "shrinks" just when one gets shorter, and "copy" just when there's no Repeat card. | The sentences themselves, walking backward, "round and round", and all of **How did you know?** |

### Finding the pattern

The tortoise first *judges* the line: where its walks are, whether it's closed or a ring, whether it travels,
and whether it changes in size. Then it tries some recipes, and judges which of them fit. The sections below
say what those words mean.

The proofs say what it does with those judgments. **That it judges rightly, and tries the right recipes, is
only tested.** So no proof says that a pattern is found, or that a line with no pattern is copied.

| Rule | Proved | Only tested |
|-|-|-|
| Among the recipes tried that fit, the one with the fewest cards wins. | Unless the line is copied, its cards are those of a recipe that was tried and judged to fit, apart from the number on Repeat. No other that was judged to fit has fewer cards, or as few and less doubt, which settles a tie. Recipes that grow, or that skip too much of the line, aren't counted as tried where the rules below forbid them. | Measuring how near each recipe is to the line, and adding up its doubt. |
| If nothing repeats, the tortoise copies the line. | The line is copied exactly when no recipe was judged to fit. The copy has no Repeat card, and sets off where the child did. | That the copy stays within three steps of the line. |
| The tortoise goes far past where the child stopped. | The winner's round was counted at least twice in the line. The Repeat card starts at no less than three times that count, or else at its limit of 360. | That the trail leaves the paper, even if it grows slowly. |
| A closed line gets cards that close, or is copied. | If a line is judged to be closed, and not a tight spiral, cards only fit if they keep one size and close. That means that a lap ends within a step and facing the same way, or else just that they turn by the nearest whole degree. | How many rounds make a lap, that the lap keeps within a tenth of the outline, and that the tortoise offers help. That's on thirteen outlines, at any slant, from any start and either way round. |
| A line that travels is never told that it goes round and round. | If a line is judged to travel, cards only fit if each round leaves the tortoise facing the same way, and moves it by 2 steps or more on average. Cards that grow or shrink are let off, if the rounds were judged to change in size. | That it goes the same way and as far as the line's rounds do, what it then says, and that it leaves the paper. That's on six tight patterns, at any slant, from any start and either way round. |
| A ring is never shown as growing or shrinking. | If a line is judged to be a ring, no card that's found for it grows or shrinks. Only a line whose last quarter comes back near its beginning is judged to be one. | The rest of judging what's a ring, on ovals, lopsided ovals, shapes with corners, and lines that stop short or run on. |
| Nor is any other line that comes home just once, at its end. | If a line is judged to, no card that's found for it grows or shrinks. | Judging that, on outlines of three to nine sides and on spirals that are brought home, and that hearts and a T are copied. |
| A steady pattern isn't shown as growing. | If a line is judged to lie on itself when it's slid along, to be a round that's drawn alike, or to be all arcs of one radius, no card that's found for it grows or shrinks. | Judging that, on eleven straight and curved shapes, whole or begun and ended partway, and on ten whose rounds have three or four sizes. Wobbly ones are a guess, whose odds are below. |
| Any other pattern that plainly changes in size is never shown as one size. | If plain growth was found, any winner has a card that grows or shrinks, unless the line is a ring or lies on itself. Where the rules above forbid growth too, there's no winner. If long and short walks were found in a round, any winner has at least two walks. An oval may be judged by its own four curves instead. | That the cards have the right sizes, on fourteen straight and curved shapes, at any slant and from either end, with a hook, half a step or neither. That a round of three or four sizes keeps them apart, on ten shapes and on flowing loops. |
| Straight walks between sharp corners aren't shown as curves. | Nothing. | All of it, on exact stairs, zigzags, towers and oblongs with walks of 6 steps or more. A wobbly short walk may be read as a curve. |
| A smooth oval gets a Repeat card, and a long one isn't shown as a circle. | Nothing. | All of it, on ovals that are 20 to 220 steps long, and up to twice as long as they're wide. |

No proof says that the search always ends, or that the page never panics. That's only tested.

Finding patterns is guesswork. It's tested on exact shapes and on drawings by a simulated hand, and
no child has tried it. These are its known limits:

- A very lopsided drawing may be copied or get a longer recipe.
- About one random doodle in ten, of three to eight walks, is taken for a pattern.
- A tall wave is read as a zigzag, and a wobbly octagon usually as a circle.
- A star of over ten points may be shown as a square or as another star, or be copied.
- A shallow zigzag, which turns by under about 35 degrees, is copied as arches.
- A corner of 45 degrees may be shown as part of a curve, a square that turns slowly as a plain one, and
  squares that get bigger as a spiral.
- A wobbly steady pattern is sometimes read as growing or shrinking. These odds are for the simulated hand,
  whose walks are usually 6% out if it's careful, and 12% if it's rough. If such a line is closed or
  travels, it's usually copied instead.

  | The pattern | A careful hand | A rough hand |
  |-|-|-|
  | One size, with walks of 20 steps or more | About 1 in 100 | About 1 in 20, and up to 1 in 8 |
  | One size, with walks of about 10 steps | About 1 in 20, and up to 1 in 5 | About 1 in 10, and up to 1 in 5 |
  | Several sizes, such as arches of 20, 20 and 40 drawn twice | Up to 3 in 100, or 1 in 10 for a coil with no corners | About 1 in 10, and up to 1 in 3 |

## Changing a number

- **A swipe that scrolls changes no card,** even if it begins on a slider, and leaves nothing to undo. Nor
  does a touch that only stops the page from coasting. A finger sets a slider by tapping it, or once it has
  slid 16 pixels along it. A swipe from a **move** button doesn't scroll, since that drags the card.
- **A field keeps what's typed** until Enter is pressed or it's left. Meanwhile the trail follows the number
  so far, or its nearest limit, and waits if there's none. One that's refused shows the trail from before.
- **Then the card has the number that was spelled,** or its nearest limit. If that's refused, or there's no
  number, it has the one from before the typing began, and there's nothing to undo. A fraction or a word
  after a number is ignored, so 7.5 gives 7, but 1o0 is no number.
- **Ctrl+Z inside a number** is a known limit. It only takes back digits that were just typed there, so
  leave the field first, or press **Undo**.

## Building with the cards

**Start with cards** gives a lone Start card on clean paper. Found and copied cards can be built on too.

- A card can be **added** anywhere below Start: Walk 30, Walk 30 curving 90 right, Turn 90 right, or an
  empty Repeat 2. Any card but Start can be **moved** or **removed**. A Repeat takes its cards along when
  it's moved, and leaves them where it stood when it's removed. No other card changes.
- **Drag** a card from the tray, or by its **move** button or its words, to where the green line shows.
  A finger has to rest on the words first, so that it can still scroll. To remove a card, press its bin,
  or drag it to **Remove it**.
- Or **press** a card in the tray or a **move** button, and then a **Put it here**. The arrow keys go from
  one of those to the next, or from card to card and on to the tray. Escape puts a card back.
- Each add, move or removal is one Undo, and redraws the trail at once from the same starting point. A
  card that's put back where it was hasn't moved, so there's nothing to undo.
- **Twin** puts a second card just like any but Start directly below it, in the same Repeat, with the same
  numbers, words, curve and growth. A Repeat's twin comes after that whole Repeat, and holds twins of all
  that it holds. No other card changes, and from then on a twin is an ordinary card.
- Each press of **Twin** is one Undo, however many cards it makes, and redraws the trail at once. The twin
  is brought into sight and becomes the child's place, and Undo goes back to the card that it came from.
  A card that had been picked up is put back. On a touch screen or a narrow one, **move**, **Twin** and the
  bin have a row of their own, below the sliders.
- **Each time** counts the rounds of the nearest Repeat, and starts over whenever that does. Outside every
  Repeat, a growing card keeps its growth and is walked at its first size. Growth can't be turned on there.
- The trail changes color with each round of an outermost Repeat. The cards before, between or after
  those Repeats get a color of their own. The counter shows each Repeat that the tortoise is in.
- **The limits** are Repeats two deep, 60 cards and 18,000 moves. A longer copy can't be added to, but can
  be changed in any other way. A change that would break a limit is refused whole, and the tortoise says
  why at once, and until the next one. Only a later tap on the paper interrupts that, with four seconds of
  "That's too short". **Help me escape** and a number that's typed can be refused too. A slider stops at the
  last number that was allowed. Twins count as added cards, so a Repeat only gets one if there's room for
  all that it holds.
- The cards are **the child's own** if there's no line, or if their kinds, order or nesting aren't those
  that were found. So they are after **Repeat it anyway**, but not after two Walks swap places.
- **Put the cards back** and **How did you know?** need a line. **Help me escape** needs just one Repeat,
  which holds every other card. **Repeat it anyway** needs no Repeat, a Walk, and at most 48 moves.
  **Save picture** needs a move.

## Closed lines, and lines that travel

Both rules hold at any slant, from any start, and either way round. Where a round is seen twice and cards
can say it, they do. Otherwise the line is copied.

A line is **closed** if it's a ring, or if it goes round one outline twice or more and never strays from
its first lap by over **a tenth** of its width or height, whichever is greater.

- Cards fit it only if they close. After one lap the tortoise is within a step of where it set off, and
  faces the same way. It says that it goes round and round, and offers **Help me escape**.
- Where equal turns can't close in whole degrees, as with seven equal sides, the nearest will do.
- If the line went round twice or more, the tortoise's lap also keeps within that tenth of the first lap.
  So a house that's nearly a regular pentagon may be shown as one.
- A walk that's begun or ended partway is read as if it were finished, as it is in another lap.
- A **tight spiral** isn't closed. That's a line in which a walk plainly grows or shrinks, and whose first
  or last lap goes round a fifth more area than the other. It keeps its growing or shrinking cards. About
  one wobbly closed drawing in a thousand is taken for one.

A line **travels** if its round is drawn **three times** or more, each moved on the same way by about the
same amount, which is at least **5 steps**, and the last is at least **20 steps** from the first. Such a
line isn't closed.

- Cards fit it only if each round leaves the tortoise facing the same way, and moves it on as the line's
  do, to within 15% or a step and a half, whichever is more.
- A round that turns by over 9 degrees each time isn't moved on the same way.
- If the rounds change in size, cards that grow or shrink are judged as for any other line.

**Between closed and travelling, either reading may be given.** Both are noticed a little outside their
limits, for measuring, and a wobble can take a line that's right at a limit to either side of it. laps.stet
and travel.stet have the numbers. A child can still change the cards so that a shape opens or stays put.

## Half as long again

A fit forgives a wobble, but not a plain change of size. The limit is **half as long again**:

- **Growth.** If a walk is drawn three times or more, gets longer each time by about the same amount,
  and ends at least half as long again as it began, cards that keep it one size don't fit. Nor do they
  if it shrinks by as much. The cards say the growth, and any other walk that keeps pace grows with it.
  This doesn't apply to a ring. Any other line that comes home just once is copied instead.
- **A line that lies on itself** when it's slid along by a quarter to a half of its length, to within
  about a step, never gets a card that grows. It has to be 48 steps long. sameness.stet has the details.
- **A round that's drawn alike** twice or more never gets one, however many sizes it has in it. That's a
  round in which each walk keeps to within a tenth of its size, apart from a hook or half a step at an end.
- **A line of one radius,** whose every stretch from corner to corner is an arc of the same circle, never
  gets one. If its walks seem to grow all the same, it's copied.
- **Long and short.** If a round is drawn twice or more, and one of its walks is every time at least half
  as long again as another, cards that give those two one size don't fit. A curve that flows on without a
  corner has no plain walks, so there a part of one loop is compared with the same part of the others in
  its row. Two straight walks with a blunt corner between them may still be shown as one curve, if they're
  under the limit. rounds.stet has the details.
- This is judged once, on the whole line, apart from a hook or half a step at an end. If no cards can
  say the change, because it's too fast, or its round is too long or isn't drawn twice, the line is copied.
- **Below the limit, either reading may be given.** The tortoise starts to notice a little below it, so
  that measuring doesn't hide a change that's just over. changes.stet has the numbers.

A change near the limit can still be missed if the walks are under about 15 steps, or if they're wobbly
curves with no corners between them. So can one between curves whose corner is too blunt to be noticed.

## Rings

A **ring** is a line that keeps turning the same way, apart from wobble, goes once round, and meets
its own beginning. It may have corners or none.

- It may **stop short or miss to one side** by up to a tenth of its width or height on the paper,
  whichever is greater.
- It may **run on** past its beginning for up to an eighth of a lap. That's measured along the line or
  as a slice of the ring's area, whichever is less. Both limits allow one more step, for measuring.
- **Wobble** is turning back by up to 40 degrees, or a flick of the pen in the first or last 3% of a lap.
- **Once round** means that it turns by no more than a full turn in a lap, apart from wobble.
  So a star isn't a ring, and nor is a line that goes to and fro twice.

No card that's found for a ring grows or shrinks, but long and short still get two sizes. A child can
make its cards grow by hand, or by **Help me escape**.

**An oval** is a ring with no corners that's close to an ellipse, and at least 1.12 times as long as
it's wide. It's closed up and cut into its two sides and two ends, and the tortoise sets off from the
cut that's nearest to where the child began. Only if no recipe fits those four is it cut as other lines
are. A smooth one that's up to twice as long as it's wide gets a Repeat card, and one that's half as
long again isn't shown as a circle. An oval under about 12 steps long is now and then copied.

## Other lines that come home

A line that comes back to where it began **just once, at its end,** never gets a card that grows or shrinks,
whichever way it turns. If no steady cards fit, it's copied, as a heart or the outline of a T is.

- It may miss or run on by as much as a ring may. A run is only measured as a slice if it goes on round
  the outline.
- It has been **back before** if it came within that tenth of its beginning, and went away again. So three
  circles from one point can still grow.
- A growing star or coil that happens to end where it began is copied too.
- Such a line has no stray tail, and nor has a ring. So cards that leave out over an eighth of either only
  count if they fit the rest with a quarter of the usual allowance to spare.

## Where the brief was silent

- **The cards** are Start, Repeat, Walk and Turn, and all of them count. A Walk may curve, and may get
  longer or shorter each time. Below zero steps, the tortoise walks backward.
- **A recipe fits** if its lengths, turns, curves and corners are near those of the line, and it doesn't
  wander away from it or miss a plain change of size. It also has to close or move on, if the line does.
  fit.stet has the limits. A repeat has to be seen twice, in at least three pieces. A hook or half a
  step at either end may be left out, up to a quarter of the line.
- **A tie** on cards goes to the recipe with the least doubt. That's its average miss, where 1 is as far
  off as a hand may be, plus 0.35 if its numbers weren't tidied, 0.15 for each card that grows or shrinks,
  and twice the share of the line that it leaves out. If that's level to a thousandth, the first tried wins.
- **The copy isn't a contestant.** So a circle is a repeating quarter, even if a copy would be as short.
- **A star or a square closes,** so its own cards never leave the paper. The tortoise says so, and
  waits for **Help me escape**, which makes its walks grow. Cards that creep along by under a step a round
  count as closing too.
- **An escape** is getting 260 steps from the middle of the paper. A spiral that's too slow for that is
  walked up to its last round that's off the paper.
- **The limits** are 300 steps, 60 steps of growth, 360 degrees and 360 repeats. The paper is 240 steps
  by 180, and the pencil runs out after 3,000. A copy of up to 48 moves can be given a Repeat card. A line
  is copied if its round has over 8 walks, or if it has over 360 in all.

## The code

It's all in site/src. The first four groups have no vars or views. A *recipe* is what the tortoise finds,
with one Repeat at most, and a *deck* is any arrangement of cards.

| Job | Files |
|-|-|
| From cards to a trail | recipe, deck, moves, trail, geometry, paths |
| Changing the cards | tweaks, spelling, building, limits |
| From a line to cards | line, ring, laps, travel, course, finishing, sameness, oval, cuts, reading, rounds, changes, rounding, nudges, numbers, guesses, fit, finder, copying, escape |
| Helpers for the page | stroll, camera, speech, working, keepsake, examples, hand, shorthand |
| State | session, pencil, walker, carrying, towing |
| Views | app, stage, scenery, tortoise, playback, panel, cards, tray, dial, gallery, toolbar, explanation |

Of Stet's parts it uses the look, icons, dialog, tooltips, shortcuts, extra/undo and
extra/sortable/dragging. It leaves out:

- extra/zoomable and extra/gestures, since a drag has to draw, and the camera follows the tortoise.
- extra/sortable's lists, since they move one row in a flat list, and a Repeat takes its cards along.
- extra/tree_view, since its rows are a line of text and it keeps the arrow keys, which a card's dials need.
- extra/panes, since the cards need just one width.
- extra/data_table, since the working out is a few lines with nothing to sort or filter.
- toasts, since the tortoise has a speech bubble.
