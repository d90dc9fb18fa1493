# The Tortoise Finds the Pattern

This is a web page for a child who is learning about patterns. The child draws the start of one in a single
line, such as a rough staircase, a star or a spiral. A tortoise works out the short recipe behind it, shows
that as a few cards, and follows the cards far past where the child stopped.

## Starting it

The page is written in Stet, and needs Node 22.15 or later. Run this in the project's folder, and then open
http://127.0.0.1:8080.

    stet run --watch

The first two commands below check the page, and the tests need Chromium. The third writes it to site/dist.

    stet prove --thorough
    stet test --thorough --scripts
    stet release

## From a line to cards and a trail

1. Press **Star**. A wobbly star is drawn for you, and the tortoise finds these four cards:

       Start facing 18 degrees
       Repeat 15 times
           Walk 116 steps
           Turn 144 degrees right

2. Watch the tortoise follow the cards. The line that it leaves is its *trail*. A star ends where it began,
   so the tortoise says that the cards send it round and round.
3. Press **How did you know?** It shows that the star's five walks were 121, 117, 109, 113 and 121 steps long,
   and that it tried 10 recipes. Then close that box.
4. Type 143 over the 144. The tortoise says "New numbers, new trail!", and the star now turns as it repeats.

Now draw a line of your own with a mouse, a pen or a finger. The tortoise cuts it into pieces, rounds similar
numbers together, and looks for a part that repeats. One time through that part is a *round*. Of the recipes
that fit your line, the one with the fewest cards wins. If none fits, the tortoise copies the line.

You can change any number by its buttons, its field or its slider. You can also add, move and remove cards,
give one a **Twin**, or **Start with cards** and draw nothing. **Undo** (Ctrl+Z) brings back a line, a card or a
number, and **Save picture** downloads the trail as SVG. The keyboard can do everything but draw.

## What is proved, and what is only tested

The compiler proves these things about the cards, whatever they say and however they're arranged.

- **The trail is exactly what the cards say.** The tortoise follows every Walk and Turn from the top down, once
  in each round of the Repeats that hold it. It uses that card's whole steps and degrees, with any growth.
  Each move sets off where the last one ended, facing the same way.
- **Changing a number or a word changes nothing else,** on that card or any other.
- **Adding, moving, removing or twinning a card changes no other.** If the change is made, the rest keep their
  numbers, words and order, and none is lost or doubled. A new Repeat is empty, a moved one holds just what it
  did, and a removed one's cards come out by one level. A twin says just what its card says, and comes straight
  after that card and all that it holds, in the same Repeats.
- **No card is added or twinned past 60 in all.** The limit on moves refuses just the cards that would take over
  18,000. That limit, and Repeats going only two deep, are checked on every change.
- **The tortoise picks a true remark.** It picks "your own" just when there's no line or the cards' kinds, order
  or nesting have changed, and "new numbers" just when they've changed in some other way. For the cards as they
  were found, it picks "grows" just when a card gets longer, "shrinks" just when one gets shorter, and "copy"
  just when there's no Repeat card.

To find a pattern, the tortoise first judges what kind of line it has, and then which recipes fit. The compiler
proves what it does with those judgments.

- **The fewest cards win.** The cards that are shown are those of a recipe that was tried and judged to fit,
  apart from the number on Repeat. No other such recipe has fewer cards, or as few and a better score in the tie-break.
  A recipe that the rules forbid, for growing or for leaving out too much, doesn't count as tried.
- **The line is copied exactly when no recipe was judged to fit.** The copy has no Repeat card, and sets off
  where the child did.
- **The tortoise goes on past the child.** The winner's round was counted at least twice in the line. The Repeat
  card starts at no less than three times that count, or else at its limit of 360.
- **A line that's judged to close up gets cards that close, or is copied,** unless it's a tight spiral. The cards
  keep one size, and bring the tortoise back to within a step, facing the same way. Where whole degrees can't do
  that, it's only proved that they turn by the nearest one.
- **A line that's judged to move along gets cards that do, or is copied.** Each round leaves the tortoise facing
  the same way, and moves it by 2 steps or more on average. Cards that grow or shrink are let off, if the
  rounds were judged to change in size.
- **A line that's judged unable to grow gets no card that grows or shrinks,** for any of the five reasons under
  [When a line can't grow](#when-a-line-cant-grow). One reason is being a ring, and only a line whose last quarter
  comes back near its beginning is judged to be one.
- **A plain change of size that's found isn't shown as one size.** For growth, any winner has a card that grows
  or shrinks, unless one of the first three of those reasons holds. For long and short walks, any winner has at
  least two walks. An oval may be judged by its own four curves instead.

Everything else is only tested.

- **The judgments, and trying the right recipes.** So no proof says that a pattern is found, that its cards have
  the right sizes, or that a line with no pattern is copied. The tests draw exact shapes of many kinds, at any
  slant, from either end, and with a hook or an unfinished walk. They also use a simulated wobbly hand.
- **The measuring.** That covers where a move ends on the paper, how near a recipe or a copy is to the line, how
  many rounds it takes to close up, and whether the trail leaves the paper.
- **The screen.** That covers each press, key, drag and typed number asking for the right change, and the page
  showing the answer. It also covers Undo, the focus, the layout, the tortoise's sentences and offers of help,
  and **How did you know?**
- **Refusals.** Tests check that one leaves the cards as they were, that nothing else is refused, and that
  **Repeat it anyway** keeps under 60 cards.
- **That the search always ends, and that the page never panics.**

## The rules for finding a pattern

Lengths are in steps. The paper is 240 steps by 180, and the pencil runs out after 3,000.

### Which recipe wins

- **The cards** are Start, Repeat, Walk and Turn, and all of them count. A Walk may curve, and may get longer or
  shorter each time. Below zero steps, the tortoise walks backward.
- **A recipe fits** if its lengths, turns, curves and corners are near those of the line, it doesn't wander away,
  and it keeps the rules below. fit.stet has the limits. A repeat has to be seen twice, in at least three pieces.
- **A hook or half a step** at either end may be left out, up to a quarter of the line. Half a step is a walk that
  was begun or ended partway.
- **A tie** on cards goes to the recipe with the least *doubt*. That's its average miss, where 1 is as far off as
  a hand may be, plus 0.35 if its numbers weren't tidied, 0.15 for each card that grows or shrinks, and twice the
  share of the line that it leaves out. If that's level to a thousandth, the first tried wins.
- **The copy isn't a contestant,** so a circle is a repeating quarter even if a copy would be as short. A copy
  stays within three steps of the line. A line is also copied if its round has over 8 walks, or if it has over
  360 in all.
- **Straight walks between sharp corners** aren't shown as curves, if they're 6 steps or more.
- **The Repeat card starts high enough to escape,** which is to get 260 steps from the middle of the paper. A
  spiral that's too slow for that is walked up to its last round that's off the paper.
- **Cards that close never escape,** and nor do cards that creep along by under a step a round. The tortoise says
  that it goes round and round, and waits for **Help me escape**, which makes its walks grow.

These rules hold at any slant, from any start, and either way round. They only bind the cards that are found,
and a child can change those as they like. The tortoise starts to notice a little outside each limit, to allow
for measuring, so a line that's near one may be read either way.

### Lines that come home

Here *a tenth* is a tenth of the line's width or height on the paper, whichever is greater, and a *lap* is once
round its outline.

A line **comes home** if it ends where it began. It may stop short or miss to one side by a tenth. It may run on
for an eighth of a lap, measured along the line or as a slice of the area, whichever is less. Both limits allow
one more step.

- It comes home **just once** unless it has come within a tenth of its beginning before, and gone away again. So
  a heart does, and three circles from one point don't. Here a run is only measured as a slice if it goes on
  round the outline.
- It's a **ring** if it keeps turning the same way, by no more than a full turn in a lap, with corners or none.
  So a star isn't a ring, and nor is a line that goes to and fro twice. A ring may wobble, by turning back up to
  40 degrees, or by a flick of the pen in the first or last 3% of a lap.
- Neither kind has a stray tail. So cards that leave out over an eighth of it only count if they fit the rest
  with a quarter of the usual allowance to spare. That isn't asked of an oval's own four curves, or of a line
  that's no ring and that lies on itself or has one radius, as described below.

An **oval** is a ring with no corners that's close to an ellipse, and at least 1.12 times as long as it's wide.
It's closed up and cut into its two sides and two ends, and the tortoise sets off from the cut that's nearest to
where the child began. Only if no recipe fits those four is it cut as other lines are. A smooth one that's up
to twice as long as it's wide gets a Repeat card, and one that's half as long again isn't shown as a circle.

### Closed lines, and lines that travel

Such a line gets cards if its round is seen twice and cards can say it, and is otherwise copied.

A line is **closed** if it's a ring, or if it does two or more laps and never strays from the first by over a
tenth.

- Cards fit it only if they close. After one lap the tortoise is within a step of where it set off, and faces the
  same way. Where equal turns can't close in whole degrees, as with seven equal sides, the nearest will do.
- If the line did two or more laps, the tortoise's lap also keeps within a tenth of the first. So a house that's
  nearly a regular pentagon may be shown as one.
- A walk that's begun or ended partway is read as if it were finished, as it is in another lap.
- A **tight spiral** isn't closed, and keeps its growing or shrinking cards. That's a line in which a walk plainly
  grows or shrinks, and whose first or last lap goes round a fifth more area than the other.

A line **travels** if its round is drawn three times or more, each moved on the same way by about the same
amount. That amount is at least 5 steps, and the last round is at least 20 steps from the first. A round that
turns by over 9 degrees each time isn't moved on the same way. A line that travels isn't closed.

- Cards fit it only if each round leaves the tortoise facing the same way, and moves it on as the line's rounds
  do, to within 15% or a step and a half, whichever is more. So it's never told that it goes round and round.
- If the rounds change in size, cards that grow or shrink are judged as for any other line.

### Plain changes of size

A fit forgives a wobble, but not a walk that's **half as long again** as another. That's judged once, on the whole
line, apart from a hook or half a step at an end. If no cards can say the change, because it's too fast, or its
round is too long or isn't drawn twice, the line is copied.

- **Growth.** A walk plainly grows if it's drawn three times or more, gets longer each time by about the same
  amount, and ends at least half as long again as it began. The cards have to say so, and any other walk that
  keeps pace grows with it. The same goes for shrinking.
- **Long and short.** If a round is drawn twice or more, and one of its walks is every time at least half as long
  again as another, the cards have to give those two different sizes. A curve that flows on without a corner has
  no plain walks, so there a part of one loop is compared with the same part of the others in its row. Two
  straight walks with a blunt corner between them may still be shown as one curve, if they're under the limit.

### When a line can't grow

A line gets no card that grows or shrinks if any of these is true of it. Long and short still get two sizes.

1. It's a ring.
2. It **lies on itself,** to within about a step, when it's slid along by a quarter to a half of its length. It
   has to be at least 48 steps long.
3. Its round is **drawn alike** twice or more, however many sizes are in it. Each walk keeps to within 10% of
   its size, apart from a hook or half a step at an end.
4. It has **one radius,** so that every stretch from corner to corner is an arc of the same circle.
5. It comes home just once.

Its walks may still seem to grow. The first three reasons overrule that, so steady cards can fit. With only the
last two, the line is then copied. That's so for a heart, the outline of a T, and a growing star or coil that
happens to end where it began.

## The rules for changing the cards

Found cards, copied cards and the lone Start card of **Start with cards** can all be changed and built on. Each
change redraws the trail at once, from the same starting point.

### Changing a number

- **A field keeps what's typed** until Enter is pressed or it's left. Meanwhile the trail follows the number so
  far, or its nearest limit, and waits if there's none. One that's refused shows the trail from before.
- **Then the card has the number that was spelled,** or its nearest limit. If that's refused, or there's no
  number, it has the one from before the typing began, and there's nothing to undo. A fraction or a word after a
  number is ignored, so 7.5 gives 7, but 1o0 is no number.
- **A swipe that scrolls changes no card,** even if it begins on a slider, and leaves nothing to undo. Nor does a
  touch that only stops the page from coasting. A finger sets a slider by tapping it, or once it has slid 16
  pixels along it. A swipe from a **move** button doesn't scroll, since that drags the card.

### Building

- A card can be **added** anywhere below Start. It's Walk 30, Walk 30 curving 90 right, Turn 90 right, or an empty
  Repeat 2. Any card but Start can be **moved** or **removed**. A Repeat takes its cards along when it's moved, and
  leaves them where it stood when it's removed.
- **Drag** a card from the tray, or by its **move** button or its words, to where the green line shows. A finger has
  to rest on the words first, so that it can still scroll. To remove a card, press its bin, or drag it to
  **Remove it**.
- Or **press** a card in the tray or a **move** button, and then a **Put it here**. The arrow keys go from one of
  those to the next, or from card to card and on to the tray. Escape puts a card back.
- **Twin** puts a second card just like any but Start directly below it, and from then on that's an ordinary card.
  A Repeat's twin comes after that whole Repeat, and holds twins of all that it holds. The twin is brought into
  sight and gets the focus, and a card that had been picked up is put back. On a touch screen or a narrow one,
  **move**, **Twin** and the bin have a row of their own, below the sliders.
- **Each add, move, removal or Twin is one Undo,** however many cards it touches. Undoing a Twin goes back to the
  card that it came from. A card that's put back where it was hasn't moved, so there's nothing to undo.
- **Undo goes back 50 changes.** A reload starts on clean paper, since children share computers.
- **Each time** counts the rounds of the nearest Repeat, and starts over whenever that does. Outside every Repeat,
  a growing card keeps its growth and is walked at its first size. Growth can't be turned on there.
- The trail changes color with each round of an outermost Repeat. The cards before, between or after those
  Repeats get a color of their own. The counter shows each Repeat that the tortoise is in.
- The cards are **the child's own** if there's no line, or if their kinds, order or nesting aren't those that were
  found. So they are after **Repeat it anyway**, but not after two Walks swap places.
- **Put the cards back** and **How did you know?** need a line. **Help me escape** needs just one Repeat, which holds
  every other card. **Repeat it anyway** needs no Repeat, a Walk, and at most 48 moves. **Save picture** needs a move.

### What is refused

- A card goes up to 300 steps, 60 steps of growth, 360 degrees or 360 repeats.
- Repeats go two deep, and there can be 60 cards and 18,000 moves. Twins count as added cards, so a Repeat only
  gets one if there's room for all that it holds. A copy with more cards can't be added to, but can be changed
  in any other way.
- A change that would break one of those three limits is refused whole, even if it's a typed number or
  **Help me escape**. A slider stops at the last number that was allowed.
- The tortoise says why at once, and until the next change. Only a later tap on the paper interrupts that, with
  four seconds of "That's too short".

## Known limits

Stet's pages are experimental, and this one has only been tried in Chromium. No child has tried it.

- A hand that rests on the paper stops a finger from drawing.
- A pinch is taken for a line.
- A double click on a bin can remove two cards.
- Several changes to one card in a row are one Undo.
- Ctrl+Z inside a number only takes back digits that were just typed there. Leave the field first, or press **Undo**.

Finding patterns is guesswork, and it's known to go wrong in these ways.

- A very lopsided drawing may be copied or get a longer recipe.
- About one random doodle in ten, of three to eight walks, is taken for a pattern.
- A tall wave is read as a zigzag, a wobbly octagon usually as a circle, and a wobbly short walk sometimes as a
  curve.
- A star of over ten points may be shown as a square or as another star, or be copied.
- A shallow zigzag, which turns by under about 35 degrees, is copied as arches.
- A corner of 45 degrees may be shown as part of a curve, a square that turns slowly as a plain one, and squares
  that get bigger as a spiral.
- An oval under about 12 steps long is now and then copied.
- About one wobbly closed drawing in a thousand is taken for a tight spiral.
- A change of size that's near the limit can be missed if the walks are under about 15 steps, or if they're wobbly
  curves with no corners between them. So can one between curves whose corner is too blunt to be noticed.
- A wobbly steady pattern is sometimes read as growing or shrinking, though it's usually copied instead if it's
  closed or travels. These odds are for the simulated hand, whose walks are usually 6% out if it's careful, and
  12% if it's rough.

  | The pattern | A careful hand | A rough hand |
  |-|-|-|
  | One size, with walks of 20 steps or more | About 1 in 100 | About 1 in 20, and up to 1 in 8 |
  | One size, with walks of about 10 steps | About 1 in 20, and up to 1 in 5 | About 1 in 10, and up to 1 in 5 |
  | Several sizes, such as arches of 20, 20 and 40 drawn twice | Up to 3 in 100, or 1 in 10 for a coil with no corners | About 1 in 10, and up to 1 in 3 |

## The code

It's all in site/src, and only the last two groups below have vars or views. A *recipe* is what the tortoise finds,
with one Repeat at most, and a *deck* is any arrangement of cards. To follow a line to its cards, begin at
`find_pattern` in finder.stet. To follow a change to the cards, begin at `ask` in session.stet.

| Job | Files |
|-|-|
| From cards to a trail | recipe, deck, moves, trail, geometry, paths |
| Changing the cards | tweaks, fields, spelling, building, limits, timeline |
| Cutting a line into walks | line, cuts, finishing, oval, reading, walks, half_steps |
| Judging whether it closes or travels | homecoming, ring, laps, travel, course |
| Judging its sizes | rhythms, contrasts, changes, sameness, steadiness |
| Making and measuring one recipe | hunches, rounding, numbers, nudges, drafts, fit, guesses |
| Picking the winner | search, finder, copying, escape, and judgments, which has the words for their claims |
| Helpers for the page | stroll, camera, speech, working, keepsake, examples, hand, shorthand |
| State | session, pencil, walker, carrying, towing |
| Views | app, stage, scenery, tortoise, playback, panel, cards, tray, dial, gallery, toolbar, explanation |

The tests of x.stet are in x.tests. Each cards_for_….tests draws a whole kind of line, and checks the cards that it
gets. typing, swiping, twins and layout test those things on the page. The tests' own helpers are in shapes, motifs,
findings, piles and child.

Of Stet's parts the page uses the look, icons, dialog, tooltips, shortcuts, extra/undo and extra/sortable/dragging.
It leaves out:

- extra/zoomable and extra/gestures, since a drag has to draw, and the camera follows the tortoise.
- extra/sortable's lists, since they move one row in a flat list, and a Repeat takes its cards along.
- extra/tree_view, since its rows are a line of text and it keeps the arrow keys, which a card's dials need.
- extra/panes, since the cards need just one width.
- extra/data_table, since the working out is a few lines with nothing to sort or filter.
- toasts, since the tortoise has a speech bubble.
