# Reviews

These are as they were written. Their bugs have since been fixed, apart from stars of over ten points,
shallow zigzags and Ctrl+Z inside a number, which the owner has left as limits. So have the T and short,
short, long. On their other questions, the owner has said that what the page does stands.

## 2027-01-09, at dec8777

I drove the built page in Chromium, by mouse, keys and emulated touch. I drew some 200 exact shapes,
60 wobbly hearts, hundreds of random patterns, and scribbles of about the pencil's whole length. I typed
odd numbers, undid 50 changes, drew over built cards and got them back, and saved a trail of 18,000 moves.
After each of 1,500 random presses, 330 of which made twins, the tortoise ended where a separate model
did, and each twin and its Undo and Redo were right. Nothing panicked, and no step took 2 seconds.

Below, a point (x, y) is in steps, with y pointing down, and lines are exact unless they're called wobbly.

### Bugs, worst first

**1. A heart that's drawn once from its dip is told that it grows or shrinks.**
- Input: set off facing 45, and draw a half circle of radius 40 to the right, 80 straight, a right angle
  to the right, 80 straight, and another such half circle. That ends where it began.
- Right: a copy. Its halves mirror each other, so nothing in it repeats or grows. SPEC.md says
  "If nothing repeats, the tortoise simply copies the line."
- Seen: "Your pattern grows each time!", with Repeat 13 [Walk 34 curving 40 right each time 29 longer,
  Turn 50 right]. The trail is a spiral, and has no heart in it.
- The heart (64 sin³t, -52 cos t + 20 cos 2t + 8 cos 3t + 4 cos 4t) gets "Your pattern shrinks!", with
  Repeat 20 [Walk 115 curving 45 right each time 26 shorter, Turn 45 right]. **How did you know?** leaves
  out one whole lobe, and gives the walks as 108, 109, 46, 42. Begun at its tip, it's copied.
- Of 60 slightly wobbly hearts, of several sizes and either way round, 34 were told that they grow or
  shrink, and only 23 were copied. That's far from README.md's one random doodle in ten.

**2. A number that's too big for the moves turns into another number, and the refusal goes.**
- Input: build Repeat 360 [Repeat 2 [Walk 30, Turn 90 right]]. Select the 2, and type 300, key by key.
- Right: it still says Repeat 2, and the tortoise says why. README.md says that a change is refused
  whole, and that this goes "for all the digits of a number that's typed".
- Seen: the field shows 3, then 2 with the refusal, and then **20**, which nobody typed. The cards keep
  Repeat 20, and the tortoise says "These are your own 5 cards!" Typing 360 gives 20 too. Typing 100,
  where only the last digit is too much, is refused as it should be.

**3. An exact star with many points is shown as a square, or as another star, or is copied.**
- Input: an eleven-pointed star, drawn once, which is 11 walks of 105 with turns of 1080/11 degrees.
- Right: Walk 105, Turn 98, as it gets when it's drawn twice. SPEC.md names stars, and README.md says
  that a recipe doesn't fit if it wanders away from the line.
- Seen: "I found it!", with Repeat 36 [Walk 105, Turn 90 right]. The trail is a plain square.
- A twelve-pointed star, which is 12 walks of 100 with turns of 150, gets Turn 144, and so has five
  points. Whole degrees can say that one exactly.
- 22 walks of 75 with turns of 720/11 go twice round one outline. They get "I can't find anything that
  repeats" and 44 cards, though README.md says of closed lines, "Where a round is seen twice and cards
  can say it, they do." Stars of five to ten points were all right.

**4. A shallow zigzag is told that nothing repeats, and is copied as arches.**
- Input: four equal teeth, by (0, 0), (30, -8), (60, 0), (90, -8) and so on to (240, 0).
- Right: a Repeat of Walk 31, Turn 30 right, Walk 31, Turn 30 left, or of two curves. By README.md this
  line travels, and "where a round is seen twice and cards can say it, they do".
- Seen: "I can't find anything that repeats", with four unequal curves such as Walk 60 curving 46 right.
  Zigzags that turn by 25, 30 and 34 degrees were copied, and those of 36 to 40 were found. A smooth
  wave of the same height is found.

**5. Changing the first digit of a Repeat's number gives another number.**
- Input: on a Repeat 30, put the caret after the 3, press Backspace, and type 4.
- Right: Repeat 40, which is what the keys spell.
- Seen: the 0 becomes 1 at once, and the card ends up as **Repeat 41**. Typing 05 gives 15.

### For the owner to decide

- **Should other closed shapes that are drawn once be allowed to grow?** Only rings are kept from it. The
  outline of a T (right 90, down 30, left 30, down 60, left 30, up 60, left 30, up 30) is told "Part of
  your pattern grows, and part shrinks!", and the tortoise doesn't draw a T.
- **Is a corner of 45 degrees sharp?** README.md's rule on straight walks is only tested on stairs,
  zigzags, towers and oblongs. Four houses in a row, by (0, 0), (0, -30), (15, -45), (30, -30), (30, 0),
  (45, 0) and so on, are shown as pointed arches. At a third larger they keep their walls.
- **Should a slowly turning square keep turning?** 16 walks of 100 with turns of 95 get Turn 90, which
  loses the rosette that was drawn. README.md's liking for tidy numbers may allow that.
- **Should a double click on a bin remove two cards?** It does, since the next card's bin slides under
  the pointer.
- **Should a reload warn first?** README.md says that it starts on clean paper, but a child can now lose
  60 cards that were built by hand, and Undo can't bring them back.

## 2027-01-09, at 725ba9b

A second look at the same code, in Chromium, where the first review didn't go. Its bugs still stand, and
aren't repeated here. I drew some 130 round and cornered spirals, 70 other shapes, 100 rows whose round
has three or four sizes in it, and 300 wobbly lines at three speeds of hand. I tried scrolling, a pinch
and a resting hand in emulated touch, Ctrl+Z with the focus in different places, and 700 random presses,
keys and drags with the animation on.

Spirals of two turns or more that widen evenly, and wobbly five-pointed stars, were all found, but for
one wobbly spiral. 72 copies kept within 2.5 steps of their lines. A copy of 750 cards answered each press
within a second. Nothing panicked.

Points are as above. An *arch* is a half circle over a level line, drawn from left to right, and its size
is its width in steps.

### Bugs, worst first

**1. Small, small, big, drawn twice, is told that it grows and shrinks.**
- Input: six arches in a row, of 20, 20, 40, 20, 20 and 40.
- Right: a Repeat of those three arches, which is what arches of 15, 15 and 30 get. The second half is
  just like the first, and README.md says that a line that lies on itself when it's slid along by half
  its length "never gets a card that grows".
- Seen: "Part of your pattern grows, and part shrinks!", with Repeat 12 [Walk 25 curving 159 right each
  time 11 longer, Turn 168 left, Walk 61 curving 175 right each time 31 shorter, Turn 178 left]. Past the
  child's line, the trail is a tangle of ever larger loops.
- Arches of 25, 25 and 50 are told the same. So were 28 of 60 slightly wobbly drawings of the first row,
  where README.md gives about one in a hundred.

**2. On a phone, scrolling the cards changes their numbers.**
- Input: on a touch screen of 360 by 740, press **Stairs**, and scroll to the cards. Put a finger on the
  first Walk's slider, 270 pixels from the left and well away from its knob, and swipe straight up.
- Right: the page scrolls, and the card still says Walk 26. A swipe is how a child gets to the next card,
  and README.md has a finger rest before it lifts a card just "so that it can still scroll".
- Seen: the page scrolls, and the card now says **Walk 240**. Lower down, Turn 90 becomes Turn 288.
  Starting just above or below a slider does it too. Of 24 swipes that began 10 pixels apart down the
  cards, 10 changed a number. Undo brings it back, if the child notices.
- This was in Chromium's emulated touch, and not on a real phone.

**3. Small, medium, big is shown as all one size, or as a ring.**
- Input: nine teeth in a row, each 24 wide, and 30, 45 and 60 tall, three times over. That's by (0, 0),
  (12, -30), (24, 0), (36, -45), (48, 0), (60, -60), (72, 0) and so on to (216, 0).
- Right: a Repeat of the three teeth, which is what heights of 20, 40 and 60 get. The line is exact, and
  its long walks are nearly twice its short ones. README.md says that a fit doesn't forgive "a plain
  change of size", with a limit of half as long again, though its list of cases has none for three sizes.
- Seen: "I found your pattern!", with Repeat 21 [Walk 46, Turn 150 right, Walk 46, Turn 150 left].
  **How did you know?** calls "46, 61, 32, 46, 61, 32, 46" wobbles. Arches of 16, 24 and 32, three times
  over, all become Walk 38 in the same way.
- Those arches drawn twice get "they send me round and round", with Repeat 60 [Walk 28 curving 144 right,
  Turn 159 left, Walk 43 curving 175 right, Turn 178 right]. The row is dead straight, and the trail is a
  ring that's as wide as the paper.

**4. Ctrl+Z does nothing while the caret is in a number.**
- Input: draw three stairs of 30, click in the first Walk's number, press the up arrow twice, and then Ctrl+Z.
- Right: Walk 30. README.md says "**Undo** (Ctrl+Z) brings back a line, a card or a number".
- Seen: it stays at Walk 32. After a Tab, the same keys do undo it. Nor does Ctrl+Z in a number take back
  a twin, a removal, or a typed 999 that became 300. It only takes back digits that were just typed there.

### For the owner to decide

- **Should short, short, long keep two sizes?** README.md only promises that where long and short take
  turns. Arches of 20, 20 and 30, three times over, all become Walk 37. Stairs of 12, 20 and 20, three
  times over, all become Walk 18.
- **Should squares that get bigger stay squares?** Squares of 30, 55, 80 and 105, all from one corner,
  get Repeat 52 [Walk 23 each time 6 longer, Turn 90 right], which is a spiral with no square in it.
- **Should a resting hand stop a child from drawing?** If one touch is lying still on the paper, a finger
  that then draws three stairs leaves no line, and the tortoise says "That's too short for me."
- **Should a pinch on the picture replace the cards?** It's taken for a line, so the stairs became Start
  facing 270, Walk 42. A child may well pinch to see a far-off trail.
- **Should several changes to one card be one Undo?** Type a Walk's steps, press **Walk again**, and then
  turn on its growth and change that. One Undo takes all of it away, which README.md doesn't mention.
