# Reviews

## 2027-01-09, at dec8777

I drove the built page in Chromium, by mouse, keys and emulated touch. I drew some 200 exact shapes,
60 wobbly hearts, hundreds of random patterns, and scribbles of about the pencil's whole length. I typed
odd numbers, undid 50 changes, drew over built cards and got them back, and saved a trail of 18,000 moves.
After each of 1,500 random presses, 330 of which made twins, the tortoise ended where a separate model
did, and each twin and its Undo and Redo were right. Nothing panicked, and no step took 2 seconds.

Below, a point (x, y) is in steps, with y pointing down, and lines are exact unless they're called wobbly.

### Bugs, worst first

**1. A heart that's drawn once from its dip is told that it grows or shrinks.**
- Input: set off facing 45, and draw a half circle of radius 40 to the right, 80 straight, a right angle
  to the right, 80 straight, and another such half circle. That ends where it began.
- Right: a copy. Its halves mirror each other, so nothing in it repeats or grows. SPEC.md says
  "If nothing repeats, the tortoise simply copies the line."
- Seen: "Your pattern grows each time!", with Repeat 13 [Walk 34 curving 40 right each time 29 longer,
  Turn 50 right]. The trail is a spiral, and has no heart in it.
- The heart (64 sin³t, -52 cos t + 20 cos 2t + 8 cos 3t + 4 cos 4t) gets "Your pattern shrinks!", with
  Repeat 20 [Walk 115 curving 45 right each time 26 shorter, Turn 45 right]. **How did you know?** leaves
  out one whole lobe, and gives the walks as 108, 109, 46, 42. Begun at its tip, it's copied.
- Of 60 slightly wobbly hearts, of several sizes and either way round, 34 were told that they grow or
  shrink, and only 23 were copied. That's far from README.md's one random doodle in ten.

**2. A number that's too big for the moves turns into another number, and the refusal goes.**
- Input: build Repeat 360 [Repeat 2 [Walk 30, Turn 90 right]]. Select the 2, and type 300, key by key.
- Right: it still says Repeat 2, and the tortoise says why. README.md says that a change is refused
  whole, and that this goes "for all the digits of a number that's typed".
- Seen: the field shows 3, then 2 with the refusal, and then **20**, which nobody typed. The cards keep
  Repeat 20, and the tortoise says "These are your own 5 cards!" Typing 360 gives 20 too. Typing 100,
  where only the last digit is too much, is refused as it should be.

**3. An exact star with many points is shown as a square, or as another star, or is copied.**
- Input: an eleven-pointed star, drawn once, which is 11 walks of 105 with turns of 1080/11 degrees.
- Right: Walk 105, Turn 98, as it gets when it's drawn twice. SPEC.md names stars, and README.md says
  that a recipe doesn't fit if it wanders away from the line.
- Seen: "I found it!", with Repeat 36 [Walk 105, Turn 90 right]. The trail is a plain square.
- A twelve-pointed star, which is 12 walks of 100 with turns of 150, gets Turn 144, and so has five
  points. Whole degrees can say that one exactly.
- 22 walks of 75 with turns of 720/11 go twice round one outline. They get "I can't find anything that
  repeats" and 44 cards, though README.md says of closed lines, "Where a round is seen twice and cards
  can say it, they do." Stars of five to ten points were all right.

**4. A shallow zigzag is told that nothing repeats, and is copied as arches.**
- Input: four equal teeth, by (0, 0), (30, -8), (60, 0), (90, -8) and so on to (240, 0).
- Right: a Repeat of Walk 31, Turn 30 right, Walk 31, Turn 30 left, or of two curves. By README.md this
  line travels, and "where a round is seen twice and cards can say it, they do".
- Seen: "I can't find anything that repeats", with four unequal curves such as Walk 60 curving 46 right.
  Zigzags that turn by 25, 30 and 34 degrees were copied, and those of 36 to 40 were found. A smooth
  wave of the same height is found.

**5. Changing the first digit of a Repeat's number gives another number.**
- Input: on a Repeat 30, put the caret after the 3, press Backspace, and type 4.
- Right: Repeat 40, which is what the keys spell.
- Seen: the 0 becomes 1 at once, and the card ends up as **Repeat 41**. Typing 05 gives 15.

### For the owner to decide

- **Should other closed shapes that are drawn once be allowed to grow?** Only rings are kept from it. The
  outline of a T (right 90, down 30, left 30, down 60, left 30, up 60, left 30, up 30) is told "Part of
  your pattern grows, and part shrinks!", and the tortoise doesn't draw a T.
- **Is a corner of 45 degrees sharp?** README.md's rule on straight walks is only tested on stairs,
  zigzags, towers and oblongs. Four houses in a row, by (0, 0), (0, -30), (15, -45), (30, -30), (30, 0),
  (45, 0) and so on, are shown as pointed arches. At a third larger they keep their walls.
- **Should a slowly turning square keep turning?** 16 walks of 100 with turns of 95 get Turn 90, which
  loses the rosette that was drawn. README.md's liking for tidy numbers may allow that.
- **Should a double click on a bin remove two cards?** It does, since the next card's bin slides under
  the pointer.
- **Should a reload warn first?** README.md says that it starts on clean paper, but a child can now lose
  60 cards that were built by hand, and Undo can't bring them back.
