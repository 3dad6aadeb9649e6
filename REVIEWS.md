# Reviews

## 2027-01-08, at 7327a73

### What I tried

I played the built page in Chromium, by mouse, touch and keyboard.

- Four whole hopper games, at all three paces, with strays, bends and Undo. The order of threading
  and the score matched a separate model, and Undo refused just when it should.
- 160 random steps in each of the nine puzzles. All 751 Undos put back the exact plan, from up to 83
  steps deep, and each run threaded its forecast. Every slide's time was within 3 ms of a separate
  integration along the drawn wire.
- Drags that leave the board, Ctrl+Z with Caps Lock and other keyboard layouts, Undo during a run and
  behind a dialog, a pause at the last landing, the window's losing focus, and 14 window sizes.
- Two tabs, reloads, and storage that's damaged, full or blocked. All three bugs are here.

### Bugs

**1. A click that changes nothing loses the plan that another tab made.**
- Input: open puzzle 1 in tabs A and B. In B press "Hint", and Up on silver's upper handle, which is
  a plan that makes par in 7.86 s. In A click gold's lower handle without moving it. Reload B, and
  open puzzle 1.
- Right: B's plan. README.md says that a puzzle opens with the plan that any tab *changed* last, and
  A changed nothing. Its Undo says "There's nothing to undo."
- Seen: both beads on gold and nothing bent. B's plan is gone, with no warning. The same happens if A
  clicks the slide that a bead already has, or "Start over" on its untouched plan.

**2. After one refused save, a failed run erases a solved hook, its mark and its best time.**
- Input: fill the site's local storage. In tab A run puzzle 1 untouched, so that the page says it
  won't keep your puzzles. Free the storage. In tab B make par in puzzle 1, as above. In A run the
  untouched plan again. Reload B, and open puzzle 1.
- Right: "Puzzle 1, par made", and a best of 7.86 s. README.md says that tabs share their hooks and
  best times, and that a hook shows the solved necklace from then on.
- Seen: A never shows B's par. After A's second run, B shows "Puzzle 1, 2 mistakes", with no mark and
  no best time.

**3. A hint that the browser refuses to keep gets no warning.** This one is small.
- Input: fill the site's local storage, open puzzle 1, press "Hint", and reload.
- Right: a warning after "Hint". README.md says "If the browser refuses to keep something, the page
  says so", and it does after a run or a change of a bead's slide.
- Seen: only "With these slides, some bending makes par." After the reload both beads are on gold.

### For the owner to decide

- **Is a puzzle's Undo within reach on a phone?** In a window of 390 × 664 or 844 × 340, which is
  about what a phone's browser leaves, Undo, Hint, Start over and Run are all below the fold. At
  390 × 664 nothing shows that there's more. A swipe on the words or the grid scrolls to them, but
  one on the bay doesn't. They fit at 412 × 780.
- **Should a stray "Start over" survive a look at another puzzle?** Make a plan, press "Start over",
  choose puzzle 2 and come back. There's nothing to undo, so the plan is lost. The ticket asks for
  that, but it's the loss that Undo was meant to prevent.
- **Should an impossible best time count as damage?** With `puzzle-hook/1` set to `{"solved":4501}`,
  puzzle 1 shows its mark and a best of 4.51 s, though its last bead leaves at 4.5 s and hops for
  0.4 s. No run can beat that, and the page can't reset it. It takes storage that's edited or damaged.

## 2027-01-08, a second look, at da1b8c6

### What I tried

I played the released page in Chromium, and looked where the review above didn't. I didn't try its
bugs again. Touch was emulated, and not tried on a real phone.

- Small touch screens, with fingertips of several widths, and a pen. Bugs 1 and 2 are here.
- Best scores in two tabs, and in storage that's full, freed or damaged. Bug 3 is here.
- 8,715 previews in 27 whole games, careful and careless, at all three paces. Each place, verdict and
  remedy matched a model of "What the preview promises". The model copies the page's idea of which
  place a bead is meant for, so that part wasn't checked.
- 218 extreme slides, with S-bends and the highest humps allowed. Each time was within 2 ms of a
  separate integration.
- A spill during a press, double clicks, clicks outside a dialog, opening Puzzles at the moment of a
  flick, the arrow keys in a puzzle's grid, the number pad, the Back button, muting, forced colors,
  reduced motion, and a processor six times slower.

### Bugs

**1. On a small phone, the choice of pace hides the hopper, and the first bead can't be dragged.**
- Input: open the page on a touch screen, in a window of 375 × 553 or 360 × 640. Drag the front bead
  onto a slide.
- Right: the bead is in sight, and goes down that slide. The opening advice says "Drag it onto the
  shallow silver slide", and README.md gives dragging as the first way to flick.
- Seen: "Puzzles" wraps to a second row, and the panel covers the front bead, so the drag does
  nothing. At 375 × 553 none of the hopper's beads can be seen, and once there's a best score, the
  "Puzzles" button is just where the bead is. Every new game opens like this, until a slide is tapped.
  With a mouse at these sizes, or by touch at 375 × 667, the bead is clear.

**2. On a phone that's held sideways, dragging silver's upper handle flicks a bead.**
- Input: open a new game on a touch screen of 844 × 340. Put a finger on the very center of slide 1's
  upper handle, and drag it down 25 px. The finger is 28 px wide (`radiusX` and `radiusY` of 14 in
  Chromium's `Input.dispatchTouchEvent`).
- Right: slide 1 bends, and no bead moves, as with a mouse. SPEC.md says that empty slides can be bent
  by their handles.
- Seen: nothing bends. The front bead goes down slide 1, whichever bay it belongs to, and the game
  begins. Undo can't take that back. Slides 4 and 7 do the same. So does a finger of 24 px that's 2 px
  above the center, or one of 32 px at 844 × 390.

**3. After one refused save, a tab can lose its later best scores with no warning.**
- Input: fill the site's local storage, finish a Frantic game in tab A, and dismiss the notice that it
  couldn't be saved. Free the storage. Finish a Brisk game in tab B. Finish a better Frantic game in
  A, and reload it.
- Right: the new Frantic best is kept, since there's room for it, or else the page says that it isn't.
  README.md says that the browser keeps your best score at each pace.
- Seen: A shows "Best at Frantic 1,235" and no warning. After the reload Frantic has no best at all.
  Without B's game, it's kept.

**4. If a bead spills during a click on a slide's button, the next bead is sent in its place.** This
one is small.
- Input: let the tray turn red. Just before the beat, press the mouse on the copper button of the lit
  bay, and let go 0.2 s later, after the spill.
- Right: only the spill, as when the bead is being dragged. The test "if a held bead spills, letting go
  doesn't send the next one" asks for that of a drag.
- Seen: the leaf spilled onto slide 8. Then the hexagon behind it, which is Ember's, went down Meadow's
  slide 9, where it can only be a mistake.

### For the owner to decide

- **Should a near miss of a handle flick a bead?** At 844 × 340 a handle answers only within about
  6 px of its center. A drag that begins 7 px from gold's upper handle flicks the front bead.
- **Should a double click on "Carry on" flick a bead?** At 1280 × 800, 1366 × 650 and 1440 × 790, the
  second click falls through to the board, and sends the front bead down slide 7.
- **Should Alt+Left bend a slide?** It's the browser's Back key, but while a handle has the focus it
  takes slide 1 from 7.1 s to 6.9 s.
