# Reviews

## 2027-01-08, at 7327a73

### What I tried

I played the built page in Chromium, by mouse, touch and keyboard.

- Four whole hopper games, at all three paces, with strays, bends and Undo. The order of threading
  and the score matched a separate model, and Undo refused just when it should.
- 160 random steps in each of the nine puzzles. All 751 Undos put back the exact plan, from up to 83
  steps deep, and each run threaded its forecast. Every slide's time was within 3 ms of a separate
  integration along the drawn wire.
- Drags that leave the board, Ctrl+Z with Caps Lock and other keyboard layouts, Undo during a run and
  behind a dialog, a pause at the last landing, the window's losing focus, and 14 window sizes.
- Two tabs, reloads, and storage that's damaged, full or blocked. All three bugs are here.

### Bugs

**1. A click that changes nothing loses the plan that another tab made.**
- Input: open puzzle 1 in tabs A and B. In B press "Hint", and Up on silver's upper handle, which is
  a plan that makes par in 7.86 s. In A click gold's lower handle without moving it. Reload B, and
  open puzzle 1.
- Right: B's plan. README.md says that a puzzle opens with the plan that any tab *changed* last, and
  A changed nothing. Its Undo says "There's nothing to undo."
- Seen: both beads on gold and nothing bent. B's plan is gone, with no warning. The same happens if A
  clicks the slide that a bead already has, or "Start over" on its untouched plan.

**2. After one refused save, a failed run erases a solved hook, its mark and its best time.**
- Input: fill the site's local storage. In tab A run puzzle 1 untouched, so that the page says it
  won't keep your puzzles. Free the storage. In tab B make par in puzzle 1, as above. In A run the
  untouched plan again. Reload B, and open puzzle 1.
- Right: "Puzzle 1, par made", and a best of 7.86 s. README.md says that tabs share their hooks and
  best times, and that a hook shows the solved necklace from then on.
- Seen: A never shows B's par. After A's second run, B shows "Puzzle 1, 2 mistakes", with no mark and
  no best time.

**3. A hint that the browser refuses to keep gets no warning.** This one is small.
- Input: fill the site's local storage, open puzzle 1, press "Hint", and reload.
- Right: a warning after "Hint". README.md says "If the browser refuses to keep something, the page
  says so", and it does after a run or a change of a bead's slide.
- Seen: only "With these slides, some bending makes par." After the reload both beads are on gold.

### For the owner to decide

- **Is a puzzle's Undo within reach on a phone?** In a window of 390 × 664 or 844 × 340, which is
  about what a phone's browser leaves, Undo, Hint, Start over and Run are all below the fold. At
  390 × 664 nothing shows that there's more. A swipe on the words or the grid scrolls to them, but
  one on the bay doesn't. They fit at 412 × 780.
- **Should a stray "Start over" survive a look at another puzzle?** Make a plan, press "Start over",
  choose puzzle 2 and come back. There's nothing to undo, so the plan is lost. The ticket asks for
  that, but it's the loss that Undo was meant to prevent.
- **Should an impossible best time count as damage?** With `puzzle-hook/1` set to `{"solved":4501}`,
  puzzle 1 shows its mark and a best of 4.51 s, though its last bead leaves at 4.5 s and hops for
  0.4 s. No run can beat that, and the page can't reset it. It takes storage that's edited or damaged.
