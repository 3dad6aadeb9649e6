# Beads in the Right Order

This is a browser game about putting things in order by racing them. Beads drop from a hopper in the
wrong order, and you send them down differently curved slides, so that they overtake each other and
land in the order that three necklaces need. There are nine untimed puzzles too.

## Start it

Run this in the project's folder, and open the address that it prints.

    stet run --watch

You need Stet and Node 22.15 or later. Stet's pages are experimental, and the game has been tried
only in Chromium.

## Play

In the hopper game, each necklace has a bay with a silver, a gold and a copper slide.

- **Flick** the front bead onto a slide in the lit bay. Drag it there, click the slide, or press 1
  to 9. Pointing at a slide previews the ride.
- **Overtake.** Send an early bead down a shallow slide, and the next one down a steep swoop.
- **Bend** an empty slide by dragging its handles, or with the arrow keys.
- **Undo** a bend with the button, Ctrl+Z or Cmd+Z.
- **Keep up,** because the hopper gets quicker. P pauses.

A puzzle is a calm way to learn. Here is how to make par in the first one, on your first visit.

1. Press "Puzzles". The necklace wants a heart and then a star, but the star leaves first.
2. Press "Hint", which puts the star on silver and the heart on copper. The forecast says "The heart
   is 0.71 s too late."
3. Click the upper handle of the silver slide, which is the top one, and press the up arrow once. The
   forecast says "It finishes at 7.86 s, within par."
4. Press "Run". The heart overtakes the star, and the result is "Solved, and you made par".

## What is proved, and what is only tested

The proofs cover the rules in site/src/rules, and the two functions that store a puzzle. They don't
rule out a panic or a hang.

| About | It's proved that | Only tests cover |
|-|-|-|
| Travel time | A ride is worked out from 1,000 points on the slide's own curve, with the speed that gravity gives at each. | Adding those up to a time, and where a bead is between them |
| Stranding | A bead is moving at all of those points, and a shape is refused exactly when the rules below say so. | Where a handle stops when it's pulled too far |
| Bending | In the hopper game, a bend is refused exactly when a bead is on that slide. It changes no other slide, bead or necklace. | Which handle a press takes |
| The preview | A flicked bead gets the landing time and the place in line that its preview gave, at any frame rate. Green, the count of displaced beads and the promise of a rescue follow the rules below. | Which place a bead is meant for, which that proof takes as given, and the other verdicts and the remedies |
| Threading | Beads are threaded in the order they arrive, and none is lost or doubled. A necklace hangs just when it's finished, and never changes. | That a game gets to its end |
| The hopper | It gradually speeds up, and no bead leaves once nine necklaces hang. Only a full tray spills, after a beat's warning. | That beads do drop and spill, the jumbling, the deal and the score |
| A puzzle's run | It threads just what its forecast gave, at those times. Its verdict, and what it does to the hook that it's given, follow the rules below. | Rounding the times, that "Stop" or leaving ends it, and that every par can be made, and only by bending |
| A puzzle's plan | No plan, even a kept one, uses a closed slide or bends a fixed or closed one. A hint bends nothing, and nothing changes the plan during a run. | That a change reaches the plan, and each puzzle's own figures |
| Undo | Each real change leaves a step or joins its drag's step, and nothing else does. Undo restores just the newest, and leaves the beads, the necklaces, the score and a puzzle's run alone. | Which movements make one drag, when steps are forgotten, refusing behind a dialog, and sparing hooks and best times |
| Tabs | A run never saves a worse hook over a solved one that it has just read. The function that keeps a plan writes exactly when the plan differs from the last that it opened or kept. | That saving happens at all, reading back what's stored, and what follows damage or a refusal |

The page itself is only tested. That includes its gestures, clock, dialogs and layout, what it hands
to the rules, and all that it draws and says. No test listens to the sounds or takes the focus from
the window. Touch is emulated, and hasn't been tried on a real phone.

## The rules

### Slides

- Each necklace has its own three kinds of bead. Any bead can go down any slide, and takes the next
  place on that bay's necklace, right or wrong.
- A bead takes 0.4 s to hop to the top of any slide, and the times that are shown include that. It
  then slides from rest with no friction, and passes through other beads.
- Times are in whole milliseconds, and a dead heat goes to the bead that was flicked first.
- A slide is occupied from the flick to the landing, and can't be bent meanwhile.
- A shape is refused as stranding if it doesn't set off downhill, if it climbs back to the height of
  its start, or if its ride isn't between 1 ms and 15 s. A handle that's pulled too far stops at the
  last shape that works.

### The hopper game

- Nothing moves until the first flick, which settles the choice among the three paces.
- A bead drops on each beat. No beat is longer than the one before or over 2% shorter, and after 60
  beats they're half as long.
- The hopper deals only for the three necklaces on show, so it may run out, and miss a beat or more
  while their last beads slide.
- The tray holds three beads, and a fourth spills the front one onto the gold slide of its own bay.
  The tray turns red a beat before that, when it's full and another bead is waiting to drop.
- A right bead earns 10, and 5 more for each bead that it overtook. A flawless necklace adds 50.
- A necklace hangs on the rail as soon as it's finished, mistakes included. The hopper shuts when
  nine hang. Beads that are still sliding land and count, so more than nine can hang in the end.
- The game is over once the last bead lands, and a score isn't kept if you leave before that.
- Leaving the window pauses the game while the hopper is open.
- A new game resets the slides that you bent.

### The preview

The preview shows the place where the bead would land, unless a later one overtook it. A flick
*displaces* a sliding bead if it moves it from a place that wants it to one that doesn't, or off the
necklace's end.

- **Green** means that the bead and those sliding ahead of it would all be right, and that it would
  displace none.
- **Amber for a right place** says how many beads it would displace, or else that a bead ahead of it
  is out of place.
- **Amber for an early bead** promises that it comes right if you send N beads past it. The promise
  is made just when the flick displaces nothing, and N of the beads behind it, in the tray or the
  hopper, meet both of these conditions.
  - They're wanted earlier in that necklace. Beads of one kind take their places in the order they
    drop.
  - They could land strictly before it on the bay's quickest slide, if they were flicked half a
    second after they drop, or half a second from now if they're in the tray.
- **Red for an early bead** says that it's too early, and gives the first remedy that applies. It
  names a slide of that bay that's green or has the promise. Or it says to hold the bead, if one
  that's wanted earlier has yet to drop and the tray isn't red. Or it says that none is slow enough.
- **Red for a late bead** names a slide that isn't too late, and prefers one that isn't red. Or it
  says that none is quick enough.
- **With nothing pointed at,** the words ask for a quicker slide unless all three are too late, and
  then say that none is quick enough. They say to buy a bead time only if some slide is green or has
  the promise, and otherwise to hold it or that none is slow enough. The opening advice is fixed.

A place that's said to want the bead is empty, and does want that kind. Some place is named whenever
the one behind all the sliding beads wants it.

The promise assumes no more bending, and says nothing of the passing beads' order among themselves.
It also assumes that they can be flicked, which they can't if the ninth necklace shuts the hopper
first. After a bead goes to the wrong bay, two beads of a kind can be left for one earlier place.
Only the first to drop counts toward a rescue, and neither does if a sliding bead is set to fill that
place.

### Puzzles

"Puzzles" is beside the paces, and "Hopper game" leads back to that game's own slides, rail and best
scores. The hooks on the puzzles' rail choose among them. Each has one bay, a necklace, an order in
which its beads leave, a steady beat and a par, which site/src/rules/puzzle.stet lists. Every par can
be made, and no puzzle can be solved without bending.

- **A plan** gives each bead a slide, and each slide a shape. At first every bead has gold, and
  nothing is bent. A *fixed* slide can't be bent, and a *closed* one can't be bent or used. "Hint"
  gives each bead the slide that it has in a plan which makes par, and bends nothing. "Start over"
  restores the first plan, and leaves the hook and the best time.
- **The forecast** shows over each place the bead that would land there, when, and whether that's
  right. While any place is wrong, its words lead with the first, and say how much later than that
  place's bead the next one of the wanted kind lands. That's 0.00 s if it loses a dead heat. They
  then give the finishing time, and only a flawless forecast compares that with par. These times are
  rounded up to a hundredth of a second, and so are the slides' and the best.
- **"Run"** flicks the first bead at time 0, and another on each beat. It pauses as the hopper game
  does, but nothing spills or scores, and the number keys do nothing. The plan can't change until the
  run is stopped or its result is closed. "Stop", or leaving the puzzle, before the last bead lands
  records nothing.
- A run **solves** the puzzle if its necklace is flawless, and **makes par** if it also finishes at
  or under par, to the millisecond. A forecast earns nothing.
- **A hook** shows the puzzle's last finished run until one solves it. From then on it shows the
  solved necklace, with a mark once par is made.

### Undo

Undo takes back the newest step, and then the one before, as far back as the steps go. There's no
redo, so holding the keys down takes back only one. It puts back exactly what was there, and never
takes back a flick, a landing, a score, a hook or a best time.

- **A step** is one whole drag of a handle, or one arrow press, and each repeat of a held arrow is a
  press. In a puzzle, so are changing a bead's slide, "Hint" and "Start over". Anything that changed
  nothing is no step, such as a drag that ends where it began.
- **In the hopper game,** the hopper doesn't wait for Undo. In a puzzle the forecast follows, and the
  browser keeps the plan as it then stands.
- **It can't act** if there's no step, if a bead is on the newest step's slide, while a puzzle runs,
  or while a dialog is open. It then changes nothing, and the page says why. The step waits, and
  isn't skipped for an older one. In the hopper game the reason takes the advice's place for up to
  four seconds, or until you flick, bend or point at something else.
- **During a drag,** what has been dragged so far is the newest step, and Undo lets go of the handle
  if it can act. Another step that's made during a drag cuts the drag in two.
- **Steps are forgotten** by a new hopper game, by opening a puzzle, and by a reload. A puzzle's steps
  outlast its runs, and the hopper game's outlast a change of pace or a visit to the puzzles.

### What the browser keeps

The browser keeps your best score at each pace, whether the sound is off, and each puzzle's plan,
hook and best solving time. It keeps no hopper game in progress, and a reload opens a new one.

- **A kept plan that's damaged** or breaks a rule gives way to the first plan, and a hook that's
  plainly damaged to an empty one. Neither affects the other, or another puzzle.
- **A puzzle opens with the plan that any tab changed last,** if the browser could keep it. An action
  that leaves a tab's plan as it was leaves the kept plan alone. A drag that goes out and back counts
  as a change.
- **Tabs share their hooks and best times.** No run loses a kept solved necklace or mark, or worsens
  a kept best time. A browser has no lock, though, so a tab can miss what another saved a few
  milliseconds before.
- **If the browser refuses a plan or a hook,** the page says so in place of its usual line of help,
  and that tab remembers it until the next reload. It forgets the plan once another tab keeps a later
  one. It shows the better of its own hook and the browser's, and keeps that at its next finished run
  of that puzzle. Solved beats unsolved, and a quicker time beats a slower one.

### Small screens, fingers and double clicks

- Before the first flick, the beads in the tray and the tube are in full view, and so are the paces,
  the best score and "Puzzles". That goes for any window from 320 × 520 upright or 667 × 320 sideways.
- A touch takes hold of the handle or the front bead that a mouse would at its center, however wide
  the finger. A press on a handle never flicks a bead.
- A touch that's centered on a slide's button flicks as it comes down, even from a second finger. So
  does one that the browser gives to a button nearby, unless it's on a handle or the front bead.
- Once a click or tap has closed a dialog, a press within half a second and 20 px of it does nothing,
  however long it's held. Any other press, and any key, acts at once.

## Known limits

- If the browser's storage is full, "Hint" gives no warning that its plan wasn't kept, and a reload
  loses that plan.
- If the browser refuses one tab's best score, and later keeps a score from another tab, the first
  tab may show new bests that it doesn't keep. It gives no second warning, and a reload loses them.
- If the front bead spills while the mouse is down on a slide's button, letting go sends the next
  bead down that slide.
- On a sideways phone, a handle in the hopper game answers only within about 6 px of its center, and
  a drag that misses it may flick the front bead.
- On a small phone, such as 390 × 664 or 844 × 340, a puzzle's Undo, Hint, Start over and Run are
  below the fold. A swipe on the words scrolls to them, but one on the bay doesn't.
- A puzzle's "Start over" can't be undone once you've looked at another puzzle, so the plan that it
  replaced is lost.
- If storage is edited or damaged, a best time that no run could make may be believed, such as 4.51 s
  in puzzle 1. The page has no way to reset it.
- Alt+Left, which is the browser's Back key, bends a slide if one of its handles has the focus.
- At 375 × 553 the hopper game's advice runs below the fold, and at 320 × 520 so does part of the
  third bay.

## The code

    stet test --scripts # runs every test, and needs Chromium
    stet prove          # proves the claims
    stet release        # writes the site to site/dist

These paths are under site/src.

- rules/ has the rules, with no vars or views. Most of the claims are in its game.stet, and
  ledger.stet defines their terms. Its steps.stet has Undo's steps, which bends.stet keeps for the
  hopper game and bench.stet for a puzzle.
- session.stet holds the hopper game, and board/ draws it. hand.stet follows its pointer, and decides
  whether a press flicks.
- puzzles/ is the puzzles' screen. Its workshop.stet holds the open puzzle, and puzzle_hand.stet
  follows its pointer. kept_plans.stet and kept_hooks.stet store the puzzles, and the compiler checks
  that nothing else writes to storage, apart from the best scores and muting.
- Both games share bending.stet for dragging a handle, clock.stet for time, and modal.stet for which
  dialog is open. dialogs.stet draws the dialogs, and double_press.stet guards the press after one.

Tests sit beside what they test, and the page tests' helpers are in reading.tests and
puzzles/playing.tests. Slides' times are compared with a simulation of Newton's law, to within 0.5%.
Whole games, Undo and two tabs that share storage are compared with plain models. The scripts in the
top test/ folder touch the built page with fingertips up to 80 px wide.

The page uses Stet's look, dialogs, tabs, tooltips, shortcuts and icons. It uses a toast only to
answer Ctrl+Z over a dialog, because its other messages change with every bead or bend and belong
beside the tray or the forecast. It leaves out the shortcuts' help sheet, which would take nine rows
to say "1 to 9", and extra/undo, which can't show its newest step without taking it. Undo has to see
whether that step's slide is empty, and its claims are about the steps. The grid that gives a puzzle's
beads their slides is plain radio buttons. It isn't a data table, since it has no records to sort or
filter, or a sortable board, since the beads' order is set.
