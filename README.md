# Beads in the Right Order

A game for the browser. Beads drop from a hopper in the wrong order, and you race them down
differently curved slides so that they overtake each other and land in the order that three
necklaces need. There are nine untimed puzzles too. It's written in Stet, whose pages are
experimental, and has been tried only in Chromium.

    stet run --watch    # serves the page, and prints its address
    stet test --scripts # needs Node 22.15 or later, and Chromium
    stet prove
    stet release        # writes the site to site/dist

## How to play

- **Flick** the front bead onto a slide in the lit bay. Drag it there, click the slide, or press 1
  to 9. Pointing at a slide previews the ride, and the place where the bead would land unless a
  later one overtook it.
- **Overtake.** Send an early bead down a shallow slide, and the next one down a steep swoop.
- **Bend** an empty slide by dragging its handles, or with the arrow keys.
- **Undo** a bend with the button, Ctrl+Z or Cmd+Z. Its rules are below.
- **Keep up.** The tray holds three beads, and a fourth spills the front one onto a gold slide. The
  tray turns red a beat before that.
- A right bead earns 10, and 5 more for each bead that it overtook. A flawless necklace adds 50.
  The hopper shuts when nine necklaces hang. Beads that are still sliding land and count, so more
  than nine can hang in the end.

Nothing moves until the first flick. P pauses, and so does leaving the window while the hopper is
open. The browser keeps your best score at each of the three paces, with one exception under "Known
limits". It doesn't keep a game in progress.

The hopper deals only for the three necklaces on show, so it may run out, and miss a beat or more
while their last beads slide. A new game resets the slides that you bent. A score counts once the
last bead lands, so it isn't kept if you leave before that.

## Small screens, fingers and double clicks

- Before the first flick, the beads in the tray and the tube are in full view, and so are the paces,
  the best score and "Puzzles". That goes for any window from 320 × 520 upright or 667 × 320 sideways.
- A touch takes hold of the handle or the front bead that a mouse would at its center, however wide
  the finger. A press on a handle never flicks a bead.
- A touch that's centered on a slide's button flicks as it comes down, even from a second finger. So
  does one that the browser gives to a button nearby, unless it's on a handle or the front bead.
- Once a click or tap has closed a dialog, a press within half a second and 20 px of it does nothing,
  however long it's held. Any other press, and any key, acts at once.

## What the preview promises

A flick *displaces* a sliding bead if it moves it from a place that wants it to one that doesn't, or
off the necklace's end.

- **Green** means that the bead and those sliding ahead of it would all be right, and that it would
  displace none.
- **Amber for a right place** says how many beads it would displace, or else that a bead ahead of it
  is out of place.
- **Amber for an early bead** promises that it comes right if you send N beads past it. The promise
  is made just when the flick displaces nothing, and N of the beads behind it, in the tray or the
  hopper, are both:
  - wanted earlier in that necklace. Beads of one kind take their places in the order they drop.
  - able to land strictly before it on the bay's quickest slide, if they're flicked half a second
    after they drop, or half a second from now if they're in the tray.
- **Red for an early bead** says that it's too early, and gives the first remedy that applies. It
  names a slide of that bay that's green or has the promise. Or it says to hold the bead, if one
  that's wanted earlier has yet to drop and the tray isn't red. Or it says that none is slow enough.
- **Red for a late bead** names a slide that isn't too late, and prefers one that isn't red. Or it
  says that none is quick enough.
- **With nothing pointed at,** the words ask for a quicker slide unless all three are too late, and
  then say that none is quick enough. They say to buy a bead time only if some slide is green or has
  the promise, and otherwise to hold it or that none is slow enough. The opening advice is fixed.

The promise assumes no more bending, and says nothing of the passing beads' order among themselves.
It also assumes that they can be flicked, which they can't if the ninth necklace shuts the hopper
first.

After a bead goes to the wrong bay, two beads of a kind can be left for one earlier place. Only the
first to drop counts toward a rescue, and neither does if a sliding bead is set to fill that place.

## Puzzles

"Puzzles", beside the paces, leads to nine untimed puzzles, and "Hopper game" leads back. The hooks
on the rail choose among them. Each has one bay, a necklace, an order in which its beads leave, a
steady beat and a par, which site/src/rules/puzzle.stet lists. Every par can be made, and no puzzle
can be solved without bending. The hopper game has its own slides, rail and best scores.

- **Plan.** Give each bead a slide, and bend the slides. At first every bead has gold, and nothing
  is bent. A *fixed* slide can't be bent, and a *closed* one can't be bent or used. "Hint" gives each
  bead the slide that it has in a plan which makes par, and bends nothing. "Start over" restores the
  first plan, and leaves the hook and the best time.
- **The forecast** shows over each place the bead that would land there, when, and whether that's
  right. While any place is wrong, its words lead with the first, and say how much later than that
  place's bead the next one of the wanted kind lands. That's 0.00 s if it loses a dead heat. They
  then give the finishing time, and only a flawless forecast compares that with par. These times are
  rounded up to a hundredth of a second, and so are the slides' and the best.
- **Run** flicks the first bead at time 0, and another on each beat. The hop, dead heats and pausing
  are as in the hopper game, but nothing spills or scores, and the number keys do nothing. The plan
  can't change until the run is stopped or its result is closed. "Stop", or leaving the puzzle,
  before the last bead lands records nothing.
- A run **solves** the puzzle if its necklace is flawless, and **makes par** if it also finishes at
  or under par, to the millisecond. A forecast earns nothing.
- **A hook** shows the puzzle's last finished run until one solves it. From then on it shows the
  solved necklace, with a mark once par is made.

The browser keeps each puzzle's plan, hook and best solving time. A kept plan that's damaged or
breaks a rule gives way to the first plan, and a hook that's plainly damaged to an empty one. Neither
affects the other, or another puzzle. A reload opens the hopper game.

- **A puzzle opens with the plan that any tab changed last,** if the browser could keep it. An action
  that leaves a tab's plan as it was leaves the kept plan alone. A drag that goes out and back counts
  as a change.
- **Tabs share their hooks and best times.** No run loses a kept solved necklace or mark, or worsens
  a kept best time.
- **If the browser refuses a plan or a hook,** the page says so in place of its usual line of help,
  and that tab remembers it until the next reload. It forgets the plan once another tab keeps a later
  one. It shows the better of its own hook and the browser's, and keeps that at its next finished run
  of that puzzle. Solved beats unsolved, and a quicker time beats a slower one.

## Undo

"Undo", Ctrl+Z or Cmd+Z takes back the newest step, and then the one before, as far back as the steps
go. There's no redo, so holding the keys down takes back only one. It puts back exactly what was
there, and never takes back a flick, a landing, a score, a hook or a best time.

- **A step** is one whole drag of a handle, or one arrow press, and each repeat of a held arrow is a
  press. In a puzzle, so are changing a bead's slide, "Hint" and "Start over". Anything that changed
  nothing is no step, such as a drag that ends where it began.
- **In the hopper game,** Undo gives the slide the shape that it had, and the hopper doesn't wait. In
  a puzzle the forecast follows, and the browser keeps the plan as it then stands.
- **It can't act** if there's no step, if a bead is on the newest step's slide, while a puzzle runs,
  or while a dialog is open. It then changes nothing, and the page says why. The step waits, and
  isn't skipped for an older one. In the hopper game the reason takes the advice's place for up to
  four seconds, or until you flick, bend or point at something else.
- **During a drag,** Undo lets go of the handle, and what has been dragged so far is the newest step.
  Another step that's made during a drag cuts the drag in two.
- **Steps are forgotten** by a new hopper game, by opening a puzzle, and by a reload. A puzzle's steps
  outlast its runs, and the hopper game's outlast a change of pace or a visit to the puzzles.

## What the brief left open

- Each necklace has its own three slides and its own three kinds of bead. Any bead can go down any
  slide, and takes the next place on that necklace, right or wrong.
- Beads slide from rest with no friction, and pass through each other.
- A bead takes 0.4 s to hop to the top of any slide, and the times that are shown include that.
- Times are in whole milliseconds, and a dead heat goes to the bead that was flicked first.
- A slide is occupied from the flick to the landing.
- A ride of over 15 seconds counts as stranding. A handle that's pulled too far stops at the last
  shape that works.

## Known limits

REVIEWS.md has the steps for each.

- A hint that the browser refuses to keep gets no warning at the time.
- After a refused best score, and then a save in another tab, a tab may show later bests that it
  doesn't keep, with no new warning.
- If a bead spills during a click on a slide's button, the next bead goes down that slide.
- On a sideways phone a handle answers only within about 6 px, and a drag that misses it may flick.
- On a small phone, a puzzle's Undo, Hint, Start over and Run are below the fold, and a swipe on the
  bay doesn't scroll to them.
- A puzzle's "Start over" can't be undone once you've looked at another puzzle.
- An impossible best time in edited or damaged storage may be believed, and the page can't reset it.
- Alt+Left, the browser's Back key, bends a slide whose handle has the focus.

## The rules, and how they're checked

The proofs are about the rules in site/src/rules, and the two functions that store a puzzle. They
leave three gaps in everything below.

- **The page is only tested.** That covers its gestures, clock, pausing and dialogs, whether it hands
  the rules the right slide and time, and all that it draws and says.
- **What the browser keeps is mostly only tested.** No proof says that what's stored can be read
  back. A browser has no lock either, so a tab can miss what another saved a few milliseconds before.
- **A panic or a hang isn't ruled out.**

### Slides

**Travel time comes from gravity and the slide's curve.**
- Proved: a ride is worked out from 1,000 points on the slide's own curve, and at each a bead has the
  speed that its fall gives it.
- Only tested: adding those up to a time, and where a bead is between them. The tests use the formula
  for a straight slope, and the cycloid, which no slide may beat. Times also agree to within 0.5% with
  a separate simulation of Newton's law, on generated curves and on the highest humps allowed.

**No slide can strand a bead.**
- Proved: every slide stays below its start, and a bead is moving at all 1,000 points of its ride,
  even with the computer's rounding. A shape is refused exactly when it doesn't set off downhill, it
  climbs back to the height of its start, or its ride isn't between 1 ms and 15 s.
- Only tested: where a handle stops when it's pulled too far.

**An occupied slide can't be bent.**
- Proved: in the hopper game, a bend is refused exactly when a bead is on that slide. Otherwise that
  slide gets the new shape, and no other slide, bead or necklace changes. Only a bend changes a
  slide, so this holds for Undo too.

### The hopper game

**The preview agrees with the ride.**
- Proved: a flick puts the tray's front bead on the chosen slide, with the landing time and the place
  in line that the preview gave, and leaves the other beads and bays alone. The bead is threaded in
  that bay at that very millisecond, at any frame rate.

**The preview says whether a bead would be right.**
- Proved: it calls a bead right (green) exactly when the necklace on show wants it in that place,
  the beads sliding ahead of it are right too, and it would displace none. If its place is right but
  it would displace beads, the preview counts them correctly.
- Proved: a place that's said to want the bead is empty, and does want that kind. Some place is
  named whenever the one behind all the sliding beads wants it.
- Only tested: the other verdicts, such as "too late", apart from the rescue below.

**A rescue is promised only when it's in reach.**
- Proved: an early bead is told that it "comes right if you send N beads past it" exactly when "What
  the preview promises" allows that, and is otherwise too early. The place N further on does want it,
  and the bay has a slide that's over half a second quicker.
- Only tested: which place a bead is meant for, and so which beads are wanted earlier. The proof takes
  those as given. The choice of remedy is only tested too.

**Beads are threaded in the order they arrive.**
- Proved: each bay's beads are threaded in order of landing time, even from one necklace to the next.
  A flicked bead lines up behind any that it ties with, and each landing takes the first in line.

**No bead is lost or doubled.**
- Proved: beads leave the hopper only from the front. A bay's slides, its thread and its necklaces on
  the rail hold exactly the beads that were sent to it.

**A spill comes with a beat's warning.**
- Proved: only a full tray spills, and only if it was already jammed a beat before. Jammed means
  full, with another bead waiting to drop.
- Only tested: that a jammed tray does spill, and onto the gold slide of the bead's own bay.

**Finished necklaces hang with their mistakes.**
- Proved: a necklace hangs as soon as it's finished and no sooner, just as it was on the thread, and
  never changes or leaves its hook. No bead leaves the hopper once nine hang, and the game is over
  exactly when the slides are empty too.
- Only tested: that a game gets that far.

**The hopper gradually speeds up.**
- Proved: until the hopper shuts, no beat is longer than the one before or over 2% shorter, and after
  60 beats they're half as long. The pace can't be changed after the first flick.
- Only tested: that a bead drops on each beat, unless the hopper has run out.

The jumbling, the deal and the score are only tested. Whole games of careless play are compared with
a plain model, and a scripted player makes nine flawless necklaces at every pace.

### Puzzles

**A run is its forecast.**
- Proved: the forecast has each of the puzzle's beads once, flicked on its beat, and landing after
  the hop and its planned slide's ride. They're in order of landing, and a dead heat goes to the
  earlier flick. It works out the finishing time, the first wrong place and the wanted bead's
  lateness as "Puzzles" above describes. A run threads just the forecast's beads, in that order and
  at those times, at any frame rate.
- Only tested: rounding the times, and that a run threads what the hopper game's bay would.

**A plan keeps to its limits.**
- Proved: no plan gives a bead a closed slide, or has a fixed or closed one bent, and a plan refuses
  no other change. A hint bends nothing. Nothing changes the plan during a run.
- Only tested: that a change reaches the plan when there's no run, and that the nine puzzles and
  their limits are the ones that the owner asked for.

**Every par can be made, and only by bending.**
- Only tested: one test tries every way to give each puzzle's beads unbent slides. Another makes each
  par on the page, with the hint and the arrow keys.

**Only a finished run earns anything.**
- Proved: a run has no result until its last bead lands, and then solves the puzzle or makes par
  exactly as "Puzzles" above describes.
- Proved, of what one run does to the hook that it's given: an unfinished run changes nothing, and
  one with mistakes hangs unless the puzzle is solved. A solving run leaves the better of its own time
  and the best. Only making par wins the mark, and the run never takes it away.
- Only tested: that "Stop" or leaving ends a run.

**One tab doesn't undo another's work.**
- Proved: a run saves a hook only after reading the browser's, and if that one is solved, what it
  saves is solved too and no slower. The better of two hooks is one of them, and is solved and no
  slower if either is solved.
- Proved: the function that keeps a plan writes exactly when the plan differs from the one that it's
  told came before.
- Checked by the compiler: nothing else writes to storage, but for the best scores and muting.
- Only tested: that it's told the right plan, that a run's hook is saved at all, turning hooks into
  text and back, and what a tab shows after a refusal. Two tabs that edit at random, as storage fills
  and empties, are compared with a plain model.

**A kept plan can't break a rule.**
- Proved: once a kept plan has been read, it's restored with its own slides and shapes if it keeps
  every rule, and is otherwise refused.
- Only tested: falling back to the first plan, and checking a kept hook. That check catches only some
  impossible best times.

### Undo

**Undo puts back exactly what was there.**
- Proved: each change to a slide's shape or to a plan leaves a step, and nothing else does. A whole
  drag leaves one step, or none if it ends where it began. Undo takes back just the newest step, and
  gives back the very same slides, with the same times. It refuses, and changes nothing, exactly when
  there's no step, the step's slide is occupied, or the puzzle has a run.
- Only tested: which movements of the hand make one drag, when steps are forgotten, and that Undo also
  refuses while a dialog is open.

**Undo takes back nothing that was played or earned.**
- Proved: in the hopper game it leaves the clock, the hopper, the sliding beads, the threads, the
  rail, the score and every other slide as they were. It never changes a puzzle's run.
- Checked by the compiler: it saves nothing in the hopper game, and in a puzzle it saves only through
  the function that keeps a plan.
- Only tested: that keeping a plan leaves the hooks and best times alone.

### Small screens, fingers and double clicks

These are only tested. The opening screen is measured in 120 windows on a touch screen. The scripts
in test/ touch the built page with fingertips up to 80 px wide, and compare them with a mouse. Each
button that closes a dialog is pressed twice, and a press is tried on either side of both limits.

### Not checked

No test listens to the sounds. A test hides the tab to see that the game pauses, but none takes the
focus from the window. Touch is emulated, and hasn't been tried on a real phone.

## The code

site/src/rules has the rules, with no vars or views. Most of the claims are in its game.stet, and
ledger.stet defines their terms. Its steps.stet has Undo's steps, which bends.stet keeps for the
hopper game and bench.stet for a puzzle. site/src/board draws the game. session.stet holds the game
and its clock, hand.stet the pointer's gestures, and double_press.stet the guard that follows a
dialog. site/src/puzzles is the puzzles' screen, where workshop.stet holds the open puzzle and its
clock, and kept.stet what the browser keeps.

The page uses Stet's look, dialogs, tabs, tooltips, shortcuts and icons. It uses a toast only to
answer Ctrl+Z over a dialog, because its other messages change with every bead or bend and belong
beside the tray or the forecast. It leaves out the shortcuts' help sheet, which would take nine rows
to say "1 to 9", and extra/undo, which can't show its newest step without taking it. Undo has to see
whether that step's slide is empty, and its claims are about the steps. The grid that gives a puzzle's
beads their slides is plain radio buttons. It isn't a data table, since it has no records to sort or
filter, or a sortable board, since the beads' order is set.
