# Beads in the Right Order

A game for the browser. Beads drop from a hopper in the wrong order, and you race them down
differently curved slides so that they overtake each other and land in the order that three
necklaces need. There are nine untimed puzzles too. It's written in Stet, whose pages are
experimental, and has been tried only in Chromium.

    stet run --watch    # serves the page, and prints its address
    stet test           # needs Node 22.15 or later, and Chromium
    stet prove
    stet release        # writes the site to site/dist

## How to play

- **Flick** the front bead onto a slide in the lit bay. Drag it there, click the slide, or press 1
  to 9. Pointing at a slide previews the ride, and the place where the bead would land unless a
  later one overtook it.
- **Overtake.** Send an early bead down a shallow slide, and the next one down a steep swoop.
- **Bend** an empty slide by dragging its handles, or with the arrow keys.
- **Undo** a bend with the button, Ctrl+Z or Cmd+Z. Its rules are below.
- **Keep up.** The tray holds three beads, and a fourth spills the front one onto a gold slide. The
  tray turns red a beat before that.
- A right bead earns 10, and 5 more for each bead that it overtook. A flawless necklace adds 50.
  The hopper shuts when nine necklaces hang. Beads that are still sliding land and count, so more
  than nine can hang in the end.

Nothing moves until the first flick. P pauses, and so does leaving the window while the hopper is
open. The browser keeps your best score at each of the three paces, but not a game in progress.

The hopper deals only for the three necklaces on show, so it may run out, and miss a beat or more
while their last beads slide. A new game resets the slides that you bent. A score counts once the
last bead lands, so it isn't kept if you leave before that.

## What the preview promises

A flick *displaces* a sliding bead if it moves it from a place that wants it to one that doesn't, or
off the necklace's end.

- **Green** means that the bead and those sliding ahead of it would all be right, and that it would
  displace none.
- **Amber for a right place** says how many beads it would displace, or else that a bead ahead of it
  is out of place.
- **Amber for an early bead** promises that it comes right if you send N beads past it. The promise
  is made just when the flick displaces nothing, and N of the beads behind it, in the tray or the
  hopper, are both:
  - wanted earlier in that necklace. Beads of one kind take their places in the order they drop.
  - able to land strictly before it on the bay's quickest slide, if they're flicked half a second
    after they drop, or half a second from now if they're in the tray.
- **Red for an early bead** says that it's too early, and gives the first remedy that applies. It
  names a slide of that bay that's green or has the promise. Or it says to hold the bead, if one
  that's wanted earlier has yet to drop and the tray isn't red. Or it says that none is slow enough.
- **Red for a late bead** names a slide that isn't too late, and prefers one that isn't red. Or it
  says that none is quick enough.
- **With nothing pointed at,** the words ask for a quicker slide unless all three are too late, and
  then say that none is quick enough. They say to buy a bead time only if some slide is green or has
  the promise, and otherwise to hold it or that none is slow enough. The opening advice is fixed.

The promise assumes no more bending, and says nothing of the passing beads' order among themselves.
It also assumes that they can be flicked, which they can't if the ninth necklace shuts the hopper
first.

After a bead goes to the wrong bay, two beads of a kind can be left for one earlier place. Only the
first to drop counts toward a rescue, and neither does if a sliding bead is set to fill that place.

## Puzzles

"Puzzles", beside the paces, leads to nine untimed puzzles, and "Hopper game" leads back. The hooks
on the rail choose among them. Each has one bay, a necklace, an order in which its beads leave, a
steady beat and a par, which site/src/rules/puzzle.stet lists. Every par can be made, and no puzzle
can be solved without bending. The hopper game has its own slides, rail and best scores.

- **Plan.** Give each bead a slide, and bend the slides. At first every bead has gold, and nothing
  is bent. A *fixed* slide can't be bent, and a *closed* one can't be bent or used. "Hint" gives each
  bead the slide that it has in a plan which makes par, and bends nothing. "Start over" restores the
  first plan, and leaves the hook and the best time.
- **The forecast** shows over each place the bead that would land there, when, and whether that's
  right. While any place is wrong, its words lead with the first, and say how much later than that
  place's bead the next one of the wanted kind lands. That's 0.00 s if it loses a dead heat. They
  then give the finishing time, and only a flawless forecast compares that with par. These times are
  rounded up to a hundredth of a second, and so are the slides' and the best.
- **Run** flicks the first bead at time 0, and another on each beat. The hop, dead heats and pausing
  are as in the hopper game, but nothing spills or scores, and the number keys do nothing. The plan
  can't change until the run is stopped or its result is closed. "Stop", or leaving the puzzle,
  before the last bead lands records nothing.
- A run **solves** the puzzle if its necklace is flawless, and **makes par** if it also finishes at
  or under par, to the millisecond. A forecast earns nothing.
- **A hook** shows the puzzle's last finished run until one solves it. From then on it shows the
  solved necklace, with a mark once par is made.

The browser keeps each puzzle's plan, hook and best solving time. A kept plan that's damaged or
breaks a rule gives way to the first plan, and a damaged hook to an empty one. Neither affects the
other, or another puzzle. Tabs share their hooks and best times, and a puzzle opens with the plan
that any of them changed last. A reload opens the hopper game. If the browser refuses to keep
something, the page says so, and remembers it until the next reload.

## Undo

"Undo", Ctrl+Z or Cmd+Z takes back the newest step, and then the one before, as far back as the steps
go. There's no redo, so holding the keys down takes back only one. It puts back exactly what was
there, and never takes back a flick, a landing, a score, a hook or a best time.

- **A step** is one whole drag of a handle, or one arrow press, and each repeat of a held arrow is a
  press. In a puzzle, so are changing a bead's slide, "Hint" and "Start over". Anything that changed
  nothing is no step, such as a drag that ends where it began.
- **In the hopper game,** Undo gives the slide the shape that it had, and the hopper doesn't wait. In
  a puzzle the forecast follows, and the browser keeps the plan as it then stands.
- **It can't act** if there's no step, if a bead is on the newest step's slide, while a puzzle runs,
  or while a dialog is open. It then changes nothing, and the page says why. The step waits, and
  isn't skipped for an older one. In the hopper game the reason takes the advice's place for up to
  four seconds, or until you flick, bend or point at something else.
- **During a drag,** Undo lets go of the handle, and what has been dragged so far is the newest step.
  Another step that's made during a drag cuts the drag in two.
- **Steps are forgotten** by a new hopper game, by opening a puzzle, and by a reload. A puzzle's steps
  outlast its runs, and the hopper game's outlast a change of pace or a visit to the puzzles.

## What the brief left open

- Each necklace has its own three slides and its own three kinds of bead. Any bead can go down any
  slide, and takes the next place on that necklace, right or wrong.
- Beads slide from rest with no friction, and pass through each other.
- A bead takes 0.4 s to hop to the top of any slide, and the times that are shown include that.
- Times are in whole milliseconds, and a dead heat goes to the bead that was flicked first.
- A slide is occupied from the flick to the landing.
- A ride of over 15 seconds counts as stranding. A handle that's pulled too far stops at the last
  shape that works.

## The rules, and how they're checked

The proofs are about site/src/rules, and about calls that return, so they don't rule out a panic or
a hang. That the page passes the rules the right slide and the right time, and draws what they say,
is only tested.

**Travel time comes from gravity and the slide's curve.** It's proved that a slide's ride is worked
out from 1,000 points on its own curve, and that a bead's speed at each is the speed that its fall
gives it. Adding those up to a time, and placing a bead between them, are only tested: against the
formula for an inclined plane, against the cycloid that no slide may beat, and to within 0.5% against
a separate simulation of Newton's law, on generated curves and on the highest humps that are allowed.

**The preview agrees with the ride.** It's proved that a flick takes the tray's front bead, puts it
on the chosen slide with the landing time and the place in line that the preview gave, and leaves
the other beads and bays alone. It's proved that the bead stays there until that very millisecond,
and is then threaded in that bay, however the time is cut into frames. It's proved that the preview
calls a bead right exactly when the necklace on show wants it in that place, wants the beads that
are sliding ahead of it in theirs, and none would be displaced. It's proved that a right place which
would displace beads is reported as that, with their number. It's proved that the place which a bead
is said to be wanted in is empty and has that bead in its pattern, and that some place is named
whenever the next free one wants it. The other verdicts, apart from the rescue below, are only
tested. So are the page's colors, words, tags and strobes. Its times and strobes are read back for
all nine slides against the wires that are drawn.

**A rescue is promised only when it's in reach.** Which of its kind's places a bead is meant for, and
so which beads are wanted earlier, is only tested. Given those, it's proved that an early bead has
the promise exactly when the rule above allows it, with drop times that follow the hopper's beats,
and is otherwise too early. It's proved that the place N further on wants the bead, and that the bay
has a slide that's over half a second quicker. The choice of remedy and the words with nothing
pointed at are only tested, against a plain model through whole generated games.

**Beads are threaded in the order they arrive.** It's proved that each bay's beads are in order of
landing time, from one necklace to the next. It's proved that a flicked bead lines up behind any
that it ties with, and that each landing takes the first in line.

**No bead is lost or doubled.** It's proved that beads leave the hopper only from the front, and that
a bay's slides, its thread and its necklaces on the rail hold exactly the beads that were sent to it.
It's proved that a tray spills only if it was already jammed a beat before. That a jammed tray turns
red and does spill, and onto the bead's own gold slide, is only tested.

**Finished necklaces hang with their mistakes.** It's proved that a necklace hangs as soon as it's
finished and no sooner, with the pattern and the beads that it had on the thread, and that it never
changes or leaves its hook. It's proved that no bead leaves the hopper once nine hang, and that the
game is over just when the slides are empty too. That a game gets that far is only tested.

**An occupied slide can't be bent.** It's proved that a bend is refused exactly when a bead is on
that slide, that otherwise the named slide gets the new shape and no other slide, bead or necklace
changes, and that no other move in a game changes a slide. Undo makes such a bend, so it's bound too.

**No slide can strand a bead.** It's proved, in exact arithmetic, that every slide's curve stays
below its start. It's proved that the floating-point curve which is ridden has the same depth, to
within 1e-10, at every millionth of the way, and that a bead is moving at all 1,000 points of its
ride. It's proved that a shape is refused only if it doesn't set off downhill, climbs back to the
height of its start, or is timed at anything but 1 ms to 15 s, and always in those cases. That the
drawn wire is the same curve, and where a handle stops when it's pulled too far, are only tested.

**The hopper gradually speeds up.** It's proved of the formula for a beat's length that it never
grows, never shrinks by over 2% at once, and has halved after 60 beats. It's proved that the hopper's
beats keep to that formula on the game's clock until it shuts, and that its pace can't be changed
after the first flick. That a bead drops on each beat, unless the hopper has run out, is only tested.

**A puzzle's run is its forecast.** It's proved that the forecast has each of the puzzle's beads
once, flicked on its beat, and landing after the hop and its planned slide's ride. It's proved that
they're in order of landing, with a dead heat to the earlier flick, and that the finishing time, the
first wrong place and its lateness are as described above. It's proved that a run's thread has just
the forecast's beads whose time has come, in that order and with those times, however the time is
cut into frames. Puzzles use the same slides, so what's proved above of gravity and stranding holds
in them too. The tags, the words, their rounding and pausing are only tested, and so is that a run
threads what the hopper game's bay would.

**A plan keeps to its limits.** It's proved that no plan gives a bead a closed slide or has a fixed
or closed one bent, that a plan refuses no other change, that a hint bends nothing, and that
nothing changes the plan during a run. That a change reaches the plan at other times, and that the
table of puzzles and limits is the owner's, are only tested.

**Every par can be made, and only by bending.** This isn't proved. One test tries every way to give
each puzzle's beads unbent slides. Another makes each par on the page, with the hint and the arrow
keys.

**Only a finished run earns anything.** It's proved that a run has no verdict until its last bead
lands, and then solves the puzzle or makes par exactly as described above. It's proved that an
unfinished run leaves a hook alone, that one with mistakes hangs unless the puzzle is solved, that
the best time is the least of the solving runs', and that the mark is won just by making par and
isn't lost to a later run. Drawing the hook, and that "Stop" or leaving ends a run, are only tested.

**A kept plan can't break a rule.** Once it has been read, it's proved to be restored with its own
slides and shapes if it keeps every rule, and otherwise refused. Writing and reading the browser's
storage, falling back to the first plan, and checking a kept hook are only tested.

**Undo puts back exactly what was there.** It's proved that a change which changes a slide's shape or
a plan leaves a step with what was there before, that a drag's later changes join its step or cancel
it, and that nothing else leaves one. It's proved that Undo takes back just the newest step, and
refuses, changing nothing, exactly when there's none, its slide is occupied or the puzzle has a run.
A step keeps only shapes and each bead's slide, and it's proved that those give back the very same
slides, with their rides and times. Which movements of the hand make one drag, when steps are
forgotten, the refusal behind a dialog, the words and keeping the plan are only tested.

**Undo takes back nothing that was played or earned.** It's proved that in the hopper game it leaves
the clock, the hopper, the sliding beads, the threads, the rail, the score and every other slide as
they were, and that it never changes a puzzle's run. The compiler checks that it stores nothing in the
hopper game, and in a puzzle only through the function that keeps a plan. That the hooks and best
times on the page stay as they were is only tested.

Also only tested are the jumbling, the deal, the score, the gestures and the dialogs, and that a
scripted player can make nine flawless necklaces at every pace. Whole games of careless play are
compared with a plain model. No test listens to the sounds. Hiding the tab is tested to pause the
game, but the window's losing focus isn't.

## The code

site/src/rules has the rules, with no vars or views. Most of the claims are in its game.stet, and
ledger.stet defines their terms. Its steps.stet has Undo's steps, which bends.stet keeps for the
hopper game and bench.stet for a puzzle. site/src/board draws the game. session.stet holds the game
and its clock, and hand.stet the pointer's gestures. site/src/puzzles is the puzzles' screen, where
workshop.stet holds the open puzzle and its clock, and kept.stet what the browser keeps.

The page uses Stet's look, dialogs, tabs, tooltips, shortcuts and icons. It uses a toast only to
answer Ctrl+Z over a dialog, because its other messages change with every bead or bend and belong
beside the tray or the forecast. It leaves out the shortcuts' help sheet, which would take nine rows
to say "1 to 9", and extra/undo, which can't show its newest step without taking it. Undo has to see
whether that step's slide is empty, and its claims are about the steps. The grid that gives a puzzle's
beads their slides is plain radio buttons. It isn't a data table, since it has no records to sort or
filter, or a sortable board, since the beads' order is set.
