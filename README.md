# Beads in the Right Order

A game for the browser. Beads drop from a hopper in the wrong order, and you race them down
differently curved slides so that they overtake each other and land in the order that three
necklaces need. It's written in Stet, whose pages are experimental, and has been tried only in
Chromium.

    stet run --watch    # serves the page, and prints its address
    stet test           # needs Node 22.15 or later, and Chromium
    stet prove
    stet release        # writes the site to site/dist

## How to play

- **Flick** the front bead onto a slide in the lit bay. Drag it there, click the slide, or press 1
  to 9. Pointing at a slide previews the ride, and the place where the bead would land unless a
  later one overtook it.
- **Overtake.** Send an early bead down a shallow slide, and the next one down a steep swoop.
- **Bend** an empty slide by dragging its handles, or with the arrow keys.
- **Keep up.** The tray holds three beads, and a fourth spills the front one onto a gold slide.
- A right bead earns 10, and 5 more for each bead that it overtook. A flawless necklace adds 50.
  The hopper shuts when nine necklaces hang, and beads that are still sliding get to land.

Nothing moves until the first flick. P pauses, and so does leaving the window. The browser keeps
your best score at each of the three paces, but not a game in progress.

## What the brief left open

- Each necklace has its own three slides and its own three kinds of bead. Any bead can go down any
  slide, and takes the next place on that necklace, right or wrong.
- Beads slide from rest with no friction, and pass through each other.
- A bead takes 0.4 s to hop to the top of any slide, and the times that are shown include that.
- Times are in whole milliseconds, and a dead heat goes to the bead that was flicked first.
- A slide is occupied from the flick to the landing.
- A ride of over 15 seconds counts as stranding. A handle that's pulled too far stops at the last
  shape that works.

## The rules, and how they're checked

**Travel time comes from gravity and the slide's curve.** This is only tested: against the formula
for an inclined plane, against the cycloid that no slide may beat, and to within 0.5% against a
separate simulation of Newton's law, on generated curves and on the highest humps that are allowed.

**The preview agrees with the ride.** It's proved that a flicked bead gets the landing time and the
place in line that the rules' preview gave, and that no bead is left on a slide past its time. That
the page's words, tags and drawings show those same times and places is only tested.

**Beads are threaded in the order they arrive.** It's proved that each landing takes the bay's
earliest bead, and adds it to the end of the necklace without disturbing the rest. That the game
lands no bead ahead of its time, and hangs a finished necklace with its mistakes, is only tested.

**An occupied slide can't be bent.** It's proved that a bend is refused exactly when a bead is on
that slide, and that it leaves the bay's other slides and its beads alone.

**No slide can strand a bead.** It's proved, in exact arithmetic, that every slide's curve stays
below its start, so a bead always has some speed. That the floating-point curve which is drawn and
ridden does the same is only tested.

**The hopper gradually speeds up.** It's proved of the formula for a beat's length that it never
grows, never shrinks by over 2% at once, and has halved after 60 beats. That the hopper keeps to the
formula is only tested.

Also only tested are the jumbling, the score, the gestures and the dialogs, and that a scripted
player can make nine flawless necklaces at every pace. No test listens to the sounds.

## The code

site/src/rules has the rules, with no vars or views. site/src/board draws them. session.stet holds
the game and its clock, and hand.stet the pointer's gestures.

The page uses Stet's look, dialogs, tooltips, shortcuts and icons. It leaves out toasts, because its
messages change with every bead and belong beside the tray, and the shortcuts' help sheet, which
would take nine rows to say "1 to 9".
