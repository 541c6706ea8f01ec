# A Magnet in Invisible Syrup

A magnet won't stick to copper, and yet copper can stop it dead. On this page you swing, drop and slide a magnet past scrap from a canal, and watch the glowing eddy currents that catch it and drag the metal along. Then you saw the metal, and the loops have to find another way round.

## Running it

The page is written in Stet, whose pages are experimental. It needs Node 22.15 or later to build, and has been tried only in Chromium.

    stet run --watch    # serves it at http://127.0.0.1:8080

Open that address, and try this:

1. Press **Swing it**. The whole copper stops the magnet just short of the bottom of its swing, and the line under the picture soon says "Entry 1: −1.3°".
2. Press **Saw for me**. It cuts eleven slots in the sheet, which then has "151.6 cm sawn", and swings the magnet again.
3. Watch the magnet sail through and ring the bell. The line says "Entry 2: 60.0°", though no copper has gone.

## Using the rest

There are five experiments: a pendulum, four strips to drop past, a sheet on a trolley, hanging rings and a wheel. The orange button launches the magnet. The page also launches it as you first open each experiment, and plays a demo until you do something.

Any piece can be copper, aluminum, brass, lead or stainless steel, which its caption calls "Steel". Time runs at half speed, or a tenth in slow motion. Freeze it and saw, and the loops reroute before your eyes.

**How it works** explains the physics and lists the keys. All three tools work from the keyboard, and the cursor of the saw or the solder can stop at every seam. A shortcut that's held down acts once. While a list of metals has the focus, letters go to the list and not to the shortcuts.

### The tools

With **Hand**, drag anywhere to pull the magnet, and let go to drop or throw it.

With **Saw**, drag a straight line. If it's within about 8° of level or upright, it snaps to that, through where it began. Each piece is a grid of 4 mm cells, and a cut runs along the seams between them, with no width. So a slanting cut is a staircase, which is measured along its steps. Where two staircases are equally near the line, the saw takes the one that goes up or down first, from the left. **Saw for me** makes a ready set of cuts, and launches afresh.

With **Solder**, drag a line as you would with the saw, or just click. Each 4 mm step of a cut closes if its middle is within 5 mm, and a band shows that reach while you drag. A closed step is as if it had never been sawn. The left ring's gap and the wheel's holes aren't cuts, and stay open. A cut that has lost the metal on either side is an edge, so it stays too, and still counts as sawn. A stroke is one step for Undo, but one that closes nothing changes nothing at all.

**Undo** takes back the last 200 changes in each experiment, one at a time, and there's no Redo. **Mend** takes back every cut. Both can bring back fallen metal, which solder can't. An ordinary visit begins with whole metal, and cuts outlast a reload only in the notebook.

### Timing a drop

A drop is timed from the top of a strip to its bottom, unless the magnet is caught, leaves the strip's side, or has its strip changed on the way. Changing a strip clears its time. A drop by hand is timed too, so a throw or a drop down an edge can give a time that doesn't compare with the others.

A launched drop doesn't feel the next strip until its time is taken. If slanting cuts steer the magnet more than 8 mm aside, the next strip may glow without braking it.

### Trials and the notebook

A trial is the 1.2 s after you launch by the orange button, its key or Saw for me. In Drop it ends when the time is taken, and a drop with no time has no entry. Catching the magnet, launching again, or changing any metal or cut spoils a trial. Freeze and a visit to another experiment pause it. Throws and the page's own launches aren't trials. The line under the picture says how the trial is going.

A finished trial writes an entry in its experiment's notebook. An entry has a number that's never reused, a picture of each piece, the metals, the centimeters sawn and a figure. The figure is the rope's furthest angle past straight down, the drop's time, the trolley's or the wheel's top speed, or each ring's widest swing.

A trial with the same metals and cuts as an entry highlights that one, and writes no other. Cuts that fell away with an offcut don't make a trial new. The entry stands for the shape that's left, and keeps the centimeters of its first trial, even if that shape is later made with less sawing.

Entries are listed newest first, by greatest figure (the middle ring's) or by least sawn. Figures are compared as they're shown, and ties go newest first. A notebook holds 40 entries, and then the oldest that isn't pinned makes room. Each entry has four buttons:

- **Put back** gives the pieces the entry's metals and cuts, as one step for Undo, and launches nothing. In Drop it changes one strip, which gets the next drop.
- **Pin** draws the entry's speeds on the chart. A fourth pin is refused.
- **Copy link** gives an address of at most 2,000 characters, which opens the experiment with the entry's pieces and launches past them once. It stays in the address, so a reload opens it again. A link that can't be read opens the ordinary page, with a message.
- **Delete** is final, and a double click deletes only one entry.

### Saving

Entries and pins are saved in the browser, and shared by its tabs. Saving has these limits:

- If the browser won't save them, they last the visit, and the page says so. That tab may stay out of step with another, even once there's room again.
- If two tabs save within a few milliseconds of each other, one change can be lost, since a browser has no lock on its storage.
- A damaged entry is left out without a word, and the rest are kept. If nothing can be read, the page says so, sets the text aside, and starts again from entry 1.

Saved entries and links name seams of the pieces' grids. So each keeps whichever staircase it has, and changing a piece's size or shape would change what they mean.

### Goals

Ten goals suggest things to try, and the browser remembers those that you've met. The demo and a link's launch meet none, though the time of a link's drop stays on its strip. The launch that opens an experiment does count. A goal has to be met in the way that its lesson says:

- Dragging, towing and waving count only once the pointer, or the keyboard's cursor, has got at least 40 mm from where that hold began. It may then come back.
- Stirring counts only once the pointer or cursor has gone right round the hub in that hold, either way, with all the wheel's metal on. The circle begins again if it comes within 10 mm of the wheel's center, so that trembling on the hub or crossing it to and fro isn't going round. The magnet has to be pushing the wheel on while it turns at 120 rpm.
- The page can't always tell what made a piece move. So once a hold has gone that far, it can meet a goal with motion from elsewhere, such as a launch or a toppling wheel, and even while the pointer rests.
- A swing by hand can ring the bell for the goal of sawing slots, but not if it's thrown at over 50 cm/s.
- Sawn copper has to beat the time that Drop it gives whole brass, whatever the brass's caption shows. Whole brass must have been timed, but a drop by hand will do for that.

### The physics and the picture

At each step the page solves Kirchhoff's equations for the whole piece. The magnet is a dipole that passes 24 mm in front of the metal, so nothing collides, and only forces in the plane of the picture count. Currents settle at once. Their own magnetic field is left out, which is fair at a meter or two a second, and overstates the braking of a very hard throw.

A piece feels nothing if the magnet is more than 72 mm outside the rectangle that it was cut from. The glow starts when the magnet comes within that reach, so a ring jumps from nothing to about 4 A. An offcut falls unbraked, and has no current.

A sawn edge is drawn where the saw went, steps and all, so that even a hole of one cell shows. The rims of the rings and the wheel, and the wheel's holes, are drawn as true circles, though the current keeps to the cells. Other unsawn edges are smoothed, but only so far that a cut to a painted edge still reaches the true one. The faintest line of current can dip under a smoothed edge, and a bolt or the magnet may cover a cut.

## What is proved, and what is only tested

    stet prove
    stet test           # the page's tests need Chromium

The rules in bold must always hold, and the first four are those of SPEC.md. The proofs are about single jobs, such as braking one piece or writing one entry. That the page does each job when it should, with what you gave it, and does nothing else, is only tested. No proof rules out the page stopping with an error. That every current is a finite number is checked as the page runs.

### The currents

**Current never crosses a cut.** It's proved that no piece has current through a seam that's cut or has air on either side, even just after sawing, however near the solder came, and whatever a link or a saved entry held.

**What flows into a cell equals what flows out.** This is proved, and is exact, since currents are whole milliamps and are kept in a form that can't leak.

**Braking is worked out from the remaining shape.** It's proved that a piece's equations are always made from its present shape, and its weight from that shape and its present metal. That they're right, and that the braking and the motion use them rightly, is only tested.

**A magnet at rest starts no new current.** It's proved that while the magnet and a piece both have a speed of exactly zero, the piece has no current, and its braking gives no push and no heat. The code checks for that rest before it solves. That current also fades as the magnet slows, or as it and the metal come to move together, is only tested, and that's how a loose magnet or piece mostly comes to rest.

**Metal that moves past a still magnet carries current, and is braked,** as a real ring would be. It's proved that a moving piece near the magnet gets its currents from how fast it's passing. It's only tested that its place and speed are measured rightly, and that those currents are the ones a moving magnet would give it, and brake it.

These proofs would be just as true of a page with no current at all, so tests check that the currents are the right ones. On generated scraps, the currents and the force match a plain model that knows only voltages. A wide plate brakes within 2% of the textbook formula. Braking never adds energy, momentum passes between the magnet and the trolley, and one more cut never brakes harder.

### The saw and the solder

**The saw cuts the seams under your line, and a line that doesn't snap makes the same cut from either end.** It's proved that the saw cuts one unbroken staircase between two corners of the grid and nothing else, that a line cuts a sheet alike from either end, and that no earlier cut is mended. The staircase strays at most 2 mm across and 2 mm down from the straight line between its ends. It's only tested that those corners are the nearest to your line's ends, even on a piece that has moved or turned, and that the piece then keeps those cuts.

**Whatever is sawn right off falls away.** It's proved that metal stays if uncut metal joins it to a grip, such as a bolt or a string, and otherwise falls. Which cells a grip holds is only tested.

**Solder makes no cut, and closes none that's out of its reach.** It's proved that a stroke closes just the steps that are measured as within reach and have metal on both sides, adds or removes no metal, leaves a shape that sawing could, and changes nothing if it closes nothing. The measuring is only tested, on moved and turned pieces too. So are the band, and how a closed step looks and conducts.

**A piece goes on moving when it's changed.** It's proved that sawing, soldering, mending, undoing, putting back and changing a metal leave the magnet and every piece where they were, and going as fast.

### The notebook and links

**The same metals and cuts always give exactly the same figure.** All that's proved is that a trial stops if one of those six changes alters any piece. A launch is worked out in steps of 2 ms, whatever the frames are. Tests compare its figures exactly at several frame rates, in slow motion, and after Freeze, Put back, a reload and a link. They also check the figures against those of a separate model of voltages, and that catching the magnet spoils a trial.

**A link or a saved entry gives only pieces that sawing could have left.** Whatever cuts it lists, it's proved to give the experiment's own piece, with cuts only in its metal, less whatever they cut loose, and to leave the other pieces alone. A link is proved to read back as the metals and cuts that went into it. It's only tested that your cuts are listed rightly and sawn again as listed, that a damaged link is refused, and that a link is short enough.

**No entry is lost or changed, except by Delete or to make room,** within the limits of saving. It's proved that writing an entry keeps every other, except the oldest unpinned one in a full notebook, that Delete takes only its own, and that pinning and listing lose none. It's also proved that a notebook keeps to its limits on entries and pins, uses no number twice, and writes each result that reaches it unless it matches an entry. It's only tested that every finished trial reaches it, and no spoiled one does. So are what counts as a match, the order of the list, and all of saving.

### What is only tested

**The picture shows every cut, and no current in a cut or in the air.** On the page's pieces and on generated shapes, with generated cuts and holes, the outline takes in the middle of every cell of metal and of no cell of air, and hides no cut. The lines of current follow the flow and keep to the metal, and unsawn rims are within 0.2 mm of round. Tests read the canvas's pixels in and beside level, upright and slanting cuts, a hole of one cell and a ring, and at the line of 2 A, where the glow ends.

**From 320 pixels up, no caption covers another, whatever the metals.** Tests measure each metal's captions on screens up to 2,560 pixels wide, in one font.

**A click, or a pointer that's held still, never meets a goal of dragging, towing, waving or stirring.** The goals' rules for holds and for brass are compared with plain models, on generated holds, slots and drops.

The rest of the motion, the timing, the goals and the drawing are only tested too. What Undo and Mend bring back is compared with a plain list of changes in random play. The page's tests read back the meters, the chart, the captions and the notebook. The sound is run by a test, but nobody has listened to it. If the browser won't copy a link, a dialog shows it, which was tried only by hand.

## The code

The code is in site/src. The physics is in physics/, which has no vars or views, and the drawing is in picture/. station.stet is one experiment, flight.stet says which launches are trials and which count for a goal, and lab.stet has the page's state.

The page uses Stet's look, icons, tabs, dialog, toasts, tooltips, shortcuts and extra/undo. It leaves out extra/data_table, since the list of pieces is a form of at most four rows, and the notebook is a column of cards with three fixed orders and no columns to sort by. It leaves out extra/zoomable too, since a drag on the picture already pulls, saws or solders.
