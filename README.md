# A Magnet in Invisible Syrup

A magnet won't stick to copper, and yet copper can stop it dead. On this page you swing, drop and slide a magnet past scrap from a canal, and watch the glowing eddy currents that catch it and drag the metal along. Then you saw the metal, and the loops have to find another way round.

    stet run --watch    # serves it at http://127.0.0.1:8080
    stet test           # the page's tests need Chromium
    stet prove

It's written in Stet, whose pages are experimental. It has been tried only in Chromium, and needs Node 22.15 or later to build.

## Using it

- There are five experiments: a pendulum, four strips to drop past, a sheet on a trolley, hanging rings and a wheel. The orange button launches the magnet. Until you do something, the page plays by itself.
- With **Hand**, drag anywhere to pull the magnet, and let go to drop or throw it. With **Saw**, drag a straight line, which snaps to level or upright, through where it began, if it's within about 8°. Whatever is sawn right off falls away. **Saw for me** makes a ready set of cuts, and **Undo** and **Mend** take cuts back.
- With **Solder**, drag a line as you would with the saw, or just click. Each 4 mm step of a cut closes if its middle is within 5 mm, and a band shows that reach while you drag. A closed step is as if it had never been sawn. The left ring's gap and the wheel's holes aren't cuts, and stay open. A stroke is one step for Undo, unless it closes nothing, and then it changes nothing at all.
- Any piece can be copper, aluminum, brass, lead or stainless steel, which its caption calls "Steel".
- Time runs at half speed, or a tenth in slow motion. Freeze it and saw, and the loops reroute before your eyes.
- Ten goals suggest things to try. The browser remembers those that you've met.
  - Those of dragging, towing and waving count only once the pointer, or the keyboard's cursor, has got at least 40 mm from where that hold began. It may then come back.
  - That of stirring counts only once the pointer or cursor has gone right round the hub in that hold, either way, with all the wheel's metal on it.
  - The page can't always tell what made a piece move, and those two rules don't try to. So once a hold has gone that far, a goal can be met with motion that came from elsewhere, such as a launch or a toppling wheel, and even while the pointer rests.
  - Sawn copper has to beat the time that Drop it gives whole brass, whatever time the brass's caption shows. Whole brass must have been timed, but a drop by hand will do for that.
- **How it works** explains the physics and lists the keys. All three tools work from the keyboard too, and the cursor of the saw or the solder can stop at every seam. A shortcut that's held down acts once.

## The notebook

Each experiment has its own.

- **A trial** is the 1.2 s after you launch by the orange button, its key or Saw for me. In Drop it ends when the time is taken, and there's no entry if the magnet leaves the strip's side first. Catching the magnet, launching again, or changing any metal or cut spoils it. Freeze and visiting another experiment pause it. Throws and the page's own launches aren't trials. A line under the picture says how the trial is going.
- **An entry** has a number that's never reused, a picture of each piece, the metals, the centimeters sawn and a figure. That's the rope's furthest angle past straight down, the drop's time, the trolley's or the wheel's top speed, or each ring's widest swing. The same metals and cuts highlight their entry, and write no other.
- Entries are listed newest first, by greatest figure (the middle ring's) or by least sawn. Figures are compared as they're shown, and ties go newest first.
- **Put back** gives the pieces an entry's metals and cuts, as one step for Undo, and launches nothing. In Drop it changes one strip, which gets the next drop.
- **Pin** draws an entry's speeds on the chart, and a fourth pin is refused. **Delete** is final, and a double click deletes only one entry. A notebook holds 40 entries, and then the oldest that isn't pinned makes room.
- Entries and pins are saved in the browser, and shared by its tabs. If it won't save them, they last the visit, and the page says so. A tab that couldn't save may stay out of step with another tab, even once there's room again. A saved entry that's damaged is left out, and the rest are kept. If nothing can be read, the page says so, sets the text aside, and starts again from entry 1.
- **Copy link** gives an address of at most 2,000 characters. It opens the experiment with the entry's pieces, and launches past them once, which writes no entry and meets no goal. The link stays in the address, so a reload opens it again. A link that can't be read opens the ordinary page, with a message.

## What must always hold

1. The same metals and cuts always give exactly the same figure.
2. Whatever a link or a saved entry holds, the bench only gets pieces that sawing could have left, and no current crosses their cuts.
3. No entry is lost or changed, except by Delete or to make room.
4. Solder makes no cut, and closes none that's more than 5 mm from its line.
5. Current never crosses a cut that's still open, however near the solder came.
6. A slanting line that doesn't snap makes the same cut from either end.
7. From 320 pixels up, no caption covers another, whatever the metals.
8. A click, or a pointer that's held still, never meets a goal of dragging, towing, waving or stirring.

## The rules, and how they're checked

Each piece is a grid of 4 mm cells, and a cut runs along the seams between them. At each step the page solves Kirchhoff's equations for the whole piece. That code is in site/src/physics, which has no vars or views.

The proofs are about single jobs, such as braking one piece or writing one entry. That the page does each job when it should, with what you gave it, and does nothing else, is only tested.

| Rule | Proved | Only tested |
|-|-|-|
| Current never crosses a cut. | No piece ever has current through a seam that's cut, or that has air on either side, even just after sawing or soldering. Sawing a piece never mends an earlier cut. | That the lines that are drawn follow the current and keep to the metal, on generated plates and rings with slanting cuts and holes. |
| What flows into a cell equals what flows out. | It's exact for every cell. Currents are whole milliamps, and are kept in a form that can't leak. | |
| Braking is worked out from the remaining shape. | A piece's equations are always those made from its present shape, and its weight is always the one worked out from that shape and its present metal. | That those equations, their answers and that weight are right, and that the braking and the motion use them rightly. |
| A magnet at rest starts no new current. | While the magnet and a piece are both at rest, that piece has no current, and its braking gives no push and no heat. Rest means a speed of exactly zero, as when a hand holds the magnet over clamped metal, and the code checks for it before it solves. | That current also fades to nothing as the magnet slows, or as it and the metal come to move together. A loose magnet, or a piece that has been set moving, mostly comes to rest in that way. |
| Metal that moves past a still magnet carries current, and is braked. | A moving piece near the magnet isn't taken to be at rest. Its currents are worked out from how fast it's passing the magnet. | That its place and its speed past the magnet are measured rightly, that it gets the currents that a moving magnet would give it, and that they brake it. |
| The saw cuts the seams under your line. | It cuts one unbroken staircase between two corners of the grid, and nothing else. The staircase strays at most 2 mm across and 2 mm down from the straight line between them. A line makes the same cut in a sheet from either end. | That those are the corners nearest to your line's ends, even on a piece that has moved or turned, and that the piece then keeps those cuts. |
| Solder makes no cut, and closes only those within 5 mm. | A stroke closes each step of a cut that's measured as within 5 mm, if it still has metal on both sides. It closes no other, makes no cut, and adds or takes away no metal. It never makes a shape that sawing couldn't. A stroke that closes nothing spoils no trial, clears no time and leaves nothing to undo. | The measuring itself, even on a piece that has moved or turned. Also that a closed step looks and conducts as if it had never been sawn, and that the band shows the reach. |
| Whatever is sawn right off falls away. | Metal stays if uncut metal joins it to a grip, such as a bolt or a string, and otherwise falls. | Which cells a grip holds. |
| A piece goes on moving when it's sawn. | Sawing, soldering, mending, undoing, putting back or changing a metal leaves the magnet and every piece where they were, and going as fast. **Saw for me** is different, since it also launches afresh. | |
| The picture shows every cut, and no current in a cut or in the air. | | On the page's pieces and on generated shapes, with generated cuts and holes, the outline takes in the middle of every cell of metal and of no cell of air, and hides no cut. Unsawn rims are within 0.2 mm of round. The canvas's pixels are read in and beside level, upright and slanting cuts, a hole of one cell and a ring, and where the glow ends, at the line of 2 A. |
| The same metals and cuts give the same figure. | Only that a trial stops if sawing, soldering, mending, undoing, putting back or a new metal changes any piece. | The rule itself. A launch is worked out in steps of 2 ms, whatever the frames are. Tests compare its figures exactly at several frame rates, in slow motion, and after Freeze, Put back, a reload and a link. They also check the figures' sizes, and that catching the magnet spoils a trial. |
| A link or a saved entry gives only pieces that sawing could have left. | Whatever cuts it lists, it gives the experiment's own piece, with cuts only in its metal, less whatever they cut loose. The other pieces stay as they were. A link reads back as the same list of metals and cuts that went into it. | That your cuts are listed rightly, and are sawn again as listed. Also that a damaged link is refused, and that a link is short enough. |
| No entry is lost or changed, except by Delete or to make room. | Writing an entry keeps every other as it was, except the oldest unpinned one in a notebook of 40. Delete takes only its own, and pinning and listing lose none. A notebook never has more than 40 entries or three pins, or uses a number twice. A result that reaches the notebook is written, unless it matches an entry that's there. | That every finished trial reaches the notebook, and no spoiled one does. Also what counts as a match, the order of the list, and all of saving: a reload, a full or damaged store, and two tabs. Saving can lose entries, if what's saved is damaged or two tabs save at once. |

No proof rules out the page stopping with an error. That every current is a finite number is checked as the page runs.

The proofs would be just as true of a page that had no current at all, so the tests check that the currents are the right ones. On generated scraps, the currents and the force match a plain model that knows only voltages. A wide plate brakes within 2% of the textbook formula. Braking never adds energy, momentum passes between the magnet and the trolley, and one more cut never brakes harder.

The rest of the motion, the timing, the goals and all that's drawn are only tested. So is what Undo and Mend bring back, which is compared with a plain list of changes in random play. The goals' rules for holds and for brass are compared with plain models, on generated holds, slots and drops. The page tests read back the meters, the chart, the captions, the notebook and some of the canvases' pixels. They measure each metal's captions on screens from 320 to 2,560 pixels wide, in one font. The sound is run by a test, but nobody has listened to it. If the browser won't copy a link, a dialog shows it, which was tried only by hand.

A browser has no lock on its storage, so if two tabs save within a few milliseconds of each other, one change can be lost.

## What the owner has settled

- **An ordinary visit begins with whole metal.** Cuts outlast a reload only in the notebook.
- **There's no Redo.** The last 200 changes in each experiment can be undone.
- **An offcut falls unbraked,** and has no current.
- **Solder doesn't bring back fallen metal.** A cut that has lost the metal on either side is an edge, with nothing to solder it to, so it stays and still counts as sawn. Undo and Mend bring an offcut back.
- **The glow starts when the magnet comes within reach,** so a ring jumps from nothing to about 4 A.
- **"At rest" means at rest beside the metal.** A ring that swings past a still magnet does carry current, as a real one would. It's the ring's motion that starts it.
- **Currents settle at once.** Their own magnetic field is left out, which is fair at a meter or two a second, and overstates the braking of a very hard throw.
- **Cuts that fell away with an offcut don't make a trial new.** An entry stands for the shape that's left, and keeps the centimeters of its first trial, even if the shape is later made with less sawing.
- **A launched drop doesn't feel the next strip** until its time is taken. If slanting cuts steer the magnet more than 8 mm aside, the next strip may glow without braking it.
- **Saving keeps its limits.** Two tabs that save at once can lose an entry, a damaged entry goes without a word, and a tab that couldn't save may stay out of step with another.
- **While a list of metals has the focus, letters go to the list,** and not to the shortcuts.

## What I decided

- **The magnet is a dipole** that passes 24 mm in front of the metal, so nothing collides. Only forces in the plane of the picture count. A piece feels nothing if the magnet is more than 72 mm outside the rectangle that it was cut from.
- **A cut has no width,** and a slanting one is a staircase, which is measured along its steps. Where two staircases are equally near the line, it's the one that goes up or down first, from the left. A saved entry or a link keeps whichever it has.
- **A sawn edge is drawn where the saw went,** steps and all, so that even a hole of one cell shows. The rims of the rings and the wheel, and the wheel's holes, are drawn as true circles, though the current keeps to the cells. Other edges that the saw hasn't touched are smoothed, but only so far that a cut to a painted edge still reaches the true one. The faintest line of current can dip under a smoothed edge. A bolt or the magnet may cover a cut.
- **Saved cuts and links name seams of the pieces' grids.** So changing a piece's size or shape would change what they mean.
- **A drop is timed** from the top of a strip to its bottom, unless the magnet is caught or the strip is changed on the way. Changing a strip clears its time. A drop by hand is timed too, so a throw or a drop down an edge can give a time that doesn't compare with the others.
- **A goal has to be met in the way that its lesson says.** A swing by hand can ring the bell for the slots' goal, but not if it's thrown at over 50 cm/s. The magnet has to be pushing the wheel on while it turns at 120 rpm.
- **A pointer that comes within 10 mm of the wheel's center has gone over the hub,** and its circle begins again. Otherwise one that trembled on the hub, or went to and fro across it, would have gone round.

The page uses Stet's look, icons, tabs, dialog, toasts, tooltips, shortcuts and extra/undo. It leaves out extra/data_table, since the list of pieces is a form of at most four rows, and the notebook is a column of cards with three fixed orders and no columns to sort by. It leaves out extra/zoomable too, since a drag on the picture already pulls, saws or solders.
