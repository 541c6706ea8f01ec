# Reviews

## 2027-01-09, of commit 234840b

I found two small bugs, both in the goals. I found none in the currents, the saw, the solder or the links. Places are in the picture's millimeters.

### What I tried

- **The built page in Chromium:** the ticket's first two cases, Put back and Undo, reloads and a restart of the browser, a full, blocked, damaged and cut-short store, two tabs, double clicks and taps and a held Enter on Delete, and a phone's screen.
- **The largest notebook:** 40 heavily sawn entries in each experiment. No frame of a trial took 0.1 s. A wheel with 473.2 cm sawn had a link of 1,157 characters, which gave the same figure.
- **Tests that I didn't commit:** 60 random sessions of sawing, soldering, undoing and changing metals on moving pieces. No current crossed a cut, and each link gave back the same pieces and the same figures at another frame rate. A cut from one painted rim of a ring to the other broke the ring at each of 360 angles.

### Bugs

Each begins in a browser with nothing saved. A goal that's ticked stays ticked, so the player can't try for it again.

**1. Copper that's slower than brass meets the goal of beating brass.**

- **Input:** In Drop, let the first drop finish, and press Drop it twice, letting each finish. Brass takes 0.23 s. Saw from (74, 50) to (74, 240), and press Drop it. The copper takes 0.26 s, and no goal is met. With Hand, hold the magnet at (322, 60), just above the brass, and let go.
- **Right answer:** No goal is met. It asks for copper whose time with "Drop it" beats whole brass, and the notebook shows that this copper loses, by 0.26 s to 0.23 s. README.md says that a time by hand may not compare with the others, and that a goal has to be met in the way that its lesson says.
- **What it did:** The brass's caption became 0.27 s, the goal was ticked, and the page said of the copper, "Its shape made the difference."

**2. One click meets the goal of waving a ring out to 20°.**

- **Input:** Open Rings, where the page swings the magnet by itself. A second or two later, while the right ring's caption shows 21° or more, click once with Hand at (400, 210), without dragging. A click in the sky at (500, 40) did it too.
- **Right answer:** No goal is met. It says "Wave the magnet past a ring until it swings out by 20°", and nothing was waved. The page's own swing had already sent the ring that far, and meets no goal if it's left alone.
- **What it did:** It ticked the goal, and showed its lesson.

### For the owner to decide

README.md names the first three, and I saw each.

- **Two windows can lose an entry without warning.** I launched lead in one and stainless steel in the other, at the same instant, by a script. They said "Entry 3: 61.1°" and "Entry 3: 69.9°", and both notebooks kept only the lead. That happened in one of two tries, and would be hard to do by hand.
- **A damaged entry goes without a word.** With one entry's metal misspelled in the store, the page showed the others and no message. With the store's last five characters missing, it did say so, but showed no entry at all.
- **Solder can't take back the sawing in an offcut** (the open question). In Swing, press Saw for me, saw from (150, 240) to (320, 240), and solder along all twelve lines. No slot is left, but the sheet has 94.8 cm sawn, where the one cut alone gives the same shape with 13.6 cm. If that's tried first, its entry keeps the 94.8 cm, as you've settled.
- **While a list of metals has the focus, letters go to the list.** S turns the piece into stainless steel, and doesn't pick the saw, and G launches nothing. That's how a browser's lists work, and Undo puts it right.
