# Reviews

## 2027-01-09, of commit 234840b

I found two small bugs, both in the goals. I found none in the currents, the saw, the solder or the links. Places are in the picture's millimeters.

### What I tried

- **The built page in Chromium:** the ticket's first two cases, Put back and Undo, reloads and a restart of the browser, a full, blocked, damaged and cut-short store, two tabs, double clicks and taps and a held Enter on Delete, and a phone's screen.
- **The largest notebook:** 40 heavily sawn entries in each experiment. No frame of a trial took 0.1 s. A wheel with 473.2 cm sawn had a link of 1,157 characters, which gave the same figure.
- **Tests that I didn't commit:** 60 random sessions of sawing, soldering, undoing and changing metals on moving pieces. No current crossed a cut, and each link gave back the same pieces and the same figures at another frame rate. A cut from one painted rim of a ring to the other broke the ring at each of 360 angles.

### Bugs

Each begins in a browser with nothing saved. A goal that's ticked stays ticked, so the player can't try for it again.

**1. Copper that's slower than brass meets the goal of beating brass.**

- **Input:** In Drop, let the first drop finish, and press Drop it twice, letting each finish. Brass takes 0.23 s. Saw from (74, 50) to (74, 240), and press Drop it. The copper takes 0.26 s, and no goal is met. With Hand, hold the magnet at (322, 60), just above the brass, and let go.
- **Right answer:** No goal is met. It asks for copper whose time with "Drop it" beats whole brass, and the notebook shows that this copper loses, by 0.26 s to 0.23 s. README.md says that a time by hand may not compare with the others, and that a goal has to be met in the way that its lesson says.
- **What it did:** The brass's caption became 0.27 s, the goal was ticked, and the page said of the copper, "Its shape made the difference."

**2. One click meets the goal of waving a ring out to 20°.**

- **Input:** Open Rings, where the page swings the magnet by itself. A second or two later, while the right ring's caption shows 21° or more, click once with Hand at (400, 210), without dragging. A click in the sky at (500, 40) did it too.
- **Right answer:** No goal is met. It says "Wave the magnet past a ring until it swings out by 20°", and nothing was waved. The page's own swing had already sent the ring that far, and meets no goal if it's left alone.
- **What it did:** It ticked the goal, and showed its lesson.

### For the owner to decide

README.md names the first three, and I saw each.

- **Two windows can lose an entry without warning.** I launched lead in one and stainless steel in the other, at the same instant, by a script. They said "Entry 3: 61.1°" and "Entry 3: 69.9°", and both notebooks kept only the lead. That happened in one of two tries, and would be hard to do by hand.
- **A damaged entry goes without a word.** With one entry's metal misspelled in the store, the page showed the others and no message. With the store's last five characters missing, it did say so, but showed no entry at all.
- **Solder can't take back the sawing in an offcut** (the open question). In Swing, press Saw for me, saw from (150, 240) to (320, 240), and solder along all twelve lines. No slot is left, but the sheet has 94.8 cm sawn, where the one cut alone gives the same shape with 13.6 cm. If that's tried first, its entry keeps the 94.8 cm, as you've settled.
- **While a list of metals has the focus, letters go to the list.** S turns the piece into stainless steel, and doesn't pick the saw, and G launches nothing. That's how a browser's lists work, and Undo puts it right.

## 2027-01-09, a second look, of commit 131c25e

I looked where the review above didn't, and found two more small bugs. The code hasn't changed since that review, so its bugs still stand.

### What I tried

All but the last were on the built page in Chromium.

- **Screens** from 320 to 2,560 pixels wide, with the longest metal's name in the captions and the notebook.
- **The other goals:** every metal in Slide, and single clicks on the sheet and the wheel.
- **Keys and fingers:** shortcuts with nothing focused, after Undo or Mend has disabled itself, and with Caps Lock. Also three quick clicks on Undo, and a change of experiment under a finger.
- **Saving and links:** a store that fills and is freed, or is cleared during a visit, a full store with two tabs, Back after another tab has written, links with text added, and a clipboard that refuses.
- **57 random sessions** of cuts, solder, hard throws, Put back and Undo, with drags that leave the picture. There was no error, and each finished trial's figure agreed with its entry, and in Drop with its caption.
- **The sound,** measured but not heard. It peaked at 0.3 of full scale, and was silent when frozen or off.
- **Code that I didn't commit:** I couldn't fling a ring over its beam, and got 67° at most.

### Bugs

Each begins in a browser with nothing saved.

**1. On a small phone, a drop's time of 0.17 s reads as 0.1.**

- **Input:** On a screen 320 pixels wide, open Drop, make strip 1 stainless steel, and press Drop it twice, letting each finish. Or, at 360 pixels, make all four strips stainless steel and time each.
- **Right answer:** The caption reads "Stainless steel 0.17 s", as the entry does. The captions are where the strips' times are compared.
- **What it did:** The next caption covered the end of it, leaving "Stainless steel 0.1". That looks like a time, and makes steel seem nearly twice as quick as lead, at 0.18 s. At 360 pixels, three of the four read 0.1. The notebook was right.

**2. A wheel that was spun by its own weight meets the goal of stirring it to 120 rpm.**

- **Input:** Open Wheel, hold the magnet at (480, 336) with Hand, let go, and wait until the wheel has all but stopped. Saw from (100, 190) to (420, 240), so that the bottom falls off and the rest topples. Choose Hand, and press F when the caption shows about 135 rpm, which is within a second. Press Undo, and click once at (14, 336), without dragging.
- **Right answer:** No goal is met. It says "Stir the magnet round and round until the wheel reaches 120 rpm, with no metal dropped". Nothing was stirred, and the speed came from dropping metal. README.md says that a goal has to be met in the way that its lesson says.
- **What it did:** The wheel slowed from 136 to 131 rpm, the goal was ticked, and the page said, "You’ve made an induction motor." It did so in three tries of three.

### For the owner to decide

- **The first click on the page usually meets the first goal.** A click in the sky, at (480, 60) or (60, 100), ticked "Drag the magnet across the sheet, and feel it lag behind your hand" in eight tries of eight. The click does jerk the magnet over the copper, but the player has dragged nothing.
- **A tab that couldn't save may stay cut off, even once there's room.** I filled the store, wrote an entry in one tab, freed the store, and wrote entries in a second tab. The first never showed those, and didn't save when I pinned an entry, so each tab had its own entry 2. It kept its warning, and nothing that was saved was lost. With only one tab, the next trial saves everything.
