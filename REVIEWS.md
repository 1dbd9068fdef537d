# Reviews

## 2027-01-08, at ab28008

Sizes are length × width in centimetres. Hems are 10 cm, except in the opening example.

### What was tried

The release build was driven in Chromium with a mouse and keys.

- 335 random jobs, each through ten steps of ticking, unticking, copying, removing, pinning, undoing
  and reloading. A separate check of the cutting list after each step found no proved rule broken.
- About 12,000 jobs of four to six pieces, against laying the pieces out in random orders.
- Double clicks, half-typed and refused entries, odd numbers and names, two tabs, damaged files, the
  same file twice, a killed browser, a phone's width, and PDFs of the claim and of lists up to 400 rows.
- Jobs of up to 1,200 pieces, 100 sizes or 500 flaws, which took under 2 s a change.

### Bugs, worst first

**1. A double click on a button can pin a flaw that isn't there, and the mill is charged for it.**

- Input: in a window of 1,280 × 720, have a sound 10.00 m × 140 bolt with five of 200 × 140. Press
  New bolt, and double-click Cancel.
- Right answer: nothing changes, since she cancelled and never aimed at the cloth. It's 5 of 5, with
  nothing to claim.
- What it did: it pinned and saved a visible snag at 5.62 m, 80 cm, with no notice. It's 4 of 5, and
  the request is 2.00 m.
- It happens wherever the cloth comes under the pointer after the first click. Replace put a snag in
  a new bolt, and in a file that had just been opened. At 1,366 × 650, Pin it pinned two flaws. At that
  size, with the example scrolled to the bottom, a double click on pin 3 in the list of flaws added a
  snag at 0.18 m, and took the request from 1.92 m to 2.88 m.

**2. Ctrl+Z straight after Copy keeps the copy, and takes back an entry in another line.**

- Input: in the opening example, type 230 as the length of A, and press Tab. Press Copy C, then Ctrl+Z.
- Right answer: D goes and A stays at 230, since copying is one step to undo, and Ctrl+Z is the page's
  key for Undo. At the least, A shouldn't change.
- What it did: D stayed, the cursor jumped to A's length, and that went back to 215, which was saved
  when the field was left.
- The ticket's case 5 goes the same way by keyboard. It should leave C at 130 and no D, but leaves C at
  122 and D at 130. If nothing was typed earlier, Ctrl+Z does nothing.

**3. A job of five pieces, no more than two abreast, claims for cloth that the flaws didn't consume.**

- Input: a 6.00 m × 140 bolt with a 32 cm repeat along, first match 0, and none across. A is two of
  190 × 50, B one of 70 × 95, and C two of 70 × 50. There are visible 3 × 3 flaws at 60 along, 20
  across, and at 310 along, 60 across.
- Right answer: no request. B1 at (0, 23), A1 at (96, 0), A2 at (96, 50), C1 at (288, 0) and C2 at
  (288, 63) miss both flaws and end at 3.58 m, as the flawless plan does. The page finds just that if
  the bolt is entered as 3.60 m. The limit that the owner accepted was for a dozen pieces, or for fewer
  that lie three or four abreast.
- What it did: it ended at 3.82 m, and the letter says "Please replace 0.32 m."
- Sound cloth is wasted too. With that repeat, four of 130 × 65 and two of 190 × 65 take 5.10 m of a
  7.00 m bolt, but 4.82 m of a 4.90 m one. About 1 in 500 of the small jobs had a plan that was too
  long, by up to 0.30 m. All had five or six pieces, and fitted on the bolt.

**4. Remove does nothing straight after a refused number.**

- Input: in the opening example, type 0 as the width of A, and click Remove B without leaving the field.
- Right answer: the width is refused, and B goes. Copy works in the same spot.
- What it did: it refused the width, and left B in the list.

### For the owner to decide

These are known gaps and recorded decisions. Each was tried, and could hurt a user.

- **A killed browser forgets the latest ticks.** Two of three were gone on restarting, with no notice,
  so the page offers cloth that has been cut.
- **A spoiled cut isn't claimed for.** On a 10.00 m bolt with two of 200 × 140, tick A1, and then pin a
  3 × 3 snag at 0.01 m. She loses 2.00 m, and the request is 0.04 m, as the claim is for the uncut bolt.
- **A wholly ruined bolt can get no request.** It's so for a 2.00 m × 140 bolt, flawed all over, with
  one of 100 × 70 and one of 300 × 70.
- **A harmless pin can raise the request.** In a job of 18 pieces, one that spoiled no planned panel
  took it from 0.20 m to 0.40 m. Two of 1,000 jobs with six lines got a worse plan that way.
- **A reload saves a half-typed number.** Typing 21 on the way to 215 leaves a cloak 21 cm long.
- **A refusal's message can move to the wrong twin.** With A and B alike, have B's width refused, and
  copy A. The message is then beside the new copy.

Smaller things:

- The cutting list on a 1,280-pixel screen cuts a name off at about 26 letters, so copies that differ
  only at the end look alike there. Printing wraps the name, but one word of 120 letters pushed the
  positions off the page.
- Add doesn't put the cursor in its new line in a list of 90 lines. It does with 60.
- With 200 panels of 200 m × 10 on cloth 10 cm wide, the Claim tab takes about 50 s to open.
