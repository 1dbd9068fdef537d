# Reviews

## 2027-01-08, at ab28008

Sizes are length × width in centimetres. Hems are 10 cm, except in the opening example.

### What was tried

The release build was driven in Chromium with a mouse and keys.

- 335 random jobs, each through ten steps of ticking, unticking, copying, removing, pinning, undoing
  and reloading. A separate check of the cutting list after each step found no proved rule broken.
- About 12,000 jobs of four to six pieces, against laying the pieces out in random orders.
- Double clicks, half-typed and refused entries, odd numbers and names, two tabs, damaged files, the
  same file twice, a killed browser, a phone's width, and PDFs of the claim and of lists up to 400 rows.
- Jobs of up to 1,200 pieces, 100 sizes or 500 flaws, which took under 2 s a change.

### Bugs, worst first

**1. A double click on a button can pin a flaw that isn't there, and the mill is charged for it.**

- Input: in a window of 1,280 × 720, have a sound 10.00 m × 140 bolt with five of 200 × 140. Press
  New bolt, and double-click Cancel.
- Right answer: nothing changes, since she cancelled and never aimed at the cloth. It's 5 of 5, with
  nothing to claim.
- What it did: it pinned and saved a visible snag at 5.62 m, 80 cm, with no notice. It's 4 of 5, and
  the request is 2.00 m.
- It happens wherever the cloth comes under the pointer after the first click. Replace put a snag in
  a new bolt, and in a file that had just been opened. At 1,366 × 650, Pin it pinned two flaws. At that
  size, with the example scrolled to the bottom, a double click on pin 3 in the list of flaws added a
  snag at 0.18 m, and took the request from 1.92 m to 2.88 m.

**2. Ctrl+Z straight after Copy keeps the copy, and takes back an entry in another line.**

- Input: in the opening example, type 230 as the length of A, and press Tab. Press Copy C, then Ctrl+Z.
- Right answer: D goes and A stays at 230, since copying is one step to undo, and Ctrl+Z is the page's
  key for Undo. At the least, A shouldn't change.
- What it did: D stayed, the cursor jumped to A's length, and that went back to 215, which was saved
  when the field was left.
- The ticket's case 5 goes the same way by keyboard. It should leave C at 130 and no D, but leaves C at
  122 and D at 130. If nothing was typed earlier, Ctrl+Z does nothing.

**3. A job of five pieces, no more than two abreast, claims for cloth that the flaws didn't consume.**

- Input: a 6.00 m × 140 bolt with a 32 cm repeat along, first match 0, and none across. A is two of
  190 × 50, B one of 70 × 95, and C two of 70 × 50. There are visible 3 × 3 flaws at 60 along, 20
  across, and at 310 along, 60 across.
- Right answer: no request. B1 at (0, 23), A1 at (96, 0), A2 at (96, 50), C1 at (288, 0) and C2 at
  (288, 63) miss both flaws and end at 3.58 m, as the flawless plan does. The page finds just that if
  the bolt is entered as 3.60 m. The limit that the owner accepted was for a dozen pieces, or for fewer
  that lie three or four abreast.
- What it did: it ended at 3.82 m, and the letter says "Please replace 0.32 m."
- Sound cloth is wasted too. With that repeat, four of 130 × 65 and two of 190 × 65 take 5.10 m of a
  7.00 m bolt, but 4.82 m of a 4.90 m one. About 1 in 500 of the small jobs had a plan that was too
  long, by up to 0.30 m. All had five or six pieces, and fitted on the bolt.

**4. Remove does nothing straight after a refused number.**

- Input: in the opening example, type 0 as the width of A, and click Remove B without leaving the field.
- Right answer: the width is refused, and B goes. Copy works in the same spot.
- What it did: it refused the width, and left B in the list.

### For the owner to decide

These are known gaps and recorded decisions. Each was tried, and could hurt a user.

- **A killed browser forgets the latest ticks.** Two of three were gone on restarting, with no notice,
  so the page offers cloth that has been cut.
- **A spoiled cut isn't claimed for.** On a 10.00 m bolt with two of 200 × 140, tick A1, and then pin a
  3 × 3 snag at 0.01 m. She loses 2.00 m, and the request is 0.04 m, as the claim is for the uncut bolt.
- **A wholly ruined bolt can get no request.** It's so for a 2.00 m × 140 bolt, flawed all over, with
  one of 100 × 70 and one of 300 × 70.
- **A harmless pin can raise the request.** In a job of 18 pieces, one that spoiled no planned panel
  took it from 0.20 m to 0.40 m. Two of 1,000 jobs with six lines got a worse plan that way.
- **A reload saves a half-typed number.** Typing 21 on the way to 215 leaves a cloak 21 cm long.
- **A refusal's message can move to the wrong twin.** With A and B alike, have B's width refused, and
  copy A. The message is then beside the new copy.

Smaller things:

- The cutting list on a 1,280-pixel screen cuts a name off at about 26 letters, so copies that differ
  only at the end look alike there. Printing wraps the name, but one word of 120 letters pushed the
  positions off the page.
- Add doesn't put the cursor in its new line in a list of 90 lines. It does with 60.
- With 200 panels of 200 m × 10 on cloth 10 cm wide, the Claim tab takes about 50 s to open.

## 2027-01-08, second review, at eb06e6a

The code is the same as in the review above, so its four bugs stand. This one looked elsewhere. Sizes
and hems are as they are there.

### What was tried

The release build was driven in Chromium. Touch was emulated, and no real phone or tablet was used.

- Flicks, pinches, long presses and taps beside a pin, and the lists at widths from 320 to 1,280.
- Numbers in eight languages, typing ahead of a slow plan, a name that's still being composed, and
  pressing or dragging a pin with an entry half made.
- Sorting both lists, scrolling away from an entry in 120 lines, 250 steps of Undo, the copied letter,
  and printing in dark mode and from a scrolled list.
- Odd file names, blocked, cleared and damaged storage, and Back after another tab's change.
- About 5,400 jobs of up to 12 pieces, each with its list reversed, its lines split into single pieces,
  its flaws pinned twice, and flaws added off the cloth. None of those changed the request.
- About 2,900 half-cut jobs that were planned afresh, and 1,200 jobs with measures at the ends of their
  ranges, on every tab. None stopped the page.

### Bugs, worst first

**1. A touch that stops the cloth from scrolling pins a flaw, and the mill is charged for it.**

- Input: on a touch screen of 390 × 844, have a sound 50.00 m × 140 bolt with 25 of 200 × 140. Flick
  the cloth to the left. A quarter of a second later, while it's still gliding, put a finger on it to
  stop it, and lift the finger.
- Right answer: the cloth stops, and nothing is pinned. That's the usual way to stop a scroll, and the
  browser itself gives no click for that touch. It's 25 of 25, with nothing to claim.
- What it did: it pinned and saved a visible snag under the finger, at 8.43 m in one try, with no
  notice. It's 24 of 25, and the request is 2.00 m.
- It did so in all seven tries. Two of those stopped the whole page as it glided back up to the drawing.

**2. On a tablet, or a phone held sideways, the cutting list doesn't show where a piece ends.**

- Input: on a touch screen of 820 × 1,180, open the example's Cutting list.
- Right answer: A1 reads "0.06 m to 2.21 m", as it does at 768 wide and at 1,280. The list is there to
  say where to cut, and it has to be used on a screen to tick the pieces.
- What it did: A1 reads "0.06 m to 2…", and all seven placed pieces are cut short like that. The two
  headings read "From the …" and "From the t…". Scrolling sideways doesn't bring the rest into view.
- Past 10 m the end goes altogether. With twelve of 215 × 136 on a sound 30.00 m × 140 bolt, A6 reads
  "10.75 m to …".
- The example's positions are cut short at each width tried from 769 to 932, including 844 × 390. That
  longer job's are at 1,024 too.

### For the owner to decide

Both follow from decisions that README.md records, and could hurt a user.

- **One more flaw can wipe out the request.** A 3.00 m × 150 bolt has a 35 cm repeat across and none
  along, three of 165 × 65, and a minor 3 × 3 flaw at 118 along, 31 across. It's 2 of 3, the request is
  1.21 m, and she buys 0.44 m. Pin a visible 3 × 3 snag at 262 along, 14 across. It's 1 of 3, there's
  no request, and she buys 1.65 m. In about 1 in 140 of the random jobs, the request was lower with a
  flaw than without it.
- **Ticking a piece by mistake and unticking it can lose a panel.** A 15.00 m × 150 bolt with no repeat
  has six of 155 × 45, four of 205 × 45, one of 220 × 65, six of 85 × 150 and three of 175 × 70. It has
  visible 3 × 3 flaws at (1314, 51) and (507, 82). Tick the first two rows, pin another at (261, 69),
  and tick the next two. It's 20 of 20. Tick the next row, and untick it. It's 19 of 20, and she's told
  that "The bolt was short anyway, so buy 0.81 m more". Planning afresh needed more new cloth in 3 of
  the 2,900 half-cut jobs.

Smaller things:

- The first review's bug 4 isn't only in Remove. Straight after a refused price, such as €200, Print
  the claim and Copy as text do nothing either, and the clipboard keeps what it had.
- On a phone, type a new length into the untouched example, and tap the Claim tab with the page near
  its top. The length is saved, but the tab doesn't open.
- On a phone, in a list of 100 lines, Copy sometimes doesn't put the cursor in the copy. It always did
  with 60.
