# Flaws Along the Bolt

This page is for a buyer who finds snags and streaks in a length of costume fabric. She pins them on
a scale drawing and lists the panels that the wardrobe needs. The page shows which panels can still
be cut and where, and writes a claim to the mill for the cloth that the flaws consumed.

It runs in the browser with no server, and is written in Stet.

    stet run --watch    # serves the page, and needs Node 22.15 or later
    stet test           # runs the tests, and needs Chromium
    stet prove          # proves the claims
    stet release        # writes the site to site/dist

## From a new bolt to a request

The page opens with a finished job. To make one of your own:

1. Press **New bolt**. Under **Cloth**, enter 6 as the length delivered, and 50 as the repeat along.
   Leave the width at 140 cm.
2. Under **Panels**, press **Add a cloak panel**, and enter 3 as how many. Each is 190 cm long and
   90 wide. The figures at the top say that you can cut 3 of 3.
3. Under **Flaws**, press **Pin by measurement**. Enter 1.20 along and 70 across, and press
   **Pin it**. You can now cut 2 of 3, and the flaw has consumed 1.40 m, since the cloaks need 7.30 m
   where they needed 5.90 m.
4. Open the **Cutting list**. A1 runs from 1.50 m to 3.40 m, A2 runs from 3.50 m to 5.40 m, and A3
   needs new cloth. You can print this list, and tick each piece as you cut it.
5. Under **Claim**, enter 80 as the price per metre. The letter says "Please replace 2.00 m, worth
   EUR 160.00." That's the 1.90 m for A3, rounded up to whole repeats. Print it, or copy it as text.

You can also click the drawing to pin a snag, or drag along a streak. Drag a pin to move it, and its
corner to resize it. The arrow keys move it too, and Delete or Backspace removes it.

The browser keeps one bolt at a time. **Save** and **Open** keep others as files.

## The rules

### Laying out the panels

- Measures are whole centimetres. A bolt can be up to 200 m by 400 cm, and a line of the list can ask
  for up to 200 pieces.
- A panel is a rectangle with its top toward the cut end. Its hem allowance is the strip at its other
  end, and is part of its length, but never all of it.
- Panels may lie side by side, but never overlap, turn sideways or hang off the cloth.
- No panel contains any part of a visible flaw. A minor flaw may only fall in a hem allowance.
- Panels all start at the same point in the pattern, for each repeat that's entered, and never before
  its first match. A repeat of 1 cm is a blank. A blank repeat rules out no place, and its first match
  is kept but has no effect until a repeat is entered.
- Every piece is either placed once or listed as missing. It's only missing if the bolt has no room
  for it, with the others as they lie.
- Missing pieces are laid out on **new cloth**, which is sound and has the bolt's width and pattern.
  A piece that's too wide for the cloth is left out, and moves no other.
- The **better plan** needs the least new cloth. Among equals, it cuts the most area from the bolt,
  and then uses the least of the bolt. That may mean that fewer panels come off the bolt.
- The page searches afresh after each change, so one job always gives one letter, whatever the order
  in which its flaws were pinned.

### The claim

- The claim compares the plan for the bolt as delivered with a plan for the same bolt if it were
  flawless. The **extra cloth consumed** is what the panels need with the flaws, less what they'd
  need without. Each need runs to the end of the last piece, on the bolt and on the new cloth.
- If the flaws have made more new cloth necessary, the extra includes the **flawed cloth past the last
  panel**. That runs to the farthest end of a flaw that spoils a free place, and stops at the end of
  the bolt. If no such flaw reaches past the last panel, the letter leaves the line out.
- A **free place** is anywhere that a panel of any size on the list could lie if there were no flaws,
  with the placed panels as they lie. A flaw spoils it if the panel couldn't be cut over that flaw.
- The **request** is the extra, or the new cloth that the flaws make necessary if that's more, since
  a panel has to be cut whole. It's rounded up to whole repeats, capped at the bolt's length, and
  priced to the nearest cent.
- The mill isn't asked to make up for a bolt that was ordered too short or too narrow. The buyer's own
  **purchase** is whatever new cloth the request doesn't cover.
- The letter's account never shows a saving. The total needed can be under the flawless figure, since
  a bolt's uncut end isn't counted. The account and the note under "Consumed by flaws" then compare
  just the new cloth.
- The letter only says that no cloth was lost if it asks for none, and the bolt gives as much area of
  panels as a flawless one would.
- A flaw that's off the cloth stays in the list, but is left out of the claim. If it runs off the
  cloth, the letter gives the size of the part that's on it, and the job keeps what was entered.
- Numbers in the figures, the messages and the letter are spelled the English way, in any browser.

### The list of panels

- The Add buttons put a new line at the bottom. **Copy** puts one directly below its original, with
  the same name, quantity and sizes, including whatever has just been typed, unless that's refused. The
  cursor goes to the copy's name. It's then a line like any other, with none of its pieces ticked.
- With nothing ticked, the lines are lettered from the top. While anything is ticked, no line's letter
  changes, and a new line takes the next one that hasn't been used, so the list may read A, D, B, C.
  When the last tick goes, the lines keep their order and are lettered from the top again.
- The pieces are planned in the list's order, so their letters change nothing in the claim but its
  marks.

### Once cutting has begun

- **Ticking** a piece records its place. It moves no piece and changes no length, even after a reload.
  Nor does **unticking** pieces that were ticked since the last planning, in any order.
- After any other change, including unticking an older cut, the uncut pieces are **planned afresh** on
  what's left, by the same rules. A change that no plan depends on, such as a name, a price or a flaw's
  kind, leaves the plan as it is. Everything but the claim shows this plan, with cut pieces as placed.
- A flaw that's visible, or minor and above the hem, **spoils** a cut that it touches, and the list of
  flaws says so. That cloth stays gone, and the piece is planned again under the same mark, or is
  missing. Of a piece's sound cuts, the first that was made counts, and the others are **spare**.
- An edit is refused if it would leave any cut off the cloth or the pattern, alter its size or hem, or
  take its piece off the list. A notice names the first such cut. New bolt and Open replace the whole
  job, ticks and all.
- **The claim is for the uncut bolt.** Ticks don't change "Consumed by flaws", the request, or the
  letter's counts, drawings and account. The letter adds how many pieces have been cut, counting every
  tick, and the new cloth that's now needed. The purchase and the delivery terms go by that length.
- If a cut is spoiled and there's no request, the letter says just "We ask for no replacement."

### Entering and saving

- A field is saved when it's left, or when the page is closed.
- If a number is refused, a message below its field says what the field takes, until it's put right.
  The field goes back to the value that it had, except in a new flaw, which can't be pinned meanwhile.
  If the field leaves the screen, its message moves to just under the tabs.
- A message stays with its line when a copy changes that line's letter. The list's messages all go
  when a line is removed, or when the last untick changes a letter.
- **Ctrl+Z** and **Ctrl+Shift+Z**, or Command on a Mac, do what Undo and Redo do. In a dialog, or while
  the field with the cursor has something half typed, they affect only that field.
- A tab that has missed another's change shows that change, and asks for its own to be made again.
- A file isn't opened if a measure is out of range, two flaws share a number, or a flaw's number is a
  billion or more. Nor is it if two cuts overlap, or a cut doesn't suit the cloth or the list.

### Stray presses

- A finger or a pen that lands **within 0.3 s of any scrolling**, of the cloth, the page or a list,
  pins, moves and resizes nothing, since it may be meant to stop the scroll. A mouse needn't wait.
- The **second half of a double click or tap** does nothing to the cloth, unless the first half was on
  the cloth and counted. The browser says what a double click is, and a double tap is two within half a
  second and 40 pixels. A double click on Copy, Remove or a piece's box counts once.

### The drawings and the lists

- A planned piece is drawn pale, a cut one dark with a white rim, and a spoiled or spare one with a
  cross and a dashed edge.
- In the claim and the cutting list, a long plan is carried on over as many rows as it needs, and its
  new cloth then has rows of its own. Each row says which metres it shows, and isn't split between
  printed pages. All the rows are at one scale, in both of the claim's drawings.
- A row is up to 15 m, or as little as 4 m if the smallest panel's mark needs that. A panel or a flaw
  that crosses a break is in both rows, and a sliver of a panel leaves its mark to the other row.
- The pins' heads stand apart above those rows, and each has a dotted line to its flaw.
- The cutting list and the list of flaws wrap, but never between a number and its unit.

## What is proved

The proofs are about the code in [site/src/rules](site/src/rules), and hold whenever it gives an answer.

- **Every layout keeps the rules** about overlapping, turning, the cloth's edges, the pattern and the
  flaws, and has each piece placed once or missing. Each cut that the search proposes is checked as
  it's placed, and that check takes just the cuts that these rules allow.
- **A piece is only missing if there's no room for it,** with the others as they lie. It's then on the
  new cloth once, unless it's too wide.
- **The two plans are fair to compare.** They're for the same cloth and pieces, and the flawless one
  has no flaws and is never the worse plan.
- **One spoiled panel costs little new cloth.** If the flawless plan needs none, it costs no more than
  its own length. Otherwise it adds no more than that, counted from the next whole repeat.
- **Harmless flaws cost nothing.** There's no extra cloth and no request if each flaw misses the panels
  of the plan that's shown before any is pinned, or is minor and only in their hems.
- **The extra, the flawed cloth past the last panel and the request follow from the two plans,** just
  as the rules say.
- **The request and the purchase together cover the new cloth** that's now needed, and the buyer buys
  no more than that takes. With nothing ticked, she buys nothing if the flawless plan needs no new
  cloth. Otherwise she buys no more than that plan needs, unless the whole bolt is being replaced.
- **The letter's account adds up,** and shows no saving. A length is priced to the nearest cent, and
  the flaws that are picked for the letter are just the parts that are on the cloth.
- **Nothing is planned on cloth that's gone.** Each piece is just one of soundly cut, planned or
  missing, and its first sound cut counts. The first two points hold for what's left of the bolt.
- **Ticking pieces where they're planned moves none,** and changes nothing that the request is worked
  out from. Ticking a piece and unticking it gives back the same job, but that the letters close up if
  it was the only tick. Unticking changes the cuts that the plan is made around just if it's one of them.
- **No tick, untick, copy or edit moves another cut** or changes its mark. An edit is refused just when
  the rules say, and the cut that's named is in its way.
- **A copy is listed next to its original,** with the same entries and no cuts. Nothing else that was
  entered changes, and nor does any letter while anything is ticked. Each line that hasn't been removed
  is listed once, and lettering the lines afresh changes neither their entries nor their order.
- **Adding, changing or removing a flaw changes no other entry** and no tick, and a new flaw's number
  isn't in use. A drag never changes a flaw's number or whether it shows, and a corner that's dragged
  follows the pointer as far as it can.

The proofs share a few definitions with the code. A flaw's area, what overlaps and what's on the pattern
are proved to match the measurements as they're entered. Others, such as the area of a ticked cut, have
no proof of their own.

## What is only tested

- **That a plan is the best one.** Both plans match a trial of every possible layout on 600 jobs of up
  to four pieces, and so does the plan for what's left on 600 with one or two cuts.
- **That the order of pinning moves no piece,** and nor does a piece that's too wide.
- **That the page gives the rules the job that's open,** which is checked after each event of every
  page test, and that it shows their answers. Tests read back the figures, the lists and the letter,
  and compare them with answers that were worked by hand. The letter's words and its counts of panels
  have no proof.
- **That a tick records the place in its row,** and leaves the letter's other figures alone. The same
  goes for keeping the plan through a reload, a file, a new name or unticking the latest ticks.
- **That a copy is the lower of the two lines,** takes what has just been typed and gets the cursor. Tests
  also show that letters change no length in the claim, and that removing a line while anything is
  ticked changes no letter.
- **That a plan is drawn true and can be read.** Tests measure every panel, hem, flaw, mark and pin in
  the drawings of 16 random jobs, and both lists at 23 widths from 320 pixels up.
- **Where a click or a drag puts a flaw,** and that a stray press changes none.
- **That each field for a number takes just what its message says.** The rest of the forms, Undo and its
  keys, saving and files are only tested too.

Some things are checked as the page runs. A job's measures and cuts are checked whenever one is made or
read, and if the search proposed a bad cut, the page would show an error and not the cut. No proof says
that the page can't stop with an error, or how long it takes.

Page breaks, the look of cut pieces in grey, flicks, a pinched page and the Command key were only tried
by hand.

## Known limits

**The search can miss the best plan.** So a panel may be called missing that would fit if the others were
moved, cloth may be cut wastefully, and the request may be too high or too low.

- It happens with five pieces or more, even if they lie only two abreast. About 1 in 500 jobs of four to
  six pieces had a plan that was too long, by up to 0.30 m. It's more common if they lie three or four
  abreast, and then, rarely, happens with four pieces too.
- Once a flaw has moved the panels, a pin that misses them all can still lead to a worse plan, and raise
  the request. Planning afresh around cuts can also need more new cloth than the plan that it replaces.
- The largest jobs, such as 4,000 pieces of 20 sizes or 150 sizes with no repeat across, skip the search
  for less new cloth. Once cutting has begun, they only fit the displaced pieces into an uncut plan. If
  hundreds were cut to some other plan, that can need much more new cloth than a search would.
- A job saves its ticks and not its plan, so a version with another search may lay it out differently.

**The claim's rules can leave the buyer short.**

- A spoiled cut isn't claimed for. A snag that's found at the very start of a 2.00 m piece, after it has
  been cut, may give a request of only 0.04 m.
- There's no request if the spoiled panels fit on new cloth that was needed anyway. So one more flaw can
  lower the request or wipe it out, and a wholly ruined bolt can get none.
- The request stops at the bolt's length, so a short, ruined bolt can leave her more to buy than a sound
  one would.
- A flaw past the last panel isn't charged for if it would only be in the way once panels were moved.

**An entry or a press can go astray.**

- A click straight after a refused number is lost if the message moves the button, as it does with
  Remove, Print the claim and Copy as text. On a phone, a tap on a tab can be lost in the same way,
  straight after the first change to the opening job. Press it again.
- Closing or reloading the page saves a half-typed number, so 21 on the way to 215 stays 21.
- A browser that's killed can lose the last minute's changes, including ticks, with no notice.
- If a line is identical to the one above it, and that one is copied, its message moves to the copy.
- In a list of 90 lines or more, Add may not put the cursor in the new line, and on a phone nor may Copy.
- A flick on a page that's frozen by a slow plan may leave a flaw.

**Large jobs are slow.** A thousand pieces can take several seconds after each change, and 4,000 small
ones half a minute. With 200 panels that are each 200 m long, on cloth 10 cm wide, the Claim tab takes
half a minute or more to open.

**Some things are hard to read.**

- The cutting list cuts a long name short on the screen, at about 26 letters in a window of 1,280 pixels.
  Printing wraps the name, but one very long word can push the positions off the page.
- A piece under about 15 cm wide or 50 cm long, such as a waistband, may be too small for its mark.
- Crowded pins may overlap on the cutting table.

**It has only been tried in Chromium,** and Stet's pages are experimental. Touch and the Mac have only
been emulated, and no real phone or tablet has been used.

## The code

- **site/src/rules** has the rules, with no vars or views. Begin with planned_job.stet, which gives the
  steps from a job to the plan that's shown. layout.stet has the rules for a layout, plan.stet ranks
  plans, comparison.stet makes the claim's two, and loss.stet works out the request. search.stet only
  proposes cuts. The claim's plans never see the ticks, which progress.stet plans around as holes.
- **desk.stet** has the job that's open, and **refusals.stet** the numbers that were refused.
- **presses.stet** and **typing.stet** listen to the whole window, for stray presses and for what's half
  typed.
- **site/src/views** draws the page. Every field for a number is a `Measure`.
- The tests are beside the code that they test. They share the jobs and flaws in rules/samples.tests, and
  the steps in the two helpers.tests.

The page uses Stet's look, data_table, tabs, dialog, toasts, shortcuts, uploads, undo and icons. It
leaves out extra/zoomable, where a drag pans the picture, because here a drag marks a flaw and the
cloth's full width has to stay in view. It leaves out extra/sortable because the search chooses the
panels' order.
