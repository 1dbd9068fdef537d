# Flaws Along the Bolt

Pin the flaws on a length of costume fabric, see which skirt and cloak panels can still be cut, and
write the claim to the mill. It's a web page with no server, written in Stet. Stet's pages are
experimental, and this one has only been tried in Chromium.

    stet run --watch    # serves the page, and needs Node 22.15 or later
    stet test           # needs Chromium
    stet prove
    stet release        # writes the site to site/dist

## Using it

It opens with an example. Press **New bolt** for your own, and work through the tabs.

1. **Cloth.** Enter its size, and how its pattern repeats.
2. **Flaws.** Click the drawing to pin a snag, drag along a streak, or type in measurements. Drag a
   pin to move it, and its corner to resize it. The arrow keys move it too, and Delete removes it.
3. **Panels.** List what the wardrobe needs. They're laid out again after every change. **Copy**
   repeats a line just below itself, and the Add buttons put a new one at the bottom.
4. **Cutting list.** Print where to cut each piece, and which are missing. Tick each one as it's cut.
5. **Claim.** Print the letter with its drawings, or copy it as text.

If a number is refused, a message below its field says what the field takes, until it's put right.
The field goes back to the value that it had, except in a new flaw, which can't be pinned meanwhile.
If the field leaves the screen, its message moves to just under the tabs.

**Ctrl+Z** and **Ctrl+Shift+Z**, or Command on a Mac, do what Undo and Redo do. While the field with the
cursor has something half typed, they affect only that. In a dialog, they affect only the field with the
cursor.

The browser keeps one bolt at a time. **Save** and **Open** keep others as files. A field is
saved when it's left, or when the page is closed, but a browser that's killed can lose the last minute.
A tab that has missed another's change shows that change, and asks for its own to be made again.

## The rules

### Proved

The proofs are about the rules in site/src/rules. That the page gives them what was entered, and shows
their answers, is only tested. No proof says that the page can't stop with an error, or how long it takes.

**No plan is proved to be the best one.** The request is proved to follow from the plans that were
found, so it can be more or less than the flaws really cost.

These hold for every layout that the code can make ([layout.stet](site/src/rules/layout.stet)).

- Placed panels never overlap, turn sideways or hang off the cloth.
- They all start at the same point in the pattern, for each repeat that's entered, and never before
  its first match. A blank repeat rules out no place.
- No panel contains any part of a visible flaw.
- A minor flaw touches a panel only within its hem allowance.
- Every required panel is either placed exactly once or listed as missing.

They hold because each cut that the search proposes is checked as it's placed. The check is proved to
take every cut that these rules allow, and no other. The search isn't proved.

The page makes two plans: one for the bolt as delivered, and one as if it were flawless. Pieces that
are missing from the bolt go on new cloth. These hold for both plans
([plan.stet](site/src/rules/plan.stet)).

- A piece is only missing if the bolt has no room for it, with the others as they lie.
- Every missing piece that's narrow enough is placed once on the new cloth, which is sound and has
  the bolt's width and pattern. Those that are left out are just the ones that are too wide.
- The two plans are for the same cloth and pieces, and the flawless one has no flaws. It's never
  the worse plan (see below), so it never needs more new cloth.
- If the flawless plan needs no new cloth, and the flaws spoil just one of its panels, the new cloth
  is no longer than that panel. If the flawless plan does need new cloth, that panel adds no more than
  its own length, counted from the next whole repeat.

These hold for the request to the mill ([loss.stet](site/src/rules/loss.stet)).

- The extra cloth consumed, and the new cloth that the flaws make necessary, are added up as described
  below, from where the last piece ends on each plan's bolt and new cloth.
- The request is never more than the bolt's length. Short of that limit, it covers the larger of those
  two figures, in whole repeats, with less than one repeat over.
- Take the plan that's shown before any flaw is pinned. If each flaw misses its panels, or is minor and
  only in their hems, there's no extra cloth and no request. That isn't so for later plans: once a flaw
  has moved the panels, a pin that misses them all can still change the request.
- The request and the buyer's own purchase together cover the new cloth now needed, with or without
  ticks, and she buys no more than that takes.
- With nothing ticked, she buys nothing if the flawless plan needs no new cloth. Otherwise she buys no
  more than that plan needs, unless the whole bolt is being replaced.

These hold once cutting has begun ([progress.stet](site/src/rules/progress.stet),
[job.stet](site/src/rules/job.stet)).

- Nothing is planned on cloth that's gone, even where the cut is spoiled or spare.
- Each required piece is just one of soundly cut, planned or missing. The rules for a layout hold for
  the cut and planned pieces together. If a piece is cut twice, its first sound cut counts.
- A piece is only missing if what's left has no room for it, with the others as they lie. It's then on
  the new cloth, unless it's too wide.
- Ticking pieces where they're planned leaves the layouts of the bolt and the new cloth as they were.
  That a tick records the place in its row is only tested.
- Ticking a piece and unticking it gives back the very same job, but that the letters close up if it was
  the only tick. Unticking changes the cuts that the plan is made around just if it's one of them. That
  the page then shows the same plan is only tested.
- Ticking, unticking and editing never move another cut or change its mark. That the other lines keep
  their letters when one is removed is only tested.
- An edit is refused just if it would leave a cut off the cloth or the pattern, alter its size or hem,
  or take its piece off the list. The cut that's named is one of those.
- A tick changes nothing that the request is worked out from. It's only tested that the letter's other
  figures stay too, and that no length changes when the lines are lettered afresh after the last untick.

These hold for the list of panels ([panel.stet](site/src/rules/panel.stet),
[job.stet](site/src/rules/job.stet)).

- A copy is listed next to its original, with just its name, quantity and sizes. Every other line reads
  as it did, in the same order, and nothing else that was entered changes. That the copy is the lower of
  the two is only tested.
- Copying moves no cut and gives the copy none. While anything is ticked, it changes no line's letter.
- Each line that hasn't been removed is listed once. Lettering the lines afresh changes neither their
  entries nor their order.

These hold for the flawed cloth past the last panel ([tail.stet](site/src/rules/tail.stet)).

- It runs just to the farthest end of a flaw that spoils a free place (see below), and never past the
  end of the bolt. With the panels as they lie, a flaw that spoils none never lengthens it.
- It's charged only if the flaws have made more new cloth necessary.

These hold for the letter's figures and the list of flaws ([letter.stet](site/src/rules/letter.stet),
[job.stet](site/src/rules/job.stet)). The letter's words and its counts of panels are only tested.

- The letter's account never shows a saving. Its parts add up to its total, and the extra is that total
  less the flawless one. If that would be below zero, the account compares just the two plans' new cloth.
- A length is priced to the nearest cent.
- The flaws that are picked for the letter are just those with some part on the cloth, and each has
  the size of just that part.
- Adding, changing or removing a flaw changes no other entry and no tick, and a new flaw's number isn't
  in use.

A drag never changes a flaw's number or whether it shows, and a corner that's dragged follows the
pointer as far as it can ([gesture.stet](site/src/rules/gesture.stet)). Finding the pointer's place on
the cloth is only tested, and so is where a click or any other drag puts a flaw.

The proofs share a few definitions with the code. A flaw's area, what overlaps and what's on the pattern
are proved to match the measurements as they're entered. Others, such as the area of a ticked cut, have
no proof of their own.

### Checked as the page runs

- If the search proposed a bad cut, the page would show an error and not the cut.
- A job's measures are in range, each hem is shorter than its panel, and no two flaws share a number.
  No two cuts overlap, and each is on the cloth, on the pattern, and of a piece and size on the list.
  A file that breaks any of these isn't opened, and nor is one with a flaw numbered a billion or more.

### Only tested

- **That the plan is the best one.** Both plans match a trial of every possible layout, of the bolt
  and the new cloth, on 600 small jobs. Those have up to four pieces. With five or more the search can
  miss the best, even if they lie only two abreast. It misses more often if they lie three or four
  abreast, and then, rarely, with four pieces too. So a panel may be called missing that would fit if
  the others were moved, the bolt or the new cloth may be cut wastefully, and the claim may be too high
  or too low.
- **That the plan for what's left is the best one.** It matches the same trial on 600 small jobs with
  one or two cuts, and has the same limits.
- **That the order of pinning moves no piece,** with or without ticks.
- **That a reload, a file or a new name keeps the plan** once pieces are ticked.
- **That unticking the latest ticks moves no piece,** in a random order on each of 24 jobs.
- **That a copy gives the same claim with ticks as without,** on ten jobs whose pieces tie for a place.
- **That Copy takes what has just been typed,** makes one copy on a double click, and places the cursor.
- **That a piece which is too wide moves no other,** and so changes no length in the claim.
- **That the plan is for the job that's open,** and has its ticks. This is checked after each event of every page test.
- **What the page shows.** Tests read back the figures, the lists, the letter and the drawings'
  positions, and compare them with answers that were worked by hand.
- **That a plan is drawn true and can be read.** Tests measure every panel, hem, flaw, mark and pin
  in the drawings of 16 random jobs, on the screen or in print styles. No test sees page breaks, which
  were checked by eye in a PDF.
- **That the cutting list and the list of flaws show all but a long name whole,** at 23 widths from 320
  pixels up, by touch and by mouse. They wrap, but never between a number and its unit.
- **That each field for a number takes just what its message says,** at both ends of its range.
- **That the keys for Undo and Redo change no other entry,** from each field of the job. The Command key
  was only tried by hand, in a Chromium that called itself a Mac.
- **That a stray press changes no flaw,** for each kind of tap and drag, and each button that can leave
  the cloth under the pointer. A test's page doesn't glide, so flicks and a pinched page were tried by
  hand. Touch was always emulated.
- Dragging, the forms, undo, saving and files.

## Where the brief was silent

- A panel is a rectangle with its top toward the cut end. Its hem allowance is the strip at its other
  end, and is part of its length. Panels may lie side by side.
- While a repeat is blank, its first match has no effect on any plan, drawing or figure. The field
  keeps its number, which counts again once a repeat is entered. A repeat of 1 cm is a blank.
- Panels that don't fit are laid out on new cloth. The **better plan** needs the least new cloth.
  Among equals, it cuts the most area from the bolt, and then uses the least of the bolt. That goes for
  the flawless plan too, and may mean that fewer panels come off the bolt.
- The page searches afresh after each change, so one job always gives one letter, whatever the order
  of pinning. In a large job, a pin that misses every panel can therefore still lead to a worse layout.
- The **extra cloth consumed** is what the panels need with the flaws, less what they'd need without.
- That includes the **flawed cloth past the last panel**, but only if the flaws have made more new
  cloth necessary. It runs from the end of the last panel to the farthest end of a flaw that spoils a
  free place, and stops at the end of the bolt. If no such flaw reaches past the last panel, the
  letter leaves the line out.
  - A **free place** is anywhere that a panel of any size on the list could lie if there were no
    flaws: wholly on the bolt, starting on the pattern, and overlapping no placed panel.
  - A visible flaw spoils it if any of the flaw is inside. A minor one spoils it only if some of the
    flaw is inside and above the hem allowance.
  - This judges the panels as they lie, and tries no other arrangement. So a flaw that would only be
    in the way if they were moved isn't charged for.
- The **request** is that extra, or the new cloth that the flaws make necessary if that's more, since
  a panel has to be cut whole. It's rounded up to whole repeats, and capped at the bolt's length. So
  a short, ruined bolt can leave the buyer more to buy than a sound one would.
- The mill pays only for what its flaws add to the job's needs, even on a ruined bolt. If the spoiled
  panels fit on new cloth that was needed anyway, there's no request.
- The total needed can be under the flawless figure, since a bolt's uncut end isn't counted. The
  account and the note under "Consumed by flaws" then compare just the new cloth.
- The mill isn't asked to make up for a bolt that was ordered too short or too narrow. The buyer's own
  **purchase** is whatever new cloth the request doesn't cover.
- The letter only says that no cloth was lost if it asks for none, and the bolt gives as much area of
  panels as a flawless one would.
- A flaw that's off the cloth stays in the list, but is left out of the claim. If it runs off the
  cloth, the letter gives the size of the part that's on it, so that the mill can measure it. Its
  fields, the list and the saved job keep what was entered.
- Numbers in the figures, the messages and the letter are spelled the English way, in any browser.
- Measures are whole centimetres. A bolt can be up to 200 m by 400 cm, and a line of the list can ask
  for up to 200 pieces. A job of a thousand pieces can take several seconds after each change, and
  one of 4,000 small ones half a minute.

## Presses on the cloth

- A page can't tell for certain that a touch was meant to stop a scroll. So a finger or a pen that
  lands **within 0.3 s of any scrolling**, of the cloth, the page or a list, pins, moves and resizes
  nothing. A mouse needn't wait.
- The **second half of a double click or tap** does nothing to the cloth, unless the first half was on
  the cloth and counted. The browser says what a double click is. A double tap is two within half a
  second and 40 pixels.

## Copying a line

- A **copy** goes directly below its original, with the same name, quantity and sizes, and the cursor
  goes to its name. From then on it's a line like any other. None of its pieces is ticked.
- With nothing ticked, the lines are lettered from the top, so those below the copy move on a letter.
  While anything is ticked, the copy takes the next unused letter, and the list may read A, D, B, C.
- The pieces are planned in the list's order, whatever their letters. So a copy gives the same claim
  with ticks as without, but for the marks.
- A refused number isn't copied. Its message stays with its line, even if that line's letter moves on,
  though a line can't be told from an identical one just above it. The list's messages all go when a
  line is removed, or when the last untick changes a letter.

## Once cutting has begun

- **Ticking** a piece records its place. It moves no piece and changes no length, even after a reload.
- Nor does **unticking** a piece that was ticked since the pieces were last planned afresh, in any order.
- After **any other change**, unticking an older cut included, the uncut pieces are planned afresh on
  what's left, by the same rules and ranking. A change that no plan depends on, such as a name, a price
  or a flaw's kind, leaves the plan as it is. Everything but the claim shows this plan, with cut pieces
  as placed.
- A flaw that's visible, or minor and above the hem, **spoils** a cut that it touches. That cloth stays
  gone, and the piece is planned again under the same mark, or is missing. Of a piece's sound cuts, the
  first made counts and the others are **spare**.
- An **edit is refused** if it would leave a cut off the cloth or the pattern, alter its line's size or
  hem, or take its piece off the list. That goes for spoiled and spare cuts too. A notice names the
  first such cut. **New bolt** and **Open** replace the whole job, ticks and all.
- While anything is ticked, **no line's letter changes**, and a new line never takes a removed one's.
  When the last tick goes, the lines keep their order and are lettered from the top again.
- **The claim is for the uncut bolt.** Ticks don't change "Consumed by flaws", the request, or the
  letter's counts, drawings and account. The letter adds how many pieces have been cut, counting every
  tick, and the new cloth now needed. Her purchase and the delivery terms go by that length.
- If a cut is spoiled and there's no request, the letter says just "We ask for no replacement."
- A planned piece is drawn pale, a cut one dark with a white rim, and a spoiled or spare one with a
  cross and a dashed edge. That they differ in grey was checked by eye. The claim draws no cuts.
- The list of flaws says which cuts a flaw spoils.

## The drawings in the claim and the cutting list

- A long plan is carried on over several rows, which each say which metres they show. Its new cloth
  then has rows of its own. All the rows are at one scale, in both of the claim's drawings. There's no
  limit on the number of rows.
- A row is up to 15 m, or as little as 4 m if the smallest panel's mark needs that. A piece under about
  15 cm wide or 50 cm long, such as a waistband, may still be too small for its mark.
- A panel or a flaw that crosses a break is in both rows. A sliver of a panel leaves its mark to the
  other row.
- The pins' heads stand apart, above the cloth, and each has a dotted line to its flaw. On the cutting
  table, crowded pins may overlap.
- No row is split between printed pages.

## The code

site/src/rules has the rules, with no vars or views. site/src/desk.stet and refusals.stet have the
state, and site/src/views draws it. Every field for a number is a `Measure`. presses.stet and typing.stet
listen to the whole window, for stray presses and for what's half typed, so a new button or field needs
nothing of its own.

A first search cuts as much area from the bolt as it can. If that leaves pieces over, a second looks
for a plan with less new cloth ([search.stet](site/src/rules/search.stet)). To keep the wait down, the
largest jobs skip the second, such as 4,000 pieces of 20 sizes, or 150 sizes with no repeat across.

The claim's plans never see the ticks. To plan what's left, each cut is given to the search as a hole
in the cloth, and the search has to beat keeping to either uncut plan. The largest jobs just keep to
one of those, and fit in the pieces that the cuts displace. If hundreds were cut to some other plan,
that can need much more new cloth than a search would, and take a few seconds.

A job keeps its panels in the order of their letters. A copy that's made while anything is ticked goes
last, and records its original, from which `listed_lines` works out the order on the screen.

A job saves its ticks, and how many of them came after the last planning. The plan is worked out again
from those, so a version with another search may lay out a saved job's uncut pieces differently.

The page uses Stet's look, data_table, tabs, dialog, toasts, shortcuts, uploads, undo and icons. It
leaves out extra/zoomable, where a drag pans the picture, because here a drag marks a flaw and the
cloth's full width has to stay in view. It leaves out extra/sortable because the search chooses the
panels' order.
