# Reviews

The six bugs below have been fixed. The owner has settled both reviews' questions as the page stands.

## 2027-01-08, of 472cbaf

Three bugs, all in the tape's labels on the picture at Measure. The list of readings under "Measure the wall"
was right each time. Nothing else broke a rule of README.md.

### What was tried

- In Chromium, on all 800 walls, at 320, 1024 and 1280 px: that each yellow point can be pressed, the labels of
  the tape between the boxes both ways round, and the example against that wall's own numbers.
- At the bench: odd ways to write a length, double clicks, keys while a dialog is open or the handle is held,
  bends that total the allowance and 2° more, and pipes of 18, 36 and 90 bends (debriefed in 0.2, 0.8 and 6 s).
- Saved work: two tabs, a pipe changed under "Scrap this pipe?", Back, full storage, and a save cut short.
- The debrief, through tests that weren't kept, on all 800 walls: single slips of mark, lineup, roll and pull,
  bent from either box, and one habit repeated on every bend. Each single slip that was blamed was the right one.

### Bugs

**1. On a phone, the picture's edge cuts a reading so that it reads as another length.**

- Input: in a window 390 px wide, open The home run's wall 2. Run the tape from the junction box to the switch box.
- Right: `2 3/8" down`, which is the distance, and what the list says.
- Seen: the label reads `3/8" down`, with nothing of the 2 left to show that it's cut. On Stub-up's wall 25,
  from the switch box to the outlet box, `14 1/4" down` reads `4 1/4" down`. At that width the first digit is
  lost on 39 of The home run's walls, 4 of Stub-up's and 1 of Kicked 90's.

**2. The "across" label covers the figures of the "up" label.**

- Input: in a window 390 px wide, open Stub-up's wall 1. Run the tape from the outlet box to the switch box.
- Right: `12" up` and `36" across` can both be read.
- Seen: the first reads `2" up`. On wall 8 at 1024 px, `10 3/4" up` shows as `" up`. The two labels overlap on
  every wall of Stub-up and Kicked 90 at 320 px, and on 44 and 19 of them at 1024 px.

**3. On Rolling offset, the "up" label covers the outlet box's name.**

- Input: in a window 1280 px wide, open Rolling offset's wall 4. Run the tape from the outlet box to the switch box.
- Right: both can be read. README.md says that a box with its knockout in the side has its name "below while the
  tape rises from it", and the owner asked for this same overlap to be mended on Offset.
- Seen: the name stays above the box, and `9" up` lies over most of it. They overlap on 19 walls at 1280 px, and
  on 58 at 1024 px.

### For the owner to decide

README.md allows each of these, but each could hurt a user.

1. **With several slips, the debrief can blame a good bend and teach a strange one.** SPEC.md says that it names
   the first mark or bend responsible. On The home run's wall 1, follow the numbers, but leave every bend on the
   arrow with the hook to the red end. Only the lineups of marks 2, 3 and 5 are wrong, yet it says "Bend 4 is 55°
   under… Pull to 81°". That habit is blamed on bend 4 on all 100 walls. On wall 2, follow the numbers, but swap
   the rolls of 90° and 270°, so that the saddle faces the wall. It says "Bend 3 is 27° over". A pull is blamed for
   that on 85 walls, and a roll on none. Should one habit that's repeated count as one slip?
2. **A pipe that fits between two steps of spin fails.** SPEC.md says that any shape that fits passes. On
   Kicked 90's wall 1, follow the numbers, but cut to 56 13/16". Spun to 29.8°, it's within 1/2" and 5°, and
   clear. The page says that it misses "by just over 1/2"", offers a new stick, and ends the unaided pass.
3. **The example has no numbers while wall N can still be passed unaided.** This is README.md's open question.
   With nothing saved, press "Fresh wall" and open "Example: wall 1". It gives only the tape's reading, where the
   ticket goes on to the numbers. The same goes for a class that's set "wall 37". Getting them means leaving the
   open wall, which loses Undo and the bender's setting, as the ticket set out to avoid.
4. **Work in another tab empties Undo, even on another wall.** Make a bend on wall 2, and open wall 1's numbers in
   a second tab. The first tab's Undo is disabled, so only a new stick can take that bend back.
5. **A damaged save drops every wall's work without a word.** Pass a wall, take the last five characters off the
   stored "walls", and reload. The tally is back to 0, and no notice appears. The text is kept as "walls.unread",
   which the page never offers. Only an edit by hand was seen to cause this.
6. **One arrow key can end an unaided pass.** With the focus on the Measure tab, Left goes round to Trial fit.
   That tries the straight stick, which is help for good.

## 2027-01-08, a second review, of e78976f

Three more bugs. The code is the same as in the review above, so its three stand too. This one looked at what
the trial says of a failed pipe, at a second try on the same wall, and at the bench on a phone.

### What was tried

- Through tests that weren't kept: 1,069 pipes that are worked correctly from one misread distance to an
  obstacle, on the six jobs where that changes the pipe. Every unfinished part of all 800 worked answers, from
  either box. Offsets of 10° to 60°, whole and half made, on 30 walls. Each worked pipe on the job's other walls.
- "How it's done" at other angles than the numbers use. An offset of 45s passes on all 100 walls. A saddle with
  45° in the middle does too, except on Three-bend saddle's wall 18, where it's told to cut 1/8" more off.
- In Chromium: a second stick, dragging the handle by touch, marking on a scrolled tape, Shift+Tab in a narrow
  window, and double clicks on the buttons that leave Measure or a passed trial, at seven sizes.
- Saved work: a save written by the real page from before the hundred walls (964d602), and one with work on all
  800 walls. Both were read whole, and a mark then took under 0.1 s.

### Bugs

**1. A pipe that reaches both boxes and hits an obstacle is told that it misses a box and clears every obstacle.**

- Input: on The home run's wall 1, follow the numbers, but put the saddle 3" late, with its marks at 36 1/8",
  43 5/8" and 51 1/8". Try it on the wall.
- Right: it reaches both boxes, and hits the drain about 38" from the red end. With that end in the junction box,
  the other is 1/8" from its knockout and square, so it *reaches* as README.md defines that. SPEC.md says that a
  trial shows collisions. The same slip on Three-bend saddle's wall 1 is told "Reaches both boxes" and "Hits the drain".
- Seen: `Misses the switch box: 2 5/16" too far out`, and a tick for "Clears every obstacle". The pipe is drawn
  swung out from the wall, and nothing mentions the drain. The debrief says to pull a correct 24° to 15°.
  Both checks are wrong in this way on all 100 walls, and also for a saddle that rises 3/4" too little.
- Also on Back-to-back's wall 1, with no room left over the window. Mark 8 3/8" on the arrow and 51 7/16" on the
  star, hook to the far end, pull both to 93° and cut to 58". That reaches to 1/8", and hits the window. The page
  turns it round, and says `Misses the outlet box: 8 1/8" short` and "Clears every obstacle". It did the like on
  all 75 walls that were tried.
- README.md says that the checks are of the pipe "held as the trial holds it", but not that this can be a way that
  misses when another reaches. This is about the checks and the picture, whichever bend the debrief blames.

**2. On a second stick, following the numbers exactly makes a pipe that fails.**

- Input: on Offset's wall 1, mark 19" and pull to 31°. Mark 31", roll to 180°, pull to 31° and cut to 55 1/2".
  Try it, press "Start a new stick", and scrap it. Now do just what "Show me the numbers" says: mark 9" and 21",
  "Arrow on each mark, and pull to 31°. Roll to 180° for the second", and cut to 55 1/2".
- Right: it passes. README.md says that a pipe made exactly as its worked answer reads does, on every wall.
- Seen: the new stick starts at a roll of 180°, and the numbers never say to set it to 0°, so both bends go the
  same way. It misses by `28 7/8" too high`. The debrief says "You rolled to 180°, and it needs 0°" of bend 2,
  which is the opposite of the numbers, and offers to scrap that stick too.
- Also on Back-to-back, after "New stick" at the bench. The hook is still to the far end, the numbers say only
  "on the arrow", and the debrief says "Mark 1 was lined up wrong". In a test, a first bend with the last stick's
  roll or hook failed on all 600 walls of the jobs other than Stub-up and Four-bend saddle, whose numbers give it.

**3. In a narrow window, the picture hides the control that has the keyboard's focus.**

- Input: in a window 320 by 640 px, open Stub-up's wall 2 at Mark & bend, and mark 10". Scroll to the bottom, put
  the focus on "Show me the numbers", and press Shift+Tab again and again.
- Right: each control comes into sight as it gets the focus, so that one can see what a key will change.
- Seen: nine in a row, from Pull back to Arrow, are wholly under the picture that stays at the top, and the page
  doesn't scroll to them. At 390 by 740 px it's ten, from "Far end" back to the pencil's field.

### For the owner to decide

1. **One wall's numbers can pass another wall "unaided".** Open the numbers of Four-bend saddle's wall 2, and bend
   just that pipe on wall 15, without measuring. It's passed unaided. README.md only rules that out for wall 1's pipe
   and the next wall. Another wall's pipe passes on 461 of the 800 walls, and on 93 of Four-bend saddle's.
2. **A home run with one bend of its three-bend saddle is told "The bends are good".** On wall 1, make the two 90s
   and only the bend at 33 1/8". It's told to cut to 85 1/4", and that pipe passes. SPEC.md lets any shape pass,
   but an apprentice who tries the pipe partway is told that the saddle is done.
3. **Of two marks 1/8" apart, a click picks the later.** Mark 7 3/8" and 7 1/2" on a whole stick at 1280 px.
   Mark 2's button covers all but a pixel of mark 1's, so it takes the keyboard to put mark 1 in the bender.
