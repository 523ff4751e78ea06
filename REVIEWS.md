# Reviews

## 2027-01-08, of 472cbaf

Three bugs, all in the tape's labels on the picture at Measure. The list of readings under "Measure the wall"
was right each time. Nothing else broke a rule of README.md.

### What was tried

- In Chromium, on all 800 walls, at 320, 1024 and 1280 px: that each yellow point can be pressed, the labels of
  the tape between the boxes both ways round, and the example against that wall's own numbers.
- At the bench: odd ways to write a length, double clicks, keys while a dialog is open or the handle is held,
  bends that total the allowance and 2° more, and pipes of 18, 36 and 90 bends (debriefed in 0.2, 0.8 and 6 s).
- Saved work: two tabs, a pipe changed under "Scrap this pipe?", Back, full storage, and a save cut short.
- The debrief, through tests that weren't kept, on all 800 walls: single slips of mark, lineup, roll and pull,
  bent from either box, and one habit repeated on every bend. Each single slip that was blamed was the right one.

### Bugs

**1. On a phone, the picture's edge cuts a reading so that it reads as another length.**

- Input: in a window 390 px wide, open The home run's wall 2. Run the tape from the junction box to the switch box.
- Right: `2 3/8" down`, which is the distance, and what the list says.
- Seen: the label reads `3/8" down`, with nothing of the 2 left to show that it's cut. On Stub-up's wall 25,
  from the switch box to the outlet box, `14 1/4" down` reads `4 1/4" down`. At that width the first digit is
  lost on 39 of The home run's walls, 4 of Stub-up's and 1 of Kicked 90's.

**2. The "across" label covers the figures of the "up" label.**

- Input: in a window 390 px wide, open Stub-up's wall 1. Run the tape from the outlet box to the switch box.
- Right: `12" up` and `36" across` can both be read.
- Seen: the first reads `2" up`. On wall 8 at 1024 px, `10 3/4" up` shows as `" up`. The two labels overlap on
  every wall of Stub-up and Kicked 90 at 320 px, and on 44 and 19 of them at 1024 px.

**3. On Rolling offset, the "up" label covers the outlet box's name.**

- Input: in a window 1280 px wide, open Rolling offset's wall 4. Run the tape from the outlet box to the switch box.
- Right: both can be read. README.md says that a box with its knockout in the side has its name "below while the
  tape rises from it", and the owner asked for this same overlap to be mended on Offset.
- Seen: the name stays above the box, and `9" up` lies over most of it. They overlap on 19 walls at 1280 px, and
  on 58 at 1024 px.

### For the owner to decide

README.md allows each of these, but each could hurt a user.

1. **With several slips, the debrief can blame a good bend and teach a strange one.** SPEC.md says that it names
   the first mark or bend responsible. On The home run's wall 1, follow the numbers, but leave every bend on the
   arrow with the hook to the red end. Only the lineups of marks 2, 3 and 5 are wrong, yet it says "Bend 4 is 55°
   under… Pull to 81°". That habit is blamed on bend 4 on all 100 walls. On wall 2, follow the numbers, but swap
   the rolls of 90° and 270°, so that the saddle faces the wall. It says "Bend 3 is 27° over". A pull is blamed for
   that on 85 walls, and a roll on none. Should one habit that's repeated count as one slip?
2. **A pipe that fits between two steps of spin fails.** SPEC.md says that any shape that fits passes. On
   Kicked 90's wall 1, follow the numbers, but cut to 56 13/16". Spun to 29.8°, it's within 1/2" and 5°, and
   clear. The page says that it misses "by just over 1/2"", offers a new stick, and ends the unaided pass.
3. **The example has no numbers while wall N can still be passed unaided.** This is README.md's open question.
   With nothing saved, press "Fresh wall" and open "Example: wall 1". It gives only the tape's reading, where the
   ticket goes on to the numbers. The same goes for a class that's set "wall 37". Getting them means leaving the
   open wall, which loses Undo and the bender's setting, as the ticket set out to avoid.
4. **Work in another tab empties Undo, even on another wall.** Make a bend on wall 2, and open wall 1's numbers in
   a second tab. The first tab's Undo is disabled, so only a new stick can take that bend back.
5. **A damaged save drops every wall's work without a word.** Pass a wall, take the last five characters off the
   stored "walls", and reload. The tally is back to 0, and no notice appears. The text is kept as "walls.unread",
   which the page never offers. Only an edit by hand was seen to cause this.
6. **One arrow key can end an unaided pass.** With the focus on the Measure tab, Left goes round to Trial fit.
   That tries the straight stick, which is help for good.
