# Conduit Bending Bench

This web page lets first-year electrical apprentices practice bending conduit without filling a scrap
bin. You measure a wall, mark and bend a straight pipe, and try it between two electrical boxes. If it
doesn't fit, a *debrief* names the first mark or bend responsible. There are eight jobs, from one bend to
five, and each has a hundred walls. The page has no server, and keeps your work in the browser.

It's written in Stet, whose pages are experimental. To start it, run this in the project's folder, and open
the address that it prints. Press `?` there for help and the keys, and drag any picture to look round it.

    stet run --watch

## Pass your first wall

The page opens on wall 1 of Stub-up, a job that takes one 90° bend. A *stub* is the short leg of such a bend.

1. **Measure.** Each box has a yellow point on its *knockout*, the hole that the pipe goes to. Pick the
   switch box's point, and then the outlet box's. The tape reads `12" down, 36" across`. Press
   **Go to the bench**, where a straight ten-foot pipe, called a *stick*, is waiting.
2. **Mark.** One end of the stick is taped red, and lengths are measured from this *red end*. A stub is
   measured to the back of the pipe, which adds 3/8" to the 12". The curve itself makes 5" of the stub's
   height, and that's called the bender's *take-up*. So the mark goes at 12" + 3/8" - 5". Under Pencil,
   type `7 3/8` and press **Mark**.
3. **Line up.** A bend's *lineup* is which of the bender's symbols is on the mark, and which end of the pipe
   the bender's hook faces. Its *roll* is how far the pipe is turned in the bender. Leave these at Arrow,
   Red end and 0°.
4. **Pull.** The pipe springs back a little, so pull to 93° to keep 90°. Type `93` beside "Pull to" and
   press **Pull**. You can also drag the bender's handle.
5. **Cut.** The curve cuts the corner and saves 2", so the pipe needs 12" + 36" - 2". Under Saw, type `46`
   and press **Cut**. The bench adds it up as `7 3/8" straight + 7 5/16" curve + 31 5/16" straight = 46"`.
6. **Try it.** Press **Try it on the wall**. The page says "It passes." and "This wall has been passed unaided."

Now press **Fresh wall** for new measurements. **How it's done** gives the trade's rules of thumb for the job.
**Show me the numbers** works them through for the open wall, as steps 2 to 5 did. Those steps are called *the
numbers*, and the pipe that they make is the wall's *worked pipe*. Opening them counts as help, so if you
get stuck, first try **Example: wall N**, which shows how the wall before was worked.

## The rules

### The pipe and the bender

- A stick is half-inch EMT, which is thin steel conduit, 0.706" across. Lengths go to a sixteenth of an inch,
  and rolls to 5°. A roll is clockwise, as seen from the red end.
- Each degree of a curve uses 0.0811" of pipe. The straight and curved portions always add up to the cut length.
- A curve starts at the arrow and grows away from the hook. The notch is at the middle of a 45, and the star
  is one take-up short of the end of a 90.
- Springback is 1° on a pull of up to 35°, 2° up to 70°, and 3° past that. That's a teaching model, and wasn't
  measured.
- A new stick starts on the arrow, with the hook to the red end, rolled to 0°, even if its good bends are made
  again. Undo and a cancelled scrap leave the bender as it is, and each tab has a bender of its own.

### The trial fitting

- Any shape passes that reaches both boxes, clears the obstacles and stays within the job's *allowance*. That
  limits the total of the whole degrees that the bends keep, whatever their direction.
- A pipe *reaches* if, with one end in a box, the other is within 1/2" and 5° of the second knockout. Each end
  is tried in each box, spun in steps of a quarter of a degree. About one in a thousand pipes near a worked
  pipe fails, but would pass between two steps.
- A pipe *clears* an obstacle if the line down its middle stays half the pipe's width away. The wall and the
  floor are obstacles. The boxes and the pipe itself aren't, so an uncut stub can run through its box, and a
  pipe that loops through itself can pass.
- A pipe that can reach and clear at once is shown so. Any other is held as the debrief's pipe is, unless it
  would then miss a box that it can reach. In that case it's shown reaching, with what it hits, and clear of
  the wall and floor if it can be. So you're told of a miss only if no way of holding the pipe reaches.

### The debrief

Every failed trial has a debrief, even that of a straight stick. It draws a pipe that would pass, called the
*repaired pipe*, and says that it's turned round if its red end is at the other box from yours. It names the
first of your bends, from the red end, that the repaired pipe changes, or says that a bend is missing if one
is added before that. If the two pipes have different numbers of bends, the nearest marks show which was left
out or shouldn't be there.

Putting a slip back to the worked pipe comes before making up for it somewhere else. The worked pipe counts
with all of its rolls turned alike. It also counts as bent from the other box, with each mark measured from
the other end and each hook the other way. Whatever length your pipe is cut to, the first of these applies:

1. If it only needs another length, you're told just that. That's judged with its red end in a box and its far
   end aimed at the other. So a stub pulled to 90°, which a cut would scrape in only with its far end seated,
   is told of its pull.
2. If every angle is within 10° of the worked pipe's, and putting just the angles back lets it pass at some
   length, the repaired pipe does that. The first angle that's changed is named.
3. If its bends are the worked pipe's except for one mark, lineup, roll or pull, that's named, even if the mark
   has slipped past another. The other bends are left alone. A stub whose slip could be its mark or its lineup
   is told of the lineup. If there are just two bends, a wrong roll is put down to the second.
4. If its bends are some of the worked pipe's, or half of an offset at any angle, and the rest would make it
   pass when it's aimed at the other box, you're told that a bend is missing. All that are made are kept.
5. **Any other pipe is offered a mend, which may not be at the slip.** Small changes are tried first, so you
   aren't blamed for finding your own route. If either of two bends could be changed to the same effect, the
   later is named. With several slips, or partway through a route that's far from the worked pipe, a bend that
   could have been kept may still be blamed.

The first of these then says what becomes of your pipe, though the bench can always scrap it:

1. If more bends, further pulls and a cut can make it into the repaired pipe, no new stick is offered, even if
   a cut alone would scrape it in.
2. If it passes as it's bent, held any way, at a shorter length that the saw accepts, you're told to keep it
   and where to cut. That's the repaired pipe's length if it passes there. If not, it's the middle one of the
   lengths that pass, or the longer of the two middle ones. The blame and the repaired pipe are then a lesson
   for next time, and you get no second order to cut.
3. Otherwise you're offered a new stick.

### The walls

- A wall's number, from 1 to 100, gives the same wall in every browser, so a class can be set "Offset, wall 37".
  Wall 1's boxes sit on whole inches, and the others' on eighths.
- A job's walls have the same boxes, kinds of obstacle, allowance and rules of thumb. The distances along the
  run vary, and so does the stub, rise or kick. A saddle's rise varies with the size of its drain or duct.
- The numbers start from the wall's tape readings, and use the same angles, lineups, rolls and room to spare on
  each of a job's walls. Each figure is rounded to the nearest sixteenth, halves up, before it's used again.
  They give every bend's lineup and roll, so following them on a straight stick passes however the bender was left.
- No two walls of a job have the same worked pipe. Wall 1's passes on no other wall, and no wall's passes on
  the next. One may pass on some other wall, and counts there like any other pipe.
- **Chart of walls** opens any of the job's walls, and shows which are untouched, begun, passed or passed
  unaided. A wall is *untouched* if it has no tape reading, help or pass, and an unmarked, uncut stick, even if
  that took an Undo.
- **Fresh wall** opens the job's next untouched wall, going round from 100 to 1. If there's no other, it says so
  and changes nothing.
- A wall opens at Measure, with its numbers hidden. Changing walls scraps nothing, and leaves nothing to undo.

### Help, and passing unaided

- A wall has had *help* once its numbers or a debrief have been shown, and nothing takes that back. The tape,
  the rules of thumb, the example, Undo and a new stick aren't help.
- A wall is *passed unaided* if it had no help before its first pass. Later help doesn't take that away.
- A job gets its tick when any of its walls passes. The tally also counts the walls passed unaided.
- The example comes between "How it's done" and "Show me the numbers", at Measure and at Mark & bend. It's of
  the job's wall that's numbered one less, so wall 1 has none. It starts closed whenever a wall or a step is
  opened, and changes nothing on any wall.
- The example says which wall its figures are for. It gives what the tape reads there from the left box to the
  right, whether or not that reading was taken, and then that wall's numbers, word for word. While that wall
  can still be passed unaided, the numbers are left out, and the example says why.

### Saved work

- Each wall keeps its own pipe, tape readings and record of help and passes. Nothing that's done on one wall
  changes another's. They last only while the browser keeps what the page saves. If it refuses, the page says so.
- Tabs share that work, and if two save within a few milliseconds, one change can be lost. Work in another tab
  empties Undo, even if it's on another wall.
- Each tab keeps its own open wall for each job, through a reload, starting from wall 1.
- Work that was saved when each job had one wall is kept as wall 1's, and counts as having had help. That
  includes a job whose pipe was then scrapped or undone, since its debrief may have been seen.
- **A damaged save is set aside without a notice.** Every wall's pipe, passes and help go with it, and the page
  goes back to any work from when each job had one wall. The page checks each saved pipe as it's read, and
  counts it as damaged if a curve is off the pipe, two overlap, or a bend has no mark of its own. The bench
  never saves such a pipe, so that takes an edit by hand or a stricter rule in a later version.

### The screen

- A length is never split between two lines, and can be copied from the page into a field. The edge of the
  bench's tape doesn't cut the length under the pointer.
- A box's name goes above it, or below if its knockout is on top or the tape rises from a knockout in its side.
  While a tape is shown, the names and the tape's labels move to stay on the picture, and clear of each other,
  the yellow points, the buttons and any tooltip. Each is shown whole, within 40 pixels of its usual places or
  its leg of the tape, or else left out. The list of readings always has the figures.
- On a phone, the picture stays at the top of the window. A control that gets the focus is scrolled clear of it.

## What's proved, and what's only tested

A rule that's *proved* has a claim in the code, which Stet shows to hold for every input. One that's *tested*
has been tried on chosen or random cases. These commands check both, and some of the tests need Chromium.

    stet prove --thorough
    stet test --thorough --scripts

The proofs don't rule out a panic or a search that never ends. They also stop short of the page, so all that it
draws, says, saves and reloads is only tested, as is any rule above that isn't called proved here.

**The pipe.** It's proved that the portions add up exactly, that none is negative, and that each is as long as
its bend or the gap between curves. Their rounded figures add up too, with each within a sixteenth and each
running total right to the nearest one. Every curve lies on the pipe, no two overlap, and no mark has two bends.
Springback is as given, roll and lineup never change a bend's degrees, and each accepted pull adds to the total.

It's also proved that a mark is accepted just when it's new and on the pipe, and a cut just when it shortens the
pipe, leaves some, and spares each bend and its mark. A first pull past 1° at a mark is accepted if there's
straight pipe for it, and so is a further pull that's set the same way and keeps more. A refused step changes
nothing. Just where a lineup puts its curve is only tested, and so are reading and writing lengths and
measuring the wall.

**The trial fitting.** It's proved that a pipe passes just when the rule says, for each way of holding it that's
tried and nothing between the steps of spin. All three checks are ticked just when it passes. The reach is ticked
whenever any of those ways reaches, and the clearance just when the pipe is clear as it's held. A pipe that
could reach and clear isn't shown to miss or hit, though that isn't proved of one that's over the allowance. Which
of the ways that reach is shown is only tested, as are the allowance's own cross and the words beside the ticks.

The pipe's shape, where it ends and what it hits use floating point, and are only tested. On random pipes they
have to agree with rules/model.tests, a plain version that shares no code with them. The shape and the gap agree
to 0.002", and clearing and passing agree unless a pipe is within 0.003" or 0.003° of a limit. The fitting can
miss a graze that's under 1/128" deep.

**The debrief.** It's proved that a passing pipe gets none, and that every failed pipe gets one on all 800 walls.
The repaired pipe passes, and a cut that's said to save your pipe is one that the saw accepts and that passes.
Those two hold because the fitting checks each before it's offered. The blame is proved to be a real difference:

- A bend that's blamed is yours and not the repaired pipe's, and one that's asked for is the reverse.
- If just one bend is changed, it's the one blamed. Otherwise a blamed bend is the first that differs, and one
  that's called missing comes before any that has to change.
- The slip that's named is the first of mark, lineup, roll and pull that differs. The length is blamed just when
  the bends are the same, and the repaired pipe's length is then asked for.
- With too few bends, one isn't told to move back into a gap if the repaired pipe has a new bend nearer to it.
  With too many, one isn't told to move to a place that another wrong bend is nearer to.

Which repaired pipe is chosen is only tested, so **it isn't proved that the blame falls on the mistake that you
really made.** Tests on pipes near to and far from a worked pipe, cut to any length, also check that the repaired
pipe can be made at the bench, that the right cut or a new stick is offered, and that an angle or a length
that's blamed isn't the one asked for.

**The walls.** The compiler bends and cuts all 800 worked pipes by the bench's rules, and a claim fails unless
each passes. That the numbers describe those pipes is only tested. On all 800 walls, rules/apprentice.tests
follows their words and works them again from the tape, sharing no sums with the page. Other tests check that all
800 vary, fit the picture, match their job's description and haven't moved since they were released.

**Saved work and help.** It's proved that saving on one wall leaves the others as they were, and that a wall
becomes passed unaided just when its first pass is saved before any help, and stays so. A job's tick, the wall
that "Fresh wall" picks and the carrying over of old work, with its count of scrap, are proved too. That the page
saves a pass or help at the right moment is only tested, as are the chart, the tally, each tab's open wall, Undo
and setting the bender back.

**The example.** It's proved which wall it's of, when it has numbers, and that they're that wall's own. The
compiler checks that opening or closing it saves nothing. Its tape reading is only tested, and so is that it
leaves Undo and the bender alone.

**The screen.** It's proved that a label or name that's given a place has room there for all of its words, inside
the picture and clear of the others and of what it was told to avoid. Measuring those things is only tested, and
so is finding a place at all, until the picture is moved. That's tried for every pair of points on all 800 walls,
at four sizes of picture with estimated sizes for the words, and in Chromium on one wall of each job. Keeping
the focus in sight on a phone is tested only in Chromium.

## The code

| In site/src | What it holds |
|-|-|
| rules/ | The bender, the pipe, the walls, the fitting, the debrief and each wall's record, with no vars or views |
| state/ | The open wall, the saved work, Undo, and the bender's setup and handle |
| scene/ | The camera, the SVG drawings and where the labels go |
| panels/ | The three steps and their controls |

The claims are in rules/, scene/layout.stet and panels/notebook.stet. To follow a trial, start at rules/trial.stet,
which asks fitting.stet whether the pipe passes, repair.stet for the repaired pipe, debrief.stet what to blame and
remedy.stet what becomes of the pipe.

A file's tests are beside it, and those that cross the whole page are at the top of site/src. The page tests share
panels/steps.tests, and the rules' tests share rules/helpers.tests and rules/flawed.tests. Some code repeats the
program's on purpose, to check it, and must never be merged with it: model.tests, apprentice.tests,
`helpers.worked_answer`, `saving_cuts` in remedy.tests and every spec function.

The page uses Stet's look, icons, tabs, dialog, toasts, tooltips, shortcuts, data_table, undo and gestures. It
leaves out these parts:

- zoomable, because a drag there slides a flat picture, and here it has to turn the scene.
- panes, because the pictures have a fixed shape and the controls a fixed width.
- data_table's grid, for the chart of walls, because that's one list of buttons and has no rows of fields.
- list_keys, because it moves along one line, and the chart's arrows go both ways.
- floating, for the labels, because it keeps one box in the window, and these have to stay on the picture and
  clear of each other.
- menus, because the one list to pick from is plain text, which a `<select>` suits.
