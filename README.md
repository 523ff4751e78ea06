# Conduit Bending Bench

Mark and bend a straight length of electrical pipe, then try it on a simulated wall. There are eight
jobs, from a first stub-up to a run of five bends, and each has a hundred walls. It's a web page with no
server, and it keeps your work in the browser. It's written in Stet, whose pages are experimental.

    stet run --watch                  # serves the page, and prints its address
    stet prove --thorough
    stet test --thorough --scripts    # some of the page tests need Chromium

## Using it

1. **Measure.** Pick two yellow points on the wall to run a tape between them. Each job comes with
   the trade's rules of thumb, and a worked answer if you want it.
2. **Mark & bend.** Pencil a mark, put the bender's arrow, notch or star on it, and roll the pipe.
   Drag the handle, or type an angle and press Pull. Cut the pipe to length.
3. **Trial fit.** See what the pipe hits and misses. The debrief names the first mark or bend
   responsible, and draws a pipe that would have passed.

Then press **Fresh wall** for new measurements, or pick one from the **Chart of walls**, and try to pass
it unaided. If you get stuck, **Example: wall N** shows how the wall before was worked.

Drag any picture to look round it. Press `?` for help and the keys.

## The rules

- The straight and curved portions always add up to the cut length.
- Any shape passes that reaches both boxes, clears the obstacles and stays within the job's allowance.
- Bends are totaled in whole degrees, whatever their direction.
- You're told that a pipe misses a box only if no way of holding it reaches both.
- On every wall, doing just what the numbers say to a straight stick makes a pipe that passes, however the
  bender was left.
- Nothing that's done on one wall changes the pipe, readings or record of another.
- A wall never counts as passed unaided if its numbers or a debrief were shown first.
- A tape label is shown whole or not at all.
- An example's numbers read word for word as that wall's own "Show me the numbers" does.
- Reading an example never costs the unaided pass of the wall that's open.

Where the brief is silent, the page does this:

- The pipe is ten feet of half-inch EMT, 0.706" across. The bender takes up 5", and each degree of a
  curve uses 0.0811". Lengths go to a sixteenth of an inch, and rolls to 5°.
- A length is never split between two lines, and can be copied from the page into a field.
- A box with its knockout in the side has its name above it, or below while the tape rises from it.
- While a tape is shown, its labels and the boxes' names move to stay on the picture, and clear of each other,
  the yellow points, the buttons and any tooltip. Each stays within 40 pixels of its leg or its usual places,
  or is left out. The list always has the reading.
- On a phone, the picture stays at the top of the window. A control that gets the focus is scrolled clear of it.
- A curve starts at the arrow and grows away from the hook. The notch is at the middle of a 45, and the
  star is one take-up short of the end of a 90. A roll is clockwise, as seen from the red end.
- A new stick starts on the arrow, with the hook to the red end, rolled to 0°, even if its good bends are made
  again. Undo and a cancelled scrap leave the bender as it is, and each tab has a bender of its own.
- Springback is 1° on a pull of up to 35°, 2° up to 70°, and 3° past that. That's a teaching model,
  and wasn't measured. It's the angle that's kept that counts toward the allowance.
- A pipe *reaches* if, with one end in a box, the other is within 1/2" and 5° of the second knockout.
  Each end is tried in each box, spun in steps of a quarter of a degree. About one in a thousand pipes
  near a worked answer fails, but would pass between two steps.
- The wall and the floor are obstacles. The boxes and the pipe itself aren't, so an uncut stub can run
  through its box, and a pipe that loops through itself can pass. A pipe *clears* an obstacle if the line
  down its middle stays half the pipe's width away.

### The walls

- Each job has walls 1 to 100. A number gives the same wall in every browser, so a class can be set
  "Offset, wall 37". Wall 1's boxes sit on whole inches, and the others' on eighths.
- A job's walls have the same boxes, kinds of obstacle, allowance and rules of thumb. The distances along
  the run vary, and so does the stub, rise or kick. A saddle's rise varies with the size of its drain or duct.
- No two walls of a job have the same worked pipe. Wall 1's passes on no other wall, and no wall's passes
  on the next. One may pass on some other wall, and counts there like any other pipe.
- "Show me the numbers" works the rules of thumb through from the open wall's tape readings, with the
  same angles, lineups, rolls and room to spare on every wall. It gives every bend's symbol, hook and roll.
  Each figure is rounded to the nearest sixteenth, halves up, before it's used again.

### Choosing a wall

- The chart opens any of the job's walls, and shows which are untouched, begun, passed or passed unaided.
  A wall is *untouched* if it has no tape reading, help or pass, and an unmarked, uncut stick. So one
  whose only mark is undone is untouched again.
- "Fresh wall" opens the job's next untouched wall, going round from 100 to 1. If there's no other, it
  says so and changes nothing.
- A wall opens at Measure, with its numbers hidden. Each tab keeps its own open wall for each job, through
  a reload, starting from wall 1.
- Each wall keeps its own pipe, tape readings and record. Changing walls scraps nothing, and leaves
  nothing to undo. Tabs share that work, and if two save within a few milliseconds, one change can be lost.
  Work in another tab empties Undo, even if it's on another wall.

### Passing unaided

- A wall has had *help* once its numbers or a debrief have been shown. Every trial that fails has a
  debrief, even that of a straight stick. The tape, the rules of thumb, Undo and a new stick aren't help.
  Nothing takes help back, so long as the browser keeps what the page saves. If it refuses, the page says so.
- A wall is *passed unaided* if it had no help before its first pass. Later help doesn't take that away.
- A job gets its tick when any of its walls passes. The tally also counts the walls passed unaided.
- Work that was saved when each job had one wall is kept as wall 1's, and counts as having had help. That
  includes a job whose pipe was then scrapped or undone, since its debrief may have been seen.

### The example

- "Example: wall N" comes between "How it's done" and "Show me the numbers", at Measure and at Mark & bend.
  N is one less than the open wall's number, in the same job, so wall 1 has no example.
- It says that its figures are for wall N. It gives what the tape reads there from the left box to the right
  one, whether or not that reading was taken, and then wall N's numbers.
- While wall N can still be passed unaided, its numbers are left out, and the example says why. They're given
  once it has had help or passed.
- It starts closed whenever a wall or a step is opened. It isn't help, and it changes nothing on any wall.

### How a trial holds the pipe

- A pipe that can reach and clear at once is shown so. Any other is held as the debrief's pipe is, unless it
  would then miss, and another way of holding it reaches both boxes.
- In that case it's shown reaching, with what it hits. A way that's clear of the wall and floor comes first.
- If the debrief's pipe has its red end at the other box from yours, the debrief says that it's turned round.

### What the debrief names

The debrief draws a passing pipe, and names the first of your bends, from the red end, that it
changes. If it adds a bend before that one, you're told that a bend is missing. Where the two pipes
have different numbers of bends, the nearest marks show which was left out or shouldn't be there.

Putting a slip back to the job's worked answer comes before making up for it somewhere else.
The worked answer counts with all of its rolls turned by the same amount, and as bent from either box.
From the other box it's the same pipe end for end, so each mark is measured from the other end and
each hook is turned round. Whatever length a failed pipe is cut to, the first of these applies:

- If it only needs another length, it's told just that. That's judged with its red end in a box and
  its far end aimed at the other. So a stub pulled to 90°, which could be cut to scrape in only with
  its far end seated, is told of its pull.
- If every angle is within 10° of the worked answer's, and the pipe would pass at some length with
  those angles and its own marks, lineups and rolls, the drawn pipe has those angles and no other
  change to its bends. The first angle that's changed is named.
- If its bends are the worked answer's except for one mark, lineup, roll or pull, that's named, and
  the drawn pipe leaves the other bends alone. That holds for a mark that has slipped past another. A
  stub whose slip could be either its mark or its lineup is told of the lineup. If a pipe has just two
  bends, a wrong roll is put down to the second.
- If its bends are some of the worked answer's, or half of an offset at any angle, and the rest would
  make it pass when it's aimed at the other box, it's told that a bend is missing. The drawn pipe keeps
  all that are made.
- **Any other pipe is offered a mend, which may not be at the slip.** Small changes are tried first,
  so you aren't blamed for finding your own route. If either of two bends could be changed to the same
  effect, the later is named, since the pipe could still have been saved until then. With several
  slips, or partway through a route that's far from the worked answer, a bend that could have been kept
  may still be blamed.

### What becomes of the pipe

- If more bends, further pulls and a cut can make it into the drawn pipe, no new stick is offered. So a
  stub pulled to 90° is just told to pull further, though a cut would scrape it in.
- Otherwise, if it passes as it's bent at some shorter length that the saw accepts, held any way that
  the fitting allows, you're told that it can be kept, and where to cut it. That's the drawn pipe's
  length if it passes there. If not, it's the middle one of the shorter lengths that pass, or the longer
  of the two middle ones. The mark or bend that's named and the pipe that's drawn are then a lesson for
  next time, and the drawn pipe's length isn't given as an order to cut.
- Only the rest are offered a new stick. The bench can still scrap any pipe.

## What's proved

Each of these has a claim, which is in site/src/rules unless it says otherwise. They don't rule out a panic or a
search that never ends. They also stop short of the page: that it shows their answers, and saves and reloads
the right thing under the open wall, is only tested.

**The walls**

- Each wall's worked pipe is bent and cut by the bench's own rules, and passes on that wall. The compiler
  does that for all 800, and a claim fails unless all pass. That the words describe that pipe is only tested.
- Saving a reading, a pipe, help or a pass on one wall leaves every other wall's work as it was.
- A wall becomes passed unaided just when its first pass is saved before any help, and then stays so. That
  the page saves a pass just when a trial passes, and help whenever it shows that wall's numbers or a
  debrief, is only tested.
- A job has its tick just when one of its walls has passed.
- "Fresh wall" picks the nearest other untouched wall of the job, going up and round, and finds none only if
  there's none.
- Work from when each job had one wall is on wall 1 with its pipe, readings and pass, and has had help.
  Every other wall starts untouched, and the count of scrap is kept.

**The example**

- Every wall but wall 1 has one, which is of the wall numbered one less in the same job.
- It has numbers just when that wall has had help or passed, and they're that wall's worked steps, word for
  word. Its tape reading is only tested.
- Opening or closing it saves nothing, so it can't cost any wall its unaided pass. The compiler checks that
  claim, which is in panels/notebook.stet. That Undo and the bender stay as they were is only tested.

**The tape's labels**

- A label or name that's given a place has room there for all of its words. It's inside the picture, and clear
  of every other and of what it was told to avoid. That claim is in scene/layout.stet. Measuring the words, the
  points and the buttons is only tested, and so is finding a place at all.

**The pipe**

- The portions add up exactly to the cut length, and none is negative. Each curve is as long as its
  bend, and each straight runs from one curve or end to the next.
- The rounded figures add up too. Each is within a sixteenth of its own portion, and each running total is
  right to the nearest sixteenth.
- Every curve lies on the pipe, no two overlap, and no mark has two bends. Just where a lineup puts its
  curve is only tested.
- Springback is as it's given above. Roll and lineup never change a bend's degrees, and every pull
  that's accepted adds to the total.
- A first bend at a mark is accepted whenever it's pulled past 1° and there's straight pipe for it. So
  is a further pull that's set the same way and keeps more. A mark is accepted just when it's new and
  on the pipe, and a cut just when it shortens the pipe, leaves some, and spares each bend and its mark.
  A mark, bend or cut that's refused changes nothing.

**The trial fitting**

- A pipe passes just when it can be held so that it reaches and is clear, and the whole degrees that its
  bends kept add up to no more than the allowance. That covers each end in each box, spun in quarter
  degrees, and nothing between those steps. To reach is to end within 1/2" and 5° of the knockout. Working
  out the pipe's shape, where it ends and what it hits is only tested.
- A trial checks reach, clearance and the allowance on your own pipe, held as the trial holds it. All three
  are ticked just when the pipe passes.
- The reach is ticked whenever any of those ways of holding the pipe reaches both boxes, and the clearance just
  when the pipe is clear as it's held. The words beside the ticks, the allowance's own cross, and which of the
  ways that reach is shown, are only tested.
- If a pipe is within the allowance and is shown to miss or hit, none of those ways of holding it would both
  reach and clear. That isn't proved of a pipe that's over the allowance.

**The debrief**

The debrief draws a passing pipe, and blames a difference between that and yours. Which pipe it draws is only
tested, so it isn't proved that the blame falls on the mistake that you really made.

- A passing pipe gets no debrief. Every failed pipe gets one, on all 800 walls.
- The drawn pipe reaches, is clear and is within the allowance. That holds because each one is checked by the
  fitting before it's offered.
- A bend that's blamed is one of yours that the drawn pipe doesn't have. A bend that's asked for is one of the
  drawn pipe's that you don't have.
- If the drawn pipe changes just one bend, that's the one blamed. Otherwise, a bend that's blamed is the first
  that differs, and one that's called missing comes before any that has to change.
- The length is blamed just when the two pipes have the same bends, and the drawn pipe's length is asked for.
- If you have too few bends, one isn't told to move back into a gap when the drawn pipe has a new bend nearer
  to it. If you have too many, one isn't told to move to a place that another wrong bend is nearer to.
- The slip that's named is the first of mark, lineup, roll and pull that really differs.
- When a cut is said to save your pipe, the saw accepts that cut, and the pipe then passes. Each length
  is checked by the fitting before it's offered. Finding the lengths is only tested.

## What's checked as the page runs

- A saved pipe can't be read if a curve is off the pipe, two overlap, or a bend has no mark of its own.
  All the saved work is then set aside, including the other walls' pipes, passes and help, and the page
  goes back to any work from when each job had one wall. The bench never saves such a pipe, so it takes an
  edit by hand or a stricter rule in a later version.
- A save that's damaged in this or any other way is set aside without a notice.

## What's only tested

- The geometry, which uses floating point. rules/model.tests is a second, plain version that shares no
  code with it. On drawn pipes, the two have to agree on the shape and the gap to 0.002", and on
  clearing and passing unless a pipe is within 0.003" or 0.003° of a limit. The fitting can miss a graze
  that's under 1/128" deep.
- On all 800 walls: that a pipe made from the words of the worked answer passes, however the bender was left,
  and that the tape and a pencil give its marks and cut. rules/apprentice.tests does both, and shares no sums
  with the page.
- Also on all 800: that they vary, fit the picture and match their job's description, that no pipe carries
  over from wall 1 or to the next wall, and that none has moved since it was released.
- That every way to a new stick sets the bender back.
- The chart, the count of unaided walls, each tab's open wall, and that Undo stays on its wall.
- That the drawn pipe is chosen as "What the debrief names" says.
- That it can be made at the bench, with rolls in steps of 5°.
- That a new stick is offered just when your pipe can't be made into the drawn one and no cut saves it,
  and that the length that's given is the one that the rule picks. Both that and the line above are tried
  on pipes near to and far from a worked answer, cut to any length.
- That a pull that's blamed kept another angle than the one asked for (35° and 36° keep the same), and
  that a length that's blamed isn't the one asked for.
- The words of the checks and the debrief, the lengths and mark numbers in them, and when the drawn pipe is
  said to be turned round.
- That on a phone, each control of each step is in sight when Tab or Shift+Tab comes to it, in Chromium.
- That no length has a space where a line could end, and that the edge of the bench's tape doesn't cut the one
  under the pointer.
- That every label and name finds room near what it belongs to, until the picture is moved. That's tried for
  every pair of points on all 800 walls, at four sizes of picture, with estimated sizes for the words. In
  Chromium, it's tried for every pair on one wall of each job.
- Reading and writing lengths, measuring the wall, and all that the page draws and saves.

## The code

| In site/src | |
|-|-|
| rules/ | The bender, the pipe, its shape, the jobs' walls and worked answers, the fitting, the debrief, each wall's record and the example, with no vars or views |
| state/ | The open wall, the saved work, undo, and the bender's setup and handle |
| scene/ | The camera, the SVG drawings and where the tape's labels go |
| panels/ | The three steps and their controls |

The page uses Stet's look, icons, tabs, dialog, toasts, tooltips, shortcuts, data_table, undo and
gestures. It leaves out these parts:

- zoomable, because a drag there slides a flat picture, and here it has to turn the scene.
- panes, because the pictures have a fixed shape and the controls a fixed width.
- data_table's grid, for the chart of walls, because that's one list of buttons and has no rows of fields.
- list_keys, because it moves along one line, and the chart's arrows go both ways.
- floating, for the tape's labels, because it keeps one box in the window, and these have to stay on the
  picture and clear of each other.
- menus, because the one list to pick from is plain text, which a `<select>` suits.
