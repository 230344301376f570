# Keeping the Telescope Balanced

Taking a heavy camera off a telescope can make the whole tube swing. On this page, a maintenance planner lays a job out on a timeline, watches it in a side view, and sees when the motor, brake, pin or hoist would be overloaded. The page works out where the counterweights should go, and writes a draft job sheet.

It runs in the browser, with no server. It's written in Stet, whose pages are experimental, and has been tried only in Chromium.

## Using it

    stet run --watch    # serves the page, and prints its address
    stet test           # runs the tests
    stet prove          # proves the claims
    stet release        # writes the site to site/dist

It opens on a camera swap with a mistake in it. Press **Play** to watch it go wrong, and **Balance at minute 32** to mend it.

- **Parts and limits** is where you enter the weights and their tolerances, the positions, the rails and their marks, and the limits.
- **Plan** has the timeline. Add a clip with a lane's **+**, click it to change it, and drag it or its right edge. Hold Shift to bring the later clips along. Click a problem to go to its worst moment. A **Balance** clip works out the counterweights' positions afresh whenever the job changes.
- **Job sheet** is the draft to print.

Overloads of the same motor, brake, pin or hoist that are less than a minute apart are one problem. It runs from the first overloaded second to the last, and gives the largest load among them. The chart shades all of it, while the gauges go by the second.

Parts with the same name are numbered, as in "Weight #2". Names count as the same if they differ only in capitals, in the number or kind of spaces, or in characters that don't show. Spaces are ignored altogether, so "Mainweight" counts as "Main weight".

The job is kept in the browser. **Save** and **Open** move it to and from a file.

## Undo

**Undo** and **Redo**, or Ctrl+Z and Ctrl+Shift+Z, step through the changes to the job, and only bring back a value that was there before.

- **Undo goes back 200 changes at most,** and only until you leave the page. Replacing the job with an example or a file is one change, so use Save to keep the old job for good.
- **It starts over if another tab changes the job,** so that it can't erase that tab's work. A tab that had something to undo then says so, until that's dismissed.
- **In a field,** the keys do the same. If an entry is half typed, or was refused and still shows, Ctrl+Z takes that back first, and Ctrl+Shift+Z does nothing. The browser's own Undo and Redo are turned off, except in a part's form.

## The telescope as it's left

A job can end safely at its own tilt, and still leave a tube that's dangerous to move.

- **Under "At the end",** the sheet gives the largest turning force that the telescope has at any whole degree from 0 to 90, in the worst case. It gives that tilt too, the lowest on a tie. Forces are compared before they're rounded.
- **A caution** gives the force, the tilt and each limit that it exceeds, if it's over the motor's or the brake's. It shows with the verdict, on the Plan screen and atop the sheet, whether or not the pin is in.
- **The caution isn't a problem,** since a tube may be parked that way on purpose. It isn't counted, and doesn't change which fix is suggested.
- **A job that ends with a part hooked to the hoist** gets neither the figure nor the caution.

## Rail marks

Crews set a counterweight by painted marks, so the page does the rounding. **Rail marks every (mm)** is a whole number from 1 to 500, and is 1 at first and in older jobs. The marks are at whole multiples of it, measured from the tilt axis. The sheet gives the spacing if it's over 1.

- **A Balance clip** chooses first for the weight that has the most effect. Each goes to the mark on its rail that's nearest the position that would cancel the imbalance, and on a tie takes the shorter slide. Later weights make up what they can of what that leaves.
- **A weight stays where it is,** even between marks, if that move wouldn't lessen the imbalance, or if its rail has no mark. The end of a rail isn't a mark unless it's at a multiple of the spacing.
- **Suggested fixes** and the side view's dashed outlines use the marks too. Whatever imbalance is left is checked like any other.
- **Starting positions and Slide clips** needn't be on marks, and aren't rounded.

## Weights that aren't known exactly

Each part has a tolerance, **Give or take (kg)**, from 0 to less than its weight, with at most one decimal. Its true weight is anywhere in that range, is the same all through the job, and is independent of the other parts. A hoist's share is a share of the true weight.

- **The worst case** is the largest load that any true weights give at a moment. It's found separately for the turning force and the hoist. Every check against a limit goes by it, as do the gauges, the overload colors and the suggested fixes.
- **The starting balance was measured** says that the telescope as it starts has exactly its entered turning force, at every tilt. A part's error then counts only for what has changed since. It doesn't affect the hoist.
- **A problem** gives the load as entered too, if that figure differs at its worst moment. One about turning force then names the part to weigh, whose tolerance adds most there. On a tie, that's the first in the list.
- **A Balance clip** and "Where the weight is" go by the entered weights. So the counterweights go to the same places whatever the true weights turn out to be.
- **If any part has a tolerance,** the playhead, the chart and the sheet give both figures, apart from the largest force at any tilt, which is the worst case alone. With the box on too, the sheet tells the crew to confirm the starting balance. A Take weight step gives the range that the hoist's share could be in.
- **The playhead** says "In balance as entered" where the entered turning force is 0 and the worst case isn't.

## Limits

- **A Balance clip goes by the telescope as it starts.** It doesn't allow for work that overlaps it, so one that starts with a lift moves nothing. Any overload is flagged.
- **Balancing for every tilt can add to the force at one tilt,** where two errors had canceled, and the rails and their marks let it cure only one. Any overload is flagged.
- **A Balance clip chooses once for each weight,** and doesn't search every combination of marks. A second Balance can sometimes lessen what the first left.
- **Collisions aren't checked.** Two instruments can share a mount, and two weights can pass through each other.
- **Look-alike letters aren't caught.** Two names that differ by a Latin and a Cyrillic A, or by O and 0, aren't numbered.
- **A browser that's killed may lose its last edits,** up to a minute of them.
- **A true weight counts in tenths of a kilogram,** and the hoist's share of it is rounded down to a tenth, just as if it had been entered.
- **The side view leaves out a label that has no free place.** A label's width is estimated, so a very wide font could still make two touch.
- **A clip lands in the wrong place** if the timeline scrolls while it's dragged.
- **Clips that start in the same minute** go in the order of the job's file, which the timeline doesn't show.
- **A misspelled optional key** in a file is dropped without a word.
- **A brake overload that's only at a handover** is listed, but the gauges don't show it if the motor is overloaded then too.
- **Steps that overlap** are checked only as keeping exactly to their minutes.
- **The offer of a fix** doesn't say when its Balance is for one tilt only.
- **A name that doesn't show is accepted,** if it's only a soft hyphen or some other such characters.
- A job has up to 24 parts, 120 clips and 480 minutes.

## The rules

The page plays a job through, and checks it once a second and at each *handover*. That's the instant that opens a minute, when the clips that end there are done and the next haven't begun. The job's starting state is one. Between two tilts that touch, it's the only time that the brake has the tube.

These rules are proved for every job, as far as "Where the proofs stop" says. Problems go by the worst case, and balancing goes by the entered weights. The files are in site/src/rules, apart from sheet.stet.

| Rule | Where |
|-|-|
| **Weight.** Each part is on the telescope, on the hoist, shared between them or set down. Its shares are never negative and add up to its whole weight, and the totals add up too. | part.stet, torque.stet |
| In every second, the job has just the parts that were entered, with their entered weights and rails. | rehearsal.stet |
| No part is unbolted unless the hoist already holds at least 80% of it. | rehearsal.stet |
| **A job with no problems** overloads nothing at its start, in any second or at any handover. The brake can hold it whenever the pin is pulled, and at the end. That's so for any true weights within the tolerances. | review.stet |
| It leaves no clip out, and ends with nothing on the hoist. | review.stet |
| **As it's left.** The largest force is the largest worst case at any whole degree, and its tilt is the lowest that has it. The motor and the brake are each named just when it's over their own limit. It's left out just when a part is hooked to the hoist. | parking.stet |
| If a job ends with nothing on the hoist, and neither is named, the motor and the brake can each hold the telescope at every whole degree. That's so for any true weights within the tolerances. | parking.stet |
| **The worst case.** At any moment, no true weights within the tolerances give a larger turning force, and some give exactly that much. The same goes for the hoist's load. | worst.stet |
| With every tolerance at 0, the worst case is the load as entered, whether or not the starting balance was measured. | worst.stet |
| Widening a tolerance never lowers the worst case of any second, and never changes where a clip sends a weight. | review.stet |
| The part to weigh is the one whose tolerance adds most to the worst turning force, or the first of them on a tie. | worst.stet |
| **Problems.** Pulling the pin is flagged if the imbalance exceeds the brake's limit in any second of the pull, or as it ends. A safe pull isn't flagged. | review.stet |
| Every second in which the motor, the brake, the pin or the hoist is over its own limit lies within an overload that's listed for it. A handover counts with the second that it opens. | review.stet |
| Each listed overload begins and ends with an overloaded second. It takes in every overload of the same thing that's less than a minute away, and has no gap of a minute or more. | review.stet |
| The motor or the brake is checked up to the instant that it lets go, since a minute's last second has the same turning force as the handover after it. | rehearsal.stet, review.stet |
| Ending pinned with more imbalance than the brake's limit is a problem, and so is each part that's left hooked to the hoist. They're listed at the job's last moment, and only when they're true. | review.stet |
| The loads behind the chart, the problems and the sheet come from playing this very job through. A problem's worst moment is the second in which its load is largest. | review.stet |
| A turning force, rounded for display, is over a limit exactly when the unrounded one is. | units.stet |
| **What holds the tube.** The motor has it during a tilt. The pin has it while it's fully home and isn't being inserted or pulled. The brake has it at all other times. | rehearsal.stet |
| The tube never moves unless the motor has it, the pin is right out and nothing is hooked to the hoist. | rehearsal.stet |
| **Motion.** A tilt, a slide or the pin goes at an even pace, in small steps, and is complete for its clip's last second. Nothing moves unless a clip is moving it. | rehearsal.stet, clip.stet |
| Two weights never move in the same second. A Balance clip's weights take turns, in the order of the parts list, and get equal parts of its time to within a second. | rehearsal.stet, rig.stet |
| The moment when one weight has arrived and the next hasn't begun is always checked, however short the clip. | rehearsal.stet |
| **The sheet** gives no work for a clip that was left out, and its steps are written from the slides that were checked. | sheet.stet |
| **Rails.** A Balance moves only a weight that's on the telescope, and never past an end of its rail. | balance.stet |
| Every weight is on its entered rail in every second. So are both ends of every slide on the sheet, whether worked out or typed in, and of those in a suggested fix. | rehearsal.stet, sheet.stet, remedy.stet |
| **Marks.** When a Balance clip ends, each weight is where it began, or on the mark that it was sent to, whatever else is going on. On the sheet and in a suggested fix, a Balance's slides all end on marks. | rehearsal.stet, sheet.stet, remedy.stet |
| A Balance chooses for one weight at a time, given its choices so far. It picks the mark that leaves the least imbalance, with the shorter slide on a tie. The weight stays put if no mark would lessen the imbalance. | balance.stet |
| With marks every 1 mm, that's the nearest millimeter that the rail allows, as it was before there were marks. | balance.stet |
| **Balancing for this tilt** ends with no more imbalance at that tilt than it began with. For each weight that has leverage there, what's left is at most the effect of sliding it half a spacing, or its rail has no further mark in the direction that helps. | balance.stet |
| **Balancing for every tilt** does the same for a level tube and for an upright one. At a tilt in between, it leaves no more than those two remainders together, which can be more than it began with. | balance.stet |
| **A suggested fix** leaves as many problems as it says. Not counting problems with the job's ending, it leaves fewer than there were. Or it leaves just as many, and fewer with the ending. | remedy.stet |
| It doesn't overload a motor, brake, pin or hoist that was within its limit all through the job. If one was overloaded, its largest overload gets no larger. | remedy.stet |

### Where the proofs stop

- **The formula for the turning force** is taken as given, apart from its leverage when level and upright.
- **A measured starting balance** is taken on trust. If the real telescope doesn't start that way, its turning force can be more than the worst case.
- **The loads are those of work done in small steps:** thousandths of a movement, whole millimeters, and tenths of a degree or a kilogram. While a slide keeps pace with a lift, the force can read a few N·m off. Near a limit, that can start an overload early, or flag a job that's just within it.
- **The time between two seconds** isn't checked. A peak partway through a tilt can read low: 9,807 for 9,810 N·m in a one-minute tilt through 90°.
- **The tilts between two whole degrees** aren't checked for the telescope as it's left. Its true peak can be up to 0.004% more than the figure.
- **How well a Balance clip balances** is proved for the telescope that it starts on, if nothing else is going on in its first minute, and only once all of its slides are made. They aren't made in the order that they were chosen, so one of them can add to the force. Any overload is flagged.
- **A suggested fix isn't proved to make every step safer.** It can leave the job ending pinned out of balance, or move an overload to a step that was safe. Balancing for a missing camera unbalances the tube once it's back, for instance. The page then lists those.
- **Nothing is proved about what's drawn,** or how a number or an instruction is worded. Most of the proofs don't rule out the page stopping with an error.
- **A page that did too little would keep these rules,** such as one that flagged every clip as impossible, or never suggested a fix.

### Only tested

- The turning force, against answers worked by hand and in floating point. The worst case is also compared with entering every true weight in turn.
- The order in which a Balance chooses for its weights. In balance.tests, whole Balances are compared with trying every mark, and at 1 mm with the formula from before there were marks. The spacing plays no other part in a load or a problem.
- That both screens show a caution just when the motor or the brake is named, and that the sheet gives the figure. In views/parking.tests, they're compared with a floating-point model for generated jobs.
- That an overload is listed only once, and that its worst moment is one of its overloaded seconds.
- Which figures a problem gives, and that it names the part that was found at its worst moment.
- The sheet's words, including the order and times of a Balance clip's slides. In sheet.tests, a model crew that shares no code with the page's own check follows them through generated jobs, and has to meet both peaks, and the holders and overloads of the motor, brake and pin that the page gives.
- How a part's weight passes between the bolts, the hoist and the floor, and that the hoist holds one part at a time.
- That a clip is left out just when it can't be done, against a model in rehearsal.tests. The reason that's given is tested by examples.
- That a fix is found, and that it makes the slides that it names and leaves no more clips out. It's looked for ahead of the first overload of the motor, brake or pin. If nothing is overloaded, the hoist included, and the job ends pinned out of balance, a Balance is tried at its end. A fix that only mends the ending is offered last.
- That every part has a name of its own on every screen, and is numbered just when its name counts as the same as another's.
- Editing, what a field says when it refuses an entry, Undo, saving, and all that's drawn. In keys.tests, Chromium presses the keys for Undo and Redo in every field that shows the job. Chromium measures the side view's labels, to see that they keep apart.

### Checked as it runs

Whenever a part or a job is made, changed or read from a file, each counterweight has to be on its rail, each tolerance less than its part's weight, the marks' spacing from 1 to 500, and no two parts or clips may share an id.

## What it takes for granted

The brief leaves these open, so they're this page's choices. The sheet is a draft for an engineer to check.

- The tube turns on one axis, from level to upright. Only gravity counts, with no wind, friction, inertia or safety margin. Loads are checked once for each second of the job, and at each handover.
- The pin carries the tube only while it's fully home, and can go in at any tilt. The motor carries it during a tilt, and the brake at all other times. The brake is set between two tilts even if they touch, so it has to hold the tube there.
- There's one hoist, which pulls straight up through a part's center of mass. The tube can't tilt while it's hooked on. Clearances aren't checked.
- Work goes at an even pace. A Balance clip's weights move one at a time, and one that stays put takes no time. Only the order on the sheet is checked, and another could overload the brake. Steps that overlap each keep to their own minutes.
- A counterweight is bolted on at its entered position, or where it was when it came off, and the sheet says where.
- Any weight that's still on the bolts passes to the hoist during the unbolting.
- A clip that can't be done, such as unbolting a part with less than 80% of it on the hoist, is flagged and left out, on the sheet too. After an overload, the job goes on as if the tube had held.
- A job may end with the pin in, if the brake could hold the tube. The sheet warns of an unsafe ending at the top and at the step that ends the job.

## The code

In site/src, rules/ has the model, with no vars or views, and rules/proofs/ has what the proofs about balancing, playing a job through (a *rehearsal*) and the worst case rely on. job.stet, playback.stet and typing.stet hold the state, and views/ draws it.

The page uses Stet's look, data_table, undo, uploads, icons, dialog, menus, tabs, toasts, tooltips and shortcuts, and sortable's dragging helper. It leaves out three parts that might have fitted:

- **Sortable lists,** since clips have times, gaps and overlaps, and not just an order.
- **Panes,** since the timeline's height follows its lanes, and the panels stack on a phone.
- **Zoomable,** since the side view is a schematic that always fits, with its figures beside it.
