# Keeping the Telescope Balanced

Taking a heavy camera off a telescope can make the whole tube swing. This page is for the person who plans such work. You lay a job out on a timeline and watch it in a side view, and the page shows when the motor, brake, pin or hoist would be overloaded. It works out where the counterweights should go, and writes a draft job sheet for an engineer to check.

It runs in the browser, with no server. It's written in Stet, whose pages are experimental, and has been tried only in Chromium.

    stet run --watch    # serves the page, and prints its address
    stet test           # runs the tests
    stet prove          # proves the claims
    stet release        # writes the site to site/dist

## Planning a job

The page opens on a camera swap with a mistake in it. Press **Play** to watch it go wrong, and **Balance at minute 32** to mend it. Then plan a job of your own, which takes the camera off.

1. Choose **Examples**, then **New job**, and **Replace** if you're asked. That gives you a balanced telescope with no work planned.
2. Go to **Parts and limits**, which has the weights, positions, rails and limits. Enter `Take the camera off` as the title. Click **Add part**, give it the name `Finder`, a weight of `10` and `1500` along the tube, and click **Save part**. The tube is now nose-heavy, with 148 N·m on the brake.
3. Go to **Plan**. Each piece of work is a *clip*, which you add with a lane's **+**. Add **Take weight** to Hoist, **Unbolt** to Bolts, and **Set down** to Hoist. The page lists a problem: the brake would carry up to 2,795 N·m, and its limit is 800.
4. Click the fix that it suggests, **Insert pin at minute 0**. The job now ends pinned out of balance, so take the next fix too, **Balance at minute 15**. That leaves no problems. Add **Pull pin** to Pin.
5. Go to **Job sheet**, and click **Print**. These are its steps.

| Step | Minutes | Work | Held by | Peak force |
|-|-|-|-|-|
| 1 | 0–2 | Insert the locking pin, and check that it's fully home. | Brake | 148 N·m |
| 2 | 2–6 | Hook on to Camera, and take 90% of its weight (162 kg). | Pin | 2,531 N·m |
| 3 | 6–11 | Unbolt Camera, easing all of its weight onto the hoist. | Pin | 2,795 N·m |
| 4 | 11–15 | Lower Camera to the floor, and unhook. | Pin | 2,795 N·m |
| 5 | 15–19 | Slide Main weight from +1,400 mm to −500 mm. | Pin | 2,795 N·m |
| 6 | 19–21 | With the brake set, pull the locking pin. | Brake | 0 N·m |

To change a clip, click it, or drag it or its right edge. Hold Shift to bring the later clips along. Click a problem to go to its peak. The job is kept in the browser, and **Save** and **Open** move it to and from a file.

## What is proved, and what is only tested

**It's proved that a job with no problems overloads nothing at any moment that's checked.** The brake can hold the tube whenever the pin is pulled, and at the end. That's so for any true weights within the tolerances. Such a job also leaves no clip out, and ends with nothing on the hoist.

The rules below that are listed as **proved** hold for every job too. All the others are only tested, and so is everything that's drawn or worded. The proofs stop short in three more ways.

- They take the formula for the turning force as given, apart from its leverage when level and upright.
- Most of them don't rule out the page stopping with an error.
- A page that did too little would satisfy them, such as one that flagged every clip as impossible, or never suggested a fix.

The tests work the page as a planner would, including the example above, and compare it with separate models on generated jobs.

- The turning force and the caution are compared with floating-point models, and the worst case with entering every true weight in turn.
- A Balance is compared with trying every mark, and the clips that are left out with a model of what can be done.
- A model crew follows the sheet's words. It has to meet both peaks, and the holders and overloads of the motor, brake and pin that the page gives.
- Chromium presses the keys for Undo and Redo in every field that shows the job, and measures the side view's labels.

A few rules are checked whenever a part or a job is made, changed or read from a file. Each counterweight has to be on its rail, each tolerance and the marks' spacing have to be in range, and no two parts or clips may share an id.

## The rules

SPEC.md is a short brief, so most of these are this page's own choices.

### The tube and its motion

The tube turns on one axis, from level to upright, and the pin can go in at any tilt. Only gravity counts, with no wind, friction, inertia or safety margin.

The page plays a job through, and checks it once a second and at each *handover*. That's the instant that opens a minute, when the clips that end there are done and the next haven't begun. The job's starting state is one.

These are **proved**.

- The motor has the tube during a tilt. The pin has it while it's fully home and isn't being inserted or pulled. The brake has it at all other times, including the handover between two tilts that touch.
- The tube never moves unless the motor has it, the pin is right out and nothing is hooked to the hoist.
- A tilt, a slide or the pin goes at an even pace, and is complete for its clip's last second. Nothing moves unless a clip is moving it.
- The motor or the brake is checked up to the instant that it lets go, since a minute's last second has the same turning force as the handover after it.

### Parts and the hoist

There's one hoist, which holds one part at a time and pulls straight up through its center of mass. Its share of a part changes at an even pace, and whatever is still on the bolts passes to it during the unbolting. A counterweight is bolted on at its entered position, or where it was when it came off, and the sheet says where.

Parts with the same name are numbered on every screen, as in "Weight #2". Names count as the same if they differ only in capitals, in spaces or in characters that don't show, so "Mainweight" counts as "Main weight".

These are **proved**.

- Each part is on the telescope, on the hoist, shared between them or set down. Its shares are never negative and add up to its whole weight, and the totals add up too.
- In every second, the job has just the parts that were entered, with their entered weights and rails.
- No part is unbolted unless the hoist already holds at least 80% of it.

### Weights that aren't known exactly

Each part has a tolerance, **Give or take (kg)**, from 0 to less than its weight, with at most one decimal. Its true weight is anywhere in that range, is the same all through the job, and is independent of the other parts. The hoist's share is a share of the true weight, so a Take weight step gives a range for it.

The *worst case* is the largest load that any true weights give at a moment. Every check against a limit goes by it, as do the gauges, the overload colors and the suggested fixes. Balancing and "Where the weight is" go by the entered weights.

If any part has a tolerance, the playhead, the chart and the sheet give both figures. The playhead says "In balance as entered" where the entered turning force is 0 and the worst case isn't. A problem gives the load as entered too, if that figure differs at its peak, and one about turning force then names the part to weigh there.

**The starting balance was measured** says that the telescope as it starts has exactly its entered turning force, at every tilt. A part's error then counts only for what has changed since, and the hoist isn't affected. The page takes that on trust, and the real force can pass the worst case if it's untrue. So if any part has a tolerance, the sheet tells the crew to confirm it.

These are **proved**.

- No true weights give a larger turning force than the worst case, and some give exactly that much. The same goes, separately, for the hoist's load.
- With every tolerance at 0, the worst case is the load as entered, whether or not the starting balance was measured.
- Widening a tolerance never lowers the worst case of any second, and never changes where a clip sends a weight.
- The part to weigh is the one whose tolerance adds most to the worst turning force, or the first in the list on a tie.

### Balancing

Crews set a counterweight by painted marks, so the page does the rounding. **Rail marks every (mm)** is a whole number from 1 to 500, and is 1 unless a job gives it. The marks are at whole multiples of it from the tilt axis, so the end of a rail needn't be one. The sheet gives the spacing if it's over 1. The side view's dashed outlines use the marks, but starting positions and Slide clips aren't rounded, and the spacing plays no other part in a load or a problem.

A **Balance** clip works out its slides afresh whenever the job changes. It chooses first for the weight that has the most effect, and later weights make up what they can. A weight that stays put takes no time. The slides, and whatever imbalance they leave, are checked like any other work.

These are **proved**.

- A Balance moves only a weight that's on the telescope. Every weight is on its entered rail in every second, and so are both ends of every slide on the sheet or in a suggested fix.
- Given its choices so far, a Balance picks the mark that leaves the least imbalance, with the shorter slide on a tie. With marks every 1 mm, that's the nearest millimeter that the rail allows. A weight stays put, even between marks, if no mark on its rail would lessen the imbalance.
- A Balance's slides all end on marks, on the sheet and in a suggested fix too. When it ends, each weight is where it began or where it was sent, whatever else is going on.
- Two weights never move in the same second. A Balance's weights take turns in the order of the parts list, and get equal parts of its time to within a second. The moment when one has arrived and the next hasn't begun is always checked.
- Balancing **for this tilt only** ends with no more imbalance at that tilt than it began with. For each weight that has leverage there, what's left is at most the effect of sliding it half a spacing, or its rail has no further mark in the direction that helps.
- Balancing **for every tilt** does the same for a level tube and for an upright one. At a tilt in between, it leaves no more than those two remainders together.

The last two are proved only once all of the slides are made, and only if nothing else is going on in the clip's first minute.

### Problems and the sheet

A clip is flagged with a reason, and left out, just when it can't be done. After an overload, the job goes on as if the tube had held. Each overload is listed once, with the largest load among its overloaded seconds. The chart shades all of it, while the gauges go by the second. The sheet warns of an unsafe ending at the top, and at the step that ends the job.

These are **proved**.

- Pulling the pin is flagged just if the imbalance exceeds the brake's limit in some second of the pull, or as it ends.
- Every second in which the motor, brake, pin or hoist is over its own limit lies within an overload that's listed for it. A handover counts with the second that it opens.
- Overloads of the same thing are one problem just if they're less than a minute apart. It runs from the first overloaded second to the last.
- A job may end pinned. But ending pinned with more imbalance than the brake's limit is a problem, and so is each part that's left hooked to the hoist. They're listed at the job's last moment, and only when they're true.
- The loads behind the chart, the problems and the sheet come from playing this very job through. A problem's peak is the second in which its load is largest.
- A turning force, rounded for display, is over a limit exactly when the unrounded one is.
- The sheet gives no work for a clip that was left out, and its steps are written from the slides that were checked.

### Suggested fixes

The page looks for a fix ahead of the first overload of the motor, brake or pin. If nothing is overloaded, the hoist included, and the job ends pinned out of balance, it tries a Balance at the end. A fix that only mends the ending is offered last. A fix makes the slides that it names, and leaves no more clips out.

These are **proved**.

- A fix leaves as many problems as it says. Not counting problems with the job's ending, it leaves fewer than there were. Or it leaves just as many, and fewer with the ending.
- It doesn't overload a motor, brake, pin or hoist that was within its limit all through the job. If one was overloaded, its largest overload gets no larger.

### The telescope as it's left

A job can end safely at its own tilt, and still leave a tube that's dangerous to move. So under "At the end", the sheet gives the largest force at any tilt, as the worst case alone. If that's too much for the motor or the brake, a *caution* gives the force, the tilt and each limit that's exceeded. It shows with the verdict, on the Plan screen and atop the sheet, whether or not the pin is in.

A caution isn't a problem, since a tube may be parked that way on purpose. It isn't counted, and doesn't change which fix is suggested.

These are **proved**.

- The figure is the largest at any whole degree from 0 to 90, before rounding, and its tilt is the lowest that has it.
- The motor and the brake are each found too weak just when the figure is over their own limit. If neither is, both can hold the telescope at every whole degree, for any true weights within the tolerances.
- There's no figure, and so no caution, just when a part is left hooked to the hoist.

### Undo

**Undo** and **Redo**, or Ctrl+Z and Ctrl+Shift+Z, step through the changes to the job, and only bring back a value that was there before. Undo goes back 200 changes at most, and only until you leave the page. Replacing the job with an example or a file is one change, so use Save to keep the old job for good.

Undo starts over if another tab changes the job, so that it can't erase that tab's work. A tab that had something to undo then says so, until that's dismissed.

The keys work in a field too. If an entry is half typed, or was refused and still shows, Ctrl+Z takes that back first, and Ctrl+Shift+Z does nothing. The browser's own Undo and Redo are turned off, except in a part's form.

## Limits

A job has up to 24 parts, 120 clips and 480 minutes.

**The check leaves some things out.**

- Collisions and clearances aren't checked. Two instruments can share a mount, and two weights can pass through each other.
- Work is checked only as the sheet gives it. Steps that overlap have to keep exactly to their minutes, and slides made in another order could overload the brake.
- Work is done in small steps: thousandths of a movement, whole millimeters, and tenths of a degree or a kilogram. The hoist's share of a weight, entered or true, is rounded down. While a slide keeps pace with a lift, the force can read a few N·m off, which can start an overload early or flag a job that's just within its limit.
- A peak between two seconds can read low, such as 9,807 for 9,810 N·m in a one-minute tilt through 90°. For the telescope as it's left, a peak between two whole degrees can be up to 0.004% more than the figure.

**A Balance or a fix isn't always the best one.** Any problem that results is listed.

- A Balance goes by the telescope as the clip starts. It doesn't allow for work that overlaps it, so one that starts with a lift moves nothing.
- It chooses once for each weight, and doesn't search every combination of marks. A second Balance can sometimes lessen what the first left.
- Its slides aren't made in the order that they were chosen, so one of them can add to the force.
- Balancing for every tilt can add to the force at one tilt, where two errors had canceled, and the rails and their marks let it cure only one.
- A fix can leave the job ending pinned out of balance, or move an overload to a step that was safe. Balancing for a missing camera unbalances the tube once it's back, for instance.

**The screens and files have some rough edges.**

- The offer of a fix doesn't say when its Balance is for one tilt only.
- A brake overload that's only at a handover is listed, but the gauges don't show it if the motor is overloaded then too.
- Clips that start in the same minute go in the order of the job's file, which the timeline doesn't show.
- A clip lands in the wrong place if the timeline scrolls while it's dragged.
- A name that's only a soft hyphen, or some other characters that don't show, is accepted. Two names that differ by look-alike letters, such as O and 0 or a Latin and a Cyrillic A, aren't numbered.
- The side view leaves out a label that has no free place. A label's width is estimated, so a very wide font could still make two touch.
- A misspelled optional key in a file is dropped without a word.
- A browser that's killed may lose up to a minute of its last edits.

## The code

The code is in site/src. job.stet, playback.stet and typing.stet hold the state, views/ draws it, and sheet.stet writes the sheet's steps. testing/ has the helpers and sample jobs that the page's tests share.

rules/ has the model, with no vars or views. Each claim is beside the code that it's about, or in rules/proofs/, where nothing runs.

| For | See, in rules/ |
|-|-|
| Parts, the turning force and the worst case | part.stet, torque.stet, worst.stet, units.stet |
| Playing a job through, which is a *rehearsal* | clip.stet, rig.stet, rehearsal.stet, proofs/rehearsal_rules.stet |
| Balancing | balance.stet |
| A job's loads and problems, which are its *review* | loads.stet, findings.stet, peaks.stet, review.stet, proofs/review_rules.stet |
| Suggested fixes, and the telescope as it's left | remedy.stet, parking.stet |

The page uses Stet's look, data_table, undo, uploads, icons, dialog, menus, tabs, toasts, tooltips and shortcuts, and sortable's dragging helper. It leaves out three parts that might have fitted.

- Sortable lists don't suit clips, which have times, gaps and overlaps, and not just an order.
- Panes aren't needed, since the timeline's height follows its lanes, and the panels stack on a phone.
- Zoomable isn't needed, since the side view is a schematic that always fits, with its figures beside it.
