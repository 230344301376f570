# Keeping the Telescope Balanced

Taking a heavy camera off a telescope can make the whole tube swing. On this page, a maintenance planner lays a job out on a timeline, watches it in a side view, and sees when the motor, brake, pin or hoist would be overloaded. The page works out where the counterweights should go, and writes a draft job sheet.

It runs in the browser, with no server. It's written in Stet, whose pages are experimental, and has been tried only in Chromium.

## Using it

    stet run --watch    # serves the page, and prints its address
    stet test           # runs the tests
    stet prove          # proves the claims
    stet release        # writes the site to site/dist

It opens on a camera swap with a mistake in it. Press **Play** to watch it go wrong, and **Balance at minute 32** to mend it.

- **Parts and limits** is where you enter the weights, positions, rails and limits.
- **Plan** has the timeline. Add a clip with a lane's **+**, click it to change it, and drag it or its right edge. Hold Shift to bring the later clips along. Click a problem to go to its worst moment. A **Balance** clip works out the counterweights' positions afresh whenever the job changes.
- **Job sheet** is the draft to print.

The job is kept in the browser. **Save** and **Open** move it to and from a file.

## The rules

These are proved for every job, in site/src/rules.

| Rule | Where |
|-|-|
| Each part is on the telescope, on the hoist, shared between them or set down. Its shares are never negative and add up to its whole weight, and the totals add up too. | part.stet, torque.stet |
| In every second, the job has just the parts that were entered, at their entered weights. | rehearsal.stet |
| Pulling the pin is flagged if the imbalance exceeds the brake's limit in any second of the pull. | review.stet |
| A job with no problems listed overloads nothing in any second. Each overload covers just the seconds that are over the limit. | review.stet |
| A suggested position is on that counterweight's rail, and the weight is on the telescope. | balance.stet |
| The step that balances for one tilt never makes the imbalance at that tilt worse. | balance.stet |
| A turning force, rounded for display, is over a limit exactly when the unrounded one is. | units.stet |

That every counterweight is on its rail is also checked whenever a part is made, moved or read from a file.

The proofs take the calculated turning force, and the choice of what carries it, as given. **These are only tested:**

- The turning force itself, against answers worked by hand and in floating point.
- What each clip does, which clips can't be done, and whether the motor, brake or pin has the load.
- That a safe pull isn't flagged.
- That the suggested positions balance the tube to the nearest millimeter, or as far as the rails allow.
- The suggested fix, editing, Undo, saving, and all that's drawn or written on the job sheet.

## What it takes for granted

The brief leaves these open, so they're this page's choices. The sheet is a draft for an engineer to check.

- The tube turns on one axis, from level to upright. Only gravity counts, with no wind, friction, inertia or safety margin. Loads are checked once for each second of the job.
- The pin carries the tube only while it's fully home, and can go in at any tilt. The motor carries it during a tilt, and the brake at all other times.
- There's one hoist, which pulls straight up through a part's center of mass. The tube can't tilt while it's hooked on. Clearances aren't checked.
- Work goes at an even pace. Any weight that's still on the bolts passes to the hoist during the unbolting.
- A clip that can't be done, such as unbolting a part that nothing holds, is flagged and left out. After an overload, the job goes on as if the tube had held.
- A job may end with the pin in or a part on the hoist. The sheet says so, and it isn't counted as a problem.
- A job has up to 24 parts, 120 clips and 480 minutes.

## The code

In site/src, rules/ has the model, with no vars or views. job.stet and playback.stet hold the state, and views/ draws it.

The page uses Stet's look, data_table, undo, uploads, icons, dialog, menus, tabs, toasts, tooltips and shortcuts, and sortable's dragging helper. It leaves out three parts that might have fitted:

- **Sortable lists,** since clips have times, gaps and overlaps, and not just an order.
- **Panes,** since the timeline's height follows its lanes, and the panels stack on a phone.
- **Zoomable,** since the side view is a schematic that always fits, with its figures beside it.
