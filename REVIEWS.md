# Reviews

## 2027-01-09, at c5c5607

### What was tried

All of it was on the built page, in Chromium.

- 900 generated jobs, with marks, tolerances and overlapping clips. A separate floating-point model followed each sheet's words, and met its peaks to within 4 N·m and 0.2%. Some 500 Balances agreed with trying every mark, and 136 suggested fixes left as many problems as they said. No job that read as clear had a step over its limit.
- Odd entries in the fields, in English, German, French and Spanish browsers. Keys pressed during a drag or behind a dialog. The sheet's print layout.
- A file cut short, the same file opened twice, full storage, two tabs, replacing a job and getting it back, and a killed browser.
- 24 parts and 120 clips, with the widest tolerances. That loads in 0.6 s, and an edit takes about as long.

### Bugs, worst first

**1. Two parts can read the same on the sheet, with no number to tell them apart.**

- Input: in the opening example, take "Balance at minute 32". Rename Trim weight to `Main  weight`, with two spaces. A no-break space in place of the space, as in pasted text, does the same, and so does a zero-width space at the end.
- Right answer: the two can be told apart, as they are when the name is typed with one space ("Main weight #1" and "#2"). README.md says that every part has a name of its own on every screen, and a crew could move the wrong weight.
- What it did: step 9 reads "Main weight from +1,400 mm to +760 mm (32:00 to 34:00); then Main weight from −100 mm to −220 mm", under "No problems were found".

**2. When a slide keeps pace with a lift, a steady force near a limit is listed as dozens of overloads, even if it's within the limit.**

- Input: New job, with these five clips. Slide Main weight to +860 (minutes 0–3). Take weight, Camera, 80%, and Slide Main weight to −590 (both 3–13). Release Camera, and Slide Main weight to +1,400 (both 13–17).
- Right answer: one problem. At the even pace that README.md and the sheet give, the force rises in a straight line from 794.3 N·m at 3:00 to 809.0 at 13:00. It passes the brake's 800 once, at about 6:51.
- What it did: "25 problems", all "Brake overloaded", at 4:58, 5:10, 5:13 and so on to 6:46. The first 24 are over before the force reaches 800. The playhead jumps about between 799 and 802 N·m from one second to the next, the peak is given as 812, and the sheet's steps carry 52 warnings.
- With −580 in place of −590, the force is 794.3 N·m all the way from 3:00 to 13:00, and less at other times. So a brake limit of 795 should give no problems. The page gives "200 problems", and a peak of 798.
- README.md's limit about tenths of a kilogram accounts for only 1.5 N·m of this. I saw no job where this hid an overload.

**3. A replaced job can be lost while the page's promise to bring it back still stands.**

- Input: take "Balance at minute 32", and open the page in a second tab. In the first, choose Examples, New job, Replace. In the second, add any clip.
- Right answer: the dialog said "Undo can bring it back until you leave this page", and the first tab was never closed or reloaded. So the job should come back, or the dialog shouldn't promise it.
- What it did: Undo is disabled in the first tab, and in the second it goes back only to the empty job. Nothing says that the old job is gone.

### For the owner to decide

README.md or a claim names each of these gaps. I tried them, and they could hurt a user.

1. **Collisions read as clear, and the sheet doesn't say that they aren't checked.** In New job, add a 50 kg weight at 0 on the same rail as Main weight (760 across, −700 to +1,900), then pin, take the camera off and Balance. The sheet sends Main weight from +1,400 to −400 mm, through the other weight, and finds no problems. With a brake limit of 1,100, Spectrograph can also be bolted on at Camera's very position while Camera is there. Should the page warn of these, or the sheet say that it doesn't look?
2. **With marks, a Balance's own order can overload the brake.** Take case 5 of the marks ticket, with marks every 100, the structure at +112 mm and a brake limit of 1,150. It starts at 1,099 N·m. The sheet moves Light to +400 first, which makes it 1,177, and then Heavy to −600. That's flagged, and the fix offered is to pin. With Heavy ahead of Light in the parts list there's no problem, but the page can't reorder parts. Should a Balance choose a safe order?
3. **With marks, balancing for every tilt can unbalance a tube whose rails are long enough.** At 45°, take a 1,000 kg structure at +50 along and +50 across, 100 kg on a rail along and 200 kg on a rail across (both at 0, from −1,000 to +1,000), and marks every 500. A Balance takes it from 0 to 347 N·m. That's flagged if it's over a limit.
4. **A suggested fix can bring a new danger, and says only how many problems it leaves.** In New job, take the camera off with no pin. "Insert pin at minute 0. That leaves 1 problem" trades the overload for a job that ends pinned with 2,648 N·m. In a job that later puts the camera back, "Balance at minute 15" turns the last Pull pin from safe into 2,608 N·m on a brake of 800. Both are then listed, with a fix that clears them.
5. **A killed browser can bring back an older limit without saying so.** I lowered the brake limit from 800 to 500, and killed Chromium two seconds later. The job came back with 800.
6. **A peak between two seconds can be missed.** Take 1,000 kg at +26 along and −1,000 across, tilted from 0° to 90° in one minute, with a motor limit of 9,807 and a brake limit of 20,000. It reads "No problems found", and its true peak is 9,810 N·m. That matters only with no margin in the limit.
7. **One kind of overload can't be seen under the playhead.** In New job, start Main weight at +700 and add a Tilt to 30° at minute 0. Clicking "Brake overloaded 0:00" shows the motor overloaded, and the brake at "0 of 800 N·m". The problem itself is listed rightly.

## 2027-01-09, second review, at 9b8336a

### What was tried

The review above went through the loads, so this one went through the editing. All of it was on the built page, in Chromium. The code hasn't changed since, so the three bugs above are still open.

- Some 5,500 random clicks, drags, entries and shortcuts. Nothing stopped with an error, and at each check a fresh tab had the same clips and problems.
- Leaving a field half typed, Ctrl+Z in and out of fields, held keys, double clicks, the mouse wheel, and changing a part's kind while it has clips.
- A timeline that scrolls, touch on a phone's screen, and names in Hebrew, Arabic and HTML.
- Files with a byte order mark, another encoding, a repeated or misspelled key, two jobs, or one job inside another. An older job in storage, a damaged one, blocked storage, and going Back to a page after another tab's edit.
- No parts, 24 of the heaviest at full reach, and a slid weight that's shared with the hoist for over seven hours. The slowest of the shared jobs opened in under 2 s.

I found no wrong load, and no missed overload.

### Bugs, worst first

**1. Ctrl+Z in a field can put a number that nobody entered on the sheet.**

- Input: in New job, add a Slide and choose Trim weight. In "To (mm)", delete the 0 with Backspace, type `+30`, and press Enter or Tab. Press Ctrl+Z, and click Job sheet.
- Right answer: the slide goes back to 0, since Help gives Ctrl+Z as Undo. At the least, it stays at +30.
- What it did: the field became `300`, and leaving it saved that. The sheet reads "Slide Trim weight from −100 mm to +300 mm", under "No problems were found". The loads are checked for +300, but nothing says that the entry changed.
- The marks go the same way. In the opening example, delete the 1 in "Rail marks every (mm)", type `50` and press Enter. Click the Undo button, click the field, and press Ctrl+Z. The sheet then says "Rail marks are every 11 mm", and a crew has no such marks.

**2. A replaced job can be lost in a single tab too, while the promise to bring it back still stands.** This is the promise of bug 3 above, broken another way.

- Input: take "Balance at minute 32", and choose Examples, New job, Replace. Click the brake's limit, and hold the Up arrow until it goes from 800 to 1,000. Then press Undo as often as it will go.
- Right answer: the dialog said "Undo can bring it back until you leave this page". So the job should come back, or the dialog should say how far Undo goes. README.md gives no limit either.
- What it did: Undo stops after 200 steps, at the empty New job, and the old job is gone. Stopping at 999 leaves it within reach.

**3. A clip is dropped in the wrong place if the timeline scrolls during the drag.**

- Input: at 1280×800, take "Balance at minute 32", set the last Tilt's Start to 100, and scroll the timeline back to its start. Drag Pull pin one minute to the right. Still holding it, scroll 60 minutes to the right with the wheel or trackpad, and let go with the pointer over minute 97.
- Right answer: the clip stays under the pointer, and lands at about minute 97.
- What it did: the clip scrolled out of sight, and landed at minute 37. Holding a clip at the window's edge doesn't scroll either, so no drag can go further than one screen.

### For the owner to decide

1. **A clear job can leave a tube that's dangerous to tilt, and the sheet doesn't say so.** The ending is checked only at the last tilt, as its ticket asked. Open "Take the camera off while upright", and delete its Tilt. The sheet finds no problems, and ends unpinned with "0 N·m on the brake". Whoever next tilts it to 81° overloads the motor, and at level it has 2,648 N·m for a brake of 800. Should the sheet give the ending's force at other tilts?
2. **A suggested fix can make that worse, and doesn't say that it's for one tilt only.** In New job, start at 70°, put Spectrograph at −1,400 across, and add Insert pin, Lift up, Bolt on and Release. The page offers "Balance at minute 15", with "That clears every problem". It sends Main weight to +87 mm, which raises the force at level from 1,707 to 3,638 N·m. The clip that it adds is marked "this tilt", but neither the offer nor the sheet is.
3. **A clear sheet can rest on two crews keeping exactly in step.** "Rebalance during the lift, with no pin" gives every peak as 0 N·m, and says only "Keep pace with step 2". If the slide takes 6 minutes and not 4, the brake gets 886 N·m, and if it starts 2 minutes late, 1,324. Should the sheet say what happens if one falls behind?
4. **Two timelines that look the same can get different verdicts.** Take New job with Main weight at +1,300, a Balance and a Take weight (Main weight, 10%) both at minute 0, and a Release at minute 4. If the Take weight comes first in the job's file, there are no problems. If the Balance does, two clips can't be done. The timeline doesn't show that order, and can't change it.
5. **A misspelled key in a file is dropped without a word.** Save the mended swap, and change Spectrograph's `"tolerance": 0.0` to `"tolerence": 60.0`. It opens with no tolerance and "No problems found". That matters only if files are written by hand or by another program.
