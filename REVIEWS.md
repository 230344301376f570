# Reviews

## 2027-01-09, at c5c5607

### What was tried

All of it was on the built page, in Chromium.

- 900 generated jobs, with marks, tolerances and overlapping clips. A separate floating-point model followed each sheet's words, and met its peaks to within 4 N·m and 0.2%. Some 500 Balances agreed with trying every mark, and 136 suggested fixes left as many problems as they said. No job that read as clear had a step over its limit.
- Odd entries in the fields, in English, German, French and Spanish browsers. Keys pressed during a drag or behind a dialog. The sheet's print layout.
- A file cut short, the same file opened twice, full storage, two tabs, replacing a job and getting it back, and a killed browser.
- 24 parts and 120 clips, with the widest tolerances. That loads in 0.6 s, and an edit takes about as long.

### Bugs, worst first

**1. Two parts can read the same on the sheet, with no number to tell them apart.**

- Input: in the opening example, take "Balance at minute 32". Rename Trim weight to `Main  weight`, with two spaces. A no-break space in place of the space, as in pasted text, does the same, and so does a zero-width space at the end.
- Right answer: the two can be told apart, as they are when the name is typed with one space ("Main weight #1" and "#2"). README.md says that every part has a name of its own on every screen, and a crew could move the wrong weight.
- What it did: step 9 reads "Main weight from +1,400 mm to +760 mm (32:00 to 34:00); then Main weight from −100 mm to −220 mm", under "No problems were found".

**2. When a slide keeps pace with a lift, a steady force near a limit is listed as dozens of overloads, even if it's within the limit.**

- Input: New job, with these five clips. Slide Main weight to +860 (minutes 0–3). Take weight, Camera, 80%, and Slide Main weight to −590 (both 3–13). Release Camera, and Slide Main weight to +1,400 (both 13–17).
- Right answer: one problem. At the even pace that README.md and the sheet give, the force rises in a straight line from 794.3 N·m at 3:00 to 809.0 at 13:00. It passes the brake's 800 once, at about 6:51.
- What it did: "25 problems", all "Brake overloaded", at 4:58, 5:10, 5:13 and so on to 6:46. The first 24 are over before the force reaches 800. The playhead jumps about between 799 and 802 N·m from one second to the next, the peak is given as 812, and the sheet's steps carry 52 warnings.
- With −580 in place of −590, the force is 794.3 N·m all the way from 3:00 to 13:00, and less at other times. So a brake limit of 795 should give no problems. The page gives "200 problems", and a peak of 798.
- README.md's limit about tenths of a kilogram accounts for only 1.5 N·m of this. I saw no job where this hid an overload.

**3. A replaced job can be lost while the page's promise to bring it back still stands.**

- Input: take "Balance at minute 32", and open the page in a second tab. In the first, choose Examples, New job, Replace. In the second, add any clip.
- Right answer: the dialog said "Undo can bring it back until you leave this page", and the first tab was never closed or reloaded. So the job should come back, or the dialog shouldn't promise it.
- What it did: Undo is disabled in the first tab, and in the second it goes back only to the empty job. Nothing says that the old job is gone.

### For the owner to decide

README.md or a claim names each of these gaps. I tried them, and they could hurt a user.

1. **Collisions read as clear, and the sheet doesn't say that they aren't checked.** In New job, add a 50 kg weight at 0 on the same rail as Main weight (760 across, −700 to +1,900), then pin, take the camera off and Balance. The sheet sends Main weight from +1,400 to −400 mm, through the other weight, and finds no problems. With a brake limit of 1,100, Spectrograph can also be bolted on at Camera's very position while Camera is there. Should the page warn of these, or the sheet say that it doesn't look?
2. **With marks, a Balance's own order can overload the brake.** Take case 5 of the marks ticket, with marks every 100, the structure at +112 mm and a brake limit of 1,150. It starts at 1,099 N·m. The sheet moves Light to +400 first, which makes it 1,177, and then Heavy to −600. That's flagged, and the fix offered is to pin. With Heavy ahead of Light in the parts list there's no problem, but the page can't reorder parts. Should a Balance choose a safe order?
3. **With marks, balancing for every tilt can unbalance a tube whose rails are long enough.** At 45°, take a 1,000 kg structure at +50 along and +50 across, 100 kg on a rail along and 200 kg on a rail across (both at 0, from −1,000 to +1,000), and marks every 500. A Balance takes it from 0 to 347 N·m. That's flagged if it's over a limit.
4. **A suggested fix can bring a new danger, and says only how many problems it leaves.** In New job, take the camera off with no pin. "Insert pin at minute 0. That leaves 1 problem" trades the overload for a job that ends pinned with 2,648 N·m. In a job that later puts the camera back, "Balance at minute 15" turns the last Pull pin from safe into 2,608 N·m on a brake of 800. Both are then listed, with a fix that clears them.
5. **A killed browser can bring back an older limit without saying so.** I lowered the brake limit from 800 to 500, and killed Chromium two seconds later. The job came back with 800.
6. **A peak between two seconds can be missed.** Take 1,000 kg at +26 along and −1,000 across, tilted from 0° to 90° in one minute, with a motor limit of 9,807 and a brake limit of 20,000. It reads "No problems found", and its true peak is 9,810 N·m. That matters only with no margin in the limit.
7. **One kind of overload can't be seen under the playhead.** In New job, start Main weight at +700 and add a Tilt to 30° at minute 0. Clicking "Brake overloaded 0:00" shows the motor overloaded, and the brake at "0 of 800 N·m". The problem itself is listed rightly.
