# Reviews

## 2027-01-09, of 9abf7cb

No wrong number, heading or degeneration page was found. There are two small bugs.

### What was tried

All of it was on the built page in Chromium.
- 3,061 sheets of up to 5 by 4, with open edges, Fibration and contradictions, against a separate list of every sequence. Ranges, sums, headings, the line and the mark all matched, except that 85 were less precise, each under the page's warning about open cells.
- 507 more sheets, solved again from just the entries that were blamed or cited. Those were always enough, and none was blamed needlessly unless the contradiction rested on Fibration, where that wasn't checked.
- 293 sheets of up to 12 by 12. None panicked, and the slowest edit took 0.7 s.
- The ticket's sheets, two tabs, leaving in the middle of an entry, Back after another tab's change, replacing and restoring a sheet, damaged saves, full storage and a phone's width.

### Bugs

1. **A click that ends an entry can be lost.**
   - Input: a window of 1280 by 800, with scrollbars that take up room. New sheet, with base `1 0 1`, fibre `1 1` and totals `1 1 1 1`. Type 0 in H1 without Enter, and click the middle of **Add a row**, holding the button down for 0.1 s.
   - Right: the entry is kept and there are 3 rows, as happens if Enter is pressed first. README.md says that leaving a field keeps its entry, just as Enter does.
   - Seen: the entry is kept, but the button moves 15 pixels left during the click, and there are still 2 rows. **Remove a row** and **Add a column** miss too. It didn't happen at 1366 by 657 or 1920 by 950.
2. **Undo stops after 1,000 changes.**
   - Input: New sheet, with base `1 0 1` and fibre `1 1`. Reload, enter 1, 2, … 1003 in H1, and press Undo until it's off.
   - Right: H1 is blank, since README.md says that Undo "goes back as far as the last reload".
   - Seen: Undo goes off after 1,000 presses, with 3 in H1.

### For the owner to decide

These follow README.md or the ticket, or come with a warning, but could hurt a user.
- **An impossible fibration can get a confident heading.** Base `1 1`, fibre `1 ?` and totals `1 2 0`, from page 1, has no sequence: the alternating sum is 0 on the first page and −1 in the totals. The page says "1 arrow must act" and "Degenerates at page 2", and gives the fibre as ≥20. Only the small warning about open cells hints otherwise. Should the line be held back under that warning?
- **Beyond an open edge, a fibration's zeros are forgotten.** Base `1 ? ? ? ? ? ? ...`, fibre `1 1` and totals `1 0 0 0 0 0 0 0` says "Degenerates at page 3". Write the same fibre as `1 1 0`, and it says "somewhere from page 3 to page 4", with no warning. Should a 0 in the fibre or the base hold beyond the edge?
- **Entries that a resize drops are gone after a reload.** Type a sheet, press **Remove a column** and reload. Undo is then off, and the sheet isn't under **Replaced sheets**. A notice does say how many entries didn't fit. Should the sheet be set aside first?
- **With storage full, New sheet overwrites the only saved copy of the old one.** The page says "Your changes couldn't be saved on this device", yet lists the old sheet under **Replaced sheets**. After a reload there's only the new one. Should it refuse to replace a sheet that it can't keep?
- **Fill blanks with 0 can make a contradiction.** On a blank grid with totals `1 1`, it zeroes both cells of diagonal 1. Undo mends it. Should it warn first?
- **On a phone, pressing the line can seem to do nothing.** In the ticket's case 6, at 390 by 800, scroll down to the line and press it. E∞ opens, but the tabs stay above the window, which the ticket says not to move. Should it move there?

## 2027-01-09, a second review, of ca7cdec

This one looked mostly at typing. It found two bugs there, and no wrong deduction from the entries that the page had kept.

### What was tried

- About 2,000 random steps with the mouse and keys, on the built page in Chromium, at three window sizes. The saved entries, Undo and Redo matched a separate model, and after every third step the page was compared with a fresh load of the same sheet. Nothing differed.
- Several entries in a row in one field, the browser's own Ctrl+Z and Ctrl+Y, taps on a phone, and changing tabs from a field, a switch or the dialog.
- Odd lists in **New sheet**, 200 replaced sheets, long titles and blocked storage.
- 11 fibrations, most with known answers, such as ΩS², ΩS⁴, HP^∞ and SU(3). No range ruled out the known answer.
- 86,500 more drawn fibrations, most of them small, run natively. None panicked. On 33 large ones in Chromium, with chains of up to 166 steps, loading or picking a field took at most 0.4 s.

### Bugs

1. **After an arrow key that has nowhere to go, putting a field's old value back is silently ignored.**
   - Input: New sheet, with base `1 0 1`, fibre `1 1` and totals `1 1`. Click H1, type 0 and press Down. Then type 1 and press Enter.
   - Right: H1 is 1, with "No arrow has to act" and "Degenerates at page 2", as happens if Enter is pressed in place of Down. README.md says that Enter or leaving the field keeps what's typed.
   - Seen: the field shows 1, but the findings still say "1 arrow must act" and "Degenerates at page 3". On leaving the field it goes back to 0, with no notice, and 0 is what's saved.
   - It also happens with Up in a total, in a cell or a rank at the grid's edge, and with Tab in place of Enter. Erasing is ignored in the same way if the field began blank: type 0 in H2, and press Down, Backspace and Enter.
2. **Ctrl+Z can join an erased number to the one that a field now holds, even on another sheet.**
   - Input: open the example "Hopf fibration S¹ → S³ → S²". Click H3, and press Backspace and Enter. Open the example "T² → SU(3) → flag manifold", whose notice says "Undo brings back the sheet that you had", and press Ctrl+Z. Then click the E∞ tab.
   - Right: either the earlier sheet comes back or nothing changes. H3 was never 11 on either sheet.
   - Seen: H3 becomes 11, which is saved, and the page says "These 4 entries contradict each other". Erasing H3, pressing the **Undo** button and then Ctrl+Z gives 11 too.

### For the owner to decide

- **Clicking the field that's already picked makes typing add to it.** Type 6 in a cell and press Enter. Click the middle of that cell, type 7 and press Enter, and it holds 67. That's how a caret is placed, but README.md says that after you pick a field, typing replaces what it holds. Should it replace here too?
- **An empty place between commas is skipped.** A base of `1,,1` or `1, ,1` starts a sheet of 2 columns, so the last class lands in degree 1, with no warning. Should it be refused, or read as `?`?
- **Resizing can take you off E∞.** On a blank sheet, open E4 and press **Remove a column**, which leaves you on E∞. **Add a column** then goes back to E4, though README.md says that you stay on E∞ if you're looking at it. Which is wanted?
