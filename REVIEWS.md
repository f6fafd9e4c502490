# Reviews

## 2027-01-09, of 9abf7cb

No wrong number, heading or degeneration page was found. There are two small bugs.

### What was tried

All of it was on the built page in Chromium.
- 3,061 sheets of up to 5 by 4, with open edges, Fibration and contradictions, against a separate list of every sequence. Ranges, sums, headings, the line and the mark all matched, except that 85 were less precise, each under the page's warning about open cells.
- 507 more sheets, solved again from just the entries that were blamed or cited. Those were always enough, and none was blamed needlessly unless the contradiction rested on Fibration, where that wasn't checked.
- 293 sheets of up to 12 by 12. None panicked, and the slowest edit took 0.7 s.
- The ticket's sheets, two tabs, leaving in the middle of an entry, Back after another tab's change, replacing and restoring a sheet, damaged saves, full storage and a phone's width.

### Bugs

1. **A click that ends an entry can be lost.**
   - Input: a window of 1280 by 800, with scrollbars that take up room. New sheet, with base `1 0 1`, fibre `1 1` and totals `1 1 1 1`. Type 0 in H1 without Enter, and click the middle of **Add a row**, holding the button down for 0.1 s.
   - Right: the entry is kept and there are 3 rows, as happens if Enter is pressed first. README.md says that leaving a field keeps its entry, just as Enter does.
   - Seen: the entry is kept, but the button moves 15 pixels left during the click, and there are still 2 rows. **Remove a row** and **Add a column** miss too. It didn't happen at 1366 by 657 or 1920 by 950.
2. **Undo stops after 1,000 changes.**
   - Input: New sheet, with base `1 0 1` and fibre `1 1`. Reload, enter 1, 2, … 1003 in H1, and press Undo until it's off.
   - Right: H1 is blank, since README.md says that Undo "goes back as far as the last reload".
   - Seen: Undo goes off after 1,000 presses, with 3 in H1.

### For the owner to decide

These follow README.md or the ticket, or come with a warning, but could hurt a user.
- **An impossible fibration can get a confident heading.** Base `1 1`, fibre `1 ?` and totals `1 2 0`, from page 1, has no sequence: the alternating sum is 0 on the first page and −1 in the totals. The page says "1 arrow must act" and "Degenerates at page 2", and gives the fibre as ≥20. Only the small warning about open cells hints otherwise. Should the line be held back under that warning?
- **Beyond an open edge, a fibration's zeros are forgotten.** Base `1 ? ? ? ? ? ? ...`, fibre `1 1` and totals `1 0 0 0 0 0 0 0` says "Degenerates at page 3". Write the same fibre as `1 1 0`, and it says "somewhere from page 3 to page 4", with no warning. Should a 0 in the fibre or the base hold beyond the edge?
- **Entries that a resize drops are gone after a reload.** Type a sheet, press **Remove a column** and reload. Undo is then off, and the sheet isn't under **Replaced sheets**. A notice does say how many entries didn't fit. Should the sheet be set aside first?
- **With storage full, New sheet overwrites the only saved copy of the old one.** The page says "Your changes couldn't be saved on this device", yet lists the old sheet under **Replaced sheets**. After a reload there's only the new one. Should it refuse to replace a sheet that it can't keep?
- **Fill blanks with 0 can make a contradiction.** On a blank grid with totals `1 1`, it zeroes both cells of diagonal 1. Undo mends it. Should it warn first?
- **On a phone, pressing the line can seem to do nothing.** In the ticket's case 6, at 390 by 800, scroll down to the line and press it. E∞ opens, but the tabs stay above the window, which the ticket says not to move. Should it move there?
