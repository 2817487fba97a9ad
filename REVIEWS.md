# Reviews

## 2027-01-09, of dfa314c

Two bugs. Both lose a reservation in a crash, and both need a job that's slow to search.

### What was tried

All of this was in Chromium, apart from the search's jobs, and none of it found a fault.

- Some 170 random steps of reserving moved layouts, cutting, taking back, releasing and Undo. The yard, the questions and the tickets were checked against the cut lists alone.
- About 1,550 jobs that were built to fit: scattered with 50 mm to spare, on mixes of remnants and slabs, and rows of like pieces or pairs. The search missed none.
- Odd names, double clicks, two examples and then Undo, full storage, damaged records, printing while a toast names another customer, and a phone's width.
- Jobs of 26 pairs. The slowest, 50 × 50 mm with a saw of 1 mm, took 26 seconds.

### Bugs

Both use this job: 26 mirrored pairs, vein either way, saw 4 mm, from 300 × 250 and each 17 mm longer and 7 mm wider than the last, up to 725 × 425. To crash, kill Chromium as test/crash.mjs does.

**1. A release just after a crash erases the reservations and cuts made just before it.**

- Input: reserve the first card, 322-2 and 322-3, for Ada. Crash ten seconds later, and open the page again. While it's still searching, click **Reserved** at about 1.5 seconds, and **Release** on Okafor Kitchens at about 3.5.
- Right answer: Ada keeps her slabs. README.md says that reservations and cuts outlast a crash, and SPEC.md that reserved slabs are never offered.
- What it did: the tab counted 3, without Ada. After the release she was gone for good, even after a reload, and nothing said so. 322-2 and 322-3 were the first card again. When her job had also been marked as cut, the sawn slabs went back on sale whole.
- This happened in 5 of 5 runs, one of them with the 50 × 50 job. Without the release, Ada comes back 4 to 8 seconds after the page opens. With the opening job that takes a quarter of a second.

**2. On a slow machine, a reservation doesn't always outlast a crash three seconds later.**

- Input: slow the processor four times (`Emulation.setCPUThrottlingRate`), and reserve the first card for Ada. Crash three seconds after the click, open the page again, and touch nothing.
- Right answer: Ada keeps her slabs, as above. Three seconds is the time that the ticket and the crash tests allow.
- What it did: in 3 of 7 runs she was gone without a word, and her slabs were the first card again. It didn't happen at full speed on an idle machine, or in one slowed run with the opening job.

### For the owner to decide

These could hurt someone, but are known limits or aren't ruled out. "Ada's cut" is as in the ticket.

1. **Should an open layout be refused once the saw has changed?** Open one at 4 mm, and set the saw to 12 in another tab. It can still be reserved, with its pieces 4 mm apart. Its ticket does say "for a saw of 4 mm". It can also be reserved with a piece that has since been removed from the job.
2. **Should clearing damage warn when a remnant grows?** In Ada's cut, change the island's saved length to 1100 and its right edge to 1171, so that the record is damaged. Taking it back and marking it again puts 322-4R1 on sale at 1263 × 1235 mm, where the real one is 1058 × 532. With just the saved saw changed to 1, both remnants grow by 6 mm each way. Neither question gives the old size.
3. **Should it keep remnants whose edges can still be read?** With just one digit of her ticket lost, the same two steps write off €1,597 of remnants. The ticket's case 6 asks for this.
4. **Is it right that a later job blocks Not cut after all?** The ticket offers it on every cut job. With 322-4R1 reserved for Ben, damage to 322-3R1 can't be cleared without releasing him, so that remnant stays off sale.
5. **Should a recovery read a list that's cut short?** With only the last `}` of the saved text lost, a yes gives up every reservation and cut made in this browser, and names none of them. Ada's sawn slabs are then the first card.
6. **Should damage that makes sense be noticed?** With Hotel Miramare's slab 7 saved as 5, 203-7 is free, and nothing says so.
7. **Is one person at a time still enough?** Two tabs that reserved 322-3 and 322-4 in the same millisecond both said so, in 4 of 4 runs, and one reservation was kept.
8. **Should a click on a piece count as a move?** Click one without dragging it, close the layout, and set the saw to 3 mm. The card says "Moved by hand", and keeps the layout for 4 mm.
