# Reviews

The bugs of both reviews have been fixed. Each of their questions is now a rule or a limit in README.md.

## 2027-01-09, of dfa314c

Two bugs. Both lose a reservation in a crash, and both need a job that's slow to search.

### What was tried

All of this was in Chromium, apart from the search's jobs, and none of it found a fault.

- Some 170 random steps of reserving moved layouts, cutting, taking back, releasing and Undo. The yard, the questions and the tickets were checked against the cut lists alone.
- About 1,550 jobs that were built to fit: scattered with 50 mm to spare, on mixes of remnants and slabs, and rows of like pieces or pairs. The search missed none.
- Odd names, double clicks, two examples and then Undo, full storage, damaged records, printing while a toast names another customer, and a phone's width.
- Jobs of 26 pairs. The slowest, 50 × 50 mm with a saw of 1 mm, took 26 seconds.

### Bugs

Both use this job: 26 mirrored pairs, vein either way, saw 4 mm, from 300 × 250 and each 17 mm longer and 7 mm wider than the last, up to 725 × 425. To crash, kill Chromium as test/crash.mjs does.

**1. A release just after a crash erases the reservations and cuts made just before it.**

- Input: reserve the first card, 322-2 and 322-3, for Ada. Crash ten seconds later, and open the page again. While it's still searching, click **Reserved** at about 1.5 seconds, and **Release** on Okafor Kitchens at about 3.5.
- Right answer: Ada keeps her slabs. README.md says that reservations and cuts outlast a crash, and SPEC.md that reserved slabs are never offered.
- What it did: the tab counted 3, without Ada. After the release she was gone for good, even after a reload, and nothing said so. 322-2 and 322-3 were the first card again. When her job had also been marked as cut, the sawn slabs went back on sale whole.
- This happened in 5 of 5 runs, one of them with the 50 × 50 job. Without the release, Ada comes back 4 to 8 seconds after the page opens. With the opening job that takes a quarter of a second.

**2. On a slow machine, a reservation doesn't always outlast a crash three seconds later.**

- Input: slow the processor four times (`Emulation.setCPUThrottlingRate`), and reserve the first card for Ada. Crash three seconds after the click, open the page again, and touch nothing.
- Right answer: Ada keeps her slabs, as above. Three seconds is the time that the ticket and the crash tests allow.
- What it did: in 3 of 7 runs she was gone without a word, and her slabs were the first card again. It didn't happen at full speed on an idle machine, or in one slowed run with the opening job.

### For the owner to decide

These could hurt someone, but are known limits or aren't ruled out. "Ada's cut" is as in the ticket.

1. **Should an open layout be refused once the saw has changed?** Open one at 4 mm, and set the saw to 12 in another tab. It can still be reserved, with its pieces 4 mm apart. Its ticket does say "for a saw of 4 mm". It can also be reserved with a piece that has since been removed from the job.
2. **Should clearing damage warn when a remnant grows?** In Ada's cut, change the island's saved length to 1100 and its right edge to 1171, so that the record is damaged. Taking it back and marking it again puts 322-4R1 on sale at 1263 × 1235 mm, where the real one is 1058 × 532. With just the saved saw changed to 1, both remnants grow by 6 mm each way. Neither question gives the old size.
3. **Should it keep remnants whose edges can still be read?** With just one digit of her ticket lost, the same two steps write off €1,597 of remnants. The ticket's case 6 asks for this.
4. **Is it right that a later job blocks Not cut after all?** The ticket offers it on every cut job. With 322-4R1 reserved for Ben, damage to 322-3R1 can't be cleared without releasing him, so that remnant stays off sale.
5. **Should a recovery read a list that's cut short?** With only the last `}` of the saved text lost, a yes gives up every reservation and cut made in this browser, and names none of them. Ada's sawn slabs are then the first card.
6. **Should damage that makes sense be noticed?** With Hotel Miramare's slab 7 saved as 5, 203-7 is free, and nothing says so.
7. **Is one person at a time still enough?** Two tabs that reserved 322-3 and 322-4 in the same millisecond both said so, in 4 of 4 runs, and one reservation was kept.
8. **Should a click on a piece count as a move?** Click one without dragging it, close the layout, and set the saw to 3 mm. The card says "Moved by hand", and keeps the layout for 4 mm.

## 2027-01-09, a second look, of 64c763a

Three more bugs. All need a job that's slow to search, since the page then stops answering for up to 5 seconds at a time. The code is the same as above, so those two bugs are still there.

### What was tried

This review used real mouse, touch and key events in Chromium. None of the following found a fault.

- Typing faster than the page answers, Japanese input, 18 odd spellings of a size, a held Enter, true double clicks, and ten Undo toasts at once.
- A yard's whole life, of 181 cuts until nothing was left. A cut took about half a second at the end.
- The Back button, a frozen tab, blocked storage, and closing the tab just after reserving. A second crash, a reload just after a crash, and a clock set back an hour before one.
- Printing in dark mode, and a sorted and scrolled cut list of 55 rows on A4, both ways round.
- 195 jobs of up to 14 pieces, on each of the nine blocks. Taking 100 mm off every piece, or letting its vein run either way, never cost a fit or a slab.

### Bugs

"The slow job" is the 26 pairs of the review above.

**1. A second click on a Release that hasn't answered releases another customer.**

- Input: in a fresh browser, 1440 × 900, enter the slow job and open **Reserved**. Release Hotel Miramare, which starts a search. A second later, click **Release** on Okafor Kitchens. Nothing happens, so click there again after another second.
- Right answer: Studio Bianchi keeps 218-2. Both clicks were on Okafor's button, as the screen showed it, and SPEC.md says that reserved slabs are never offered.
- What it did: after about 4 seconds, it released both Okafor Kitchens and Studio Bianchi. The extra toast has an Undo, but names only the slab, and goes by itself.
- This happened in 5 of 5 runs. It also happened in 4 of 5, before the screen had changed, with a staircase: 26 single pieces of 1100 × 320, and clicks 0.4 and 1.1 seconds after the first release.

**2. Typing just after a crash erases the changes made to the job before it.**

- Input: with the slow job already saved, change the second row's length from 317 to 950. Crash ten seconds later, and open the page again. Two seconds after that, click the third row's name and type a letter.
- Right answer: the length is 950. README.md says that the job outlasts a crash.
- What it did: the length was 317 for good, even after a reload, and nothing said so. A change to a name, made more than half a minute before the crash, was gone too. The shortlist was for the old sizes.
- This happened in 4 of 4 runs. It's like the first bug of the review above, but takes no Release, and loses the job. That bug's wait isn't confined to 26 pairs either: Ada came back after 3.4 seconds with the staircase, and 1.4 with twelve pieces of 1200 × 550.

**3. A cut can be taken back without its question ever being shown.**

- Input: in a window of 1920 × 950, start from **Dining table**. Reserve the first card and mark it as cut, for each of Ada, Ben, Cy, Di and Ed. Enter the slow job, open **Reserved**, and scroll to the bottom. Type a letter in a piece's name, which starts a search. Then click the middle of Di's **Not cut after all**, and again a second later, since nothing has happened.
- Right answer: the question is shown, and Di stays under "Cut" until someone answers it. The ticket and README.md say that it asks first, and that a cut is only taken back after a yes.
- What it did: the second click counted as the yes, whose button comes up in that same place. The question wasn't drawn in any frame. Di's job became a reservation, with a Release, and 114-5R1 came off the rack.
- This happened in 5 of 5 runs. It takes a window in which the two buttons line up. The claim about a yes still holds, since it doesn't say that the question was seen.

### For the owner to decide

1. **Should a swipe on a slab scroll a layout on a phone?** At 390 × 800, four pieces of 1800 × 1000 fill the screen, with **Reserve** below them. A swipe that starts on a slab doesn't scroll, and if it starts on a piece it moves that. One such swipe shrank 114-6R1 from 1435 × 1217 mm to 1521 × 789.
2. **Should the search try harder for a remnant?** README.md says that it can miss a larger one, and it does for the examples. In the opening job, moving just the island on 218-3 and 218-4 leaves 2.97 m² in place of 2.74, which would put that card ahead of Nero Marquina's 2.80. One move bettered five of the examples' cards, and none of those was a first card.
3. **Should "too big for every slab, whatever the flaws" be exact?** It's said of 3150 × 1800, which fits inside the outline of 322-5 with the saw and 11 mm to spare. That slab's flaws would rule it out anyway.
4. **Should very small pieces be legible on a drawing?** With eight pairs from 60 × 50 to 130 × 50 in a job of five slabs, their letters cover each other and the pieces. The cut list is right.
