# Reviews

## 2027-01-08, at 8f93d50

One small bug. I found no wrong answer, missing trait, repeat or panic.

### What I tried

All of it was on the built site, in Chromium.

- About 5,000 random steps, with Open and "Add blocks from a file…" among them. After each one, a
  separate model checked the traits, repeats, printed answers, locks, typed problems, notices, added
  blocks, Undo and Redo, and the card's count for small numbers.
- A worksheet added to itself, and files that were empty, cut short, doubled, nested or not text, or
  had a byte order mark or huge ids. Odd titles, and odd or extreme typed problems.
- Two tabs, a frozen tab, the Back button, a killed browser, an unreadable save, dragging a tile and
  a phone's width.
- Printing to Letter and A4 at each size of square, where the pages came to the button's count.
- The largest worksheet, with 12 blocks of 30 in 6 versions. It opens in 2.4 s, and prints 546 pages
  in 29 s. A key that's typed in its title takes 0.4 to 1 s, but none is lost.

### Bugs

1. **Typing a lower count of two digits can replace the problems that should stay.**
   - Input: on the sample, set block 1's Problems to 20. With that list focused and closed, type `15`.
   - Right answer: the first 15 problems stay on each version, as they do when 15 is picked from the
     list. README.md says that a new count keeps the unlocked problems that fit.
   - What it did: the count is 15, but only problem 1 stays. Problems 2 to 15 are new on both A and B,
     with no message, so a sheet that's already printed no longer matches its key. One Undo gives a
     block of 1, and it takes a second to get the 20 back. If problems 2 and 3 are locked, the page
     asks "Discard 1 locked problem?" instead, though both fit in 15, and Cancel leaves the count at 20.

### For the owner to decide

README.md or a claim allows each of these, but they could hurt a teacher.

1. **Should adding a file say when it swaps problems?** Add the sample's own file to the sample. None
   of the file's problems comes, and all the page says is "Added 4 blocks." She may think that she's
   reviewing last week's problems.
2. **May adding a file change this week's problems without a word?** To the sample, add a file that
   has 457 + 813 typed. That was A's problem 1, so problems 2 to 6 become 1 to 5, and 6 is new.
3. **Should a file's lock pass to the worksheet's copy?** Lock the sample's problem 2, save, unlock it
   and add the file. The page asks "Discard 1 locked problem?", and the only way to add the blocks is
   to lose the lock, though 769 + 717 stays on A.
4. **Should Open ask when a lock changes letter?** Lock 769 + 717 on A, and open a file that has it
   locked only on B. Nothing is asked, and it's gone from A.
5. **Is it all right that two tabs can lose a lock?** On the largest worksheet I pressed Reroll all in
   one tab and Lock in another at the same moment. The lock was lost, with no message. It was kept
   when they were 0.2 s apart, so a person is unlikely to meet this.

## 2027-01-08, a second review, at e8f925a

Two small bugs. I found no wrong answer or count, and no panic. The code hasn't changed since the
review above, so its bug and its questions are still open.

### What I tried

All of it was on the built site, in Chromium, and I kept to what the review above didn't try.

- The card's count for all 1,521 sets of traits that the cards offer, up to 6 digits, against a
  separate count. For 5,033 of their problems, at all three sizes of square, the printed key had the
  right answer, no numbers overlapped or left their room, and the pupil's sheet had no working.
- Undo by the keyboard from each kind of control, 100 Undos in a row, double clicks, moving a block by
  mouse and by keys, touch, and an input method that runs past the title's limit.
- Storage that's full or blocked, closing the tab straight after a change, a second tab that only
  looks, and one that changes the worksheet while the first is asking "Discard…?".
- Printing in dark mode, in high contrast and with large fonts. The widest title and instruction, and
  titles that make odd file names.
- 12 blocks of 30 in 6 versions, where the blocks use up or nearly use up their problems. Nothing took
  over 2 s.

### Bugs

1. **Ctrl+Z after typing a problem takes back an earlier title or instruction, and leaves the problem.**
   - Input: on the sample, replace the title with `Week 4`. Type `503-278` in "A problem they got
     wrong", and press Enter. Press Ctrl+Z twice.
   - Right answer: the new block goes first, since it's the latest change. It does if "More like this"
     was clicked in place of Enter. At the least, an older change shouldn't go while that one stays.
   - What it did: the first press does nothing. The second puts the title back to "Arithmetic
     practice", with no message, and the block stays. That counts as a new change, so it's the Undo
     button that brings "Week 4" back. A block's own field does the same: it erased an instruction
     that was typed before a reroll and a lock, and a reload kept the loss.
   - Ctrl+Y, which many use for Redo, has a like fault. Add ` 4` to the title and press Ctrl+Z, then
     click Reroll all and press Ctrl+Z and Ctrl+Y. The ` 4` comes back, and the reroll can no longer
     be redone.
2. **A blank page is printed while the page says that it couldn't save.**
   - Input: block site data in the browser's settings. On the sample, lock problem 2, and print while
     "Your changes couldn't be saved on this device." is showing.
   - Right answer: 4 pages, as the button says, and as there are before that notice or after Dismiss.
   - What it did: 5 pages, on both Letter and A4, and the last is blank. Full storage adds a page too.

### For the owner to decide

README.md allows each of these, or doesn't say.

1. **Is 2/4 + 1/4 a repeat of 1/2 + 1/4?** With Denominators at Any, both can be dealt to one sheet.
   A block of 6 sums with "No larger than" 4 had such a pair in 18 of 50 rerolls, and a block of 10
   differences up to 6 had one in 7. Up to 8 or 12 it was rare. If one is the worked example, pupils
   can read "1/2 + 1/4 = 2/4 + 1/4 = 3/4" above the question 2/4 + 1/4, and there's no notice.
2. **Should a pasted problem be read?** `503 – 278` with an en dash, which word processors put in for
   a hyphen, is refused. So is `503 − 278` with no-break spaces. The reason says to type it "as in
   503 − 278", which looks just like what she has.
3. **Should a refusal go once its cause has?** Type `111+111` in the sample's block 1, and then set
   Carries to 0. The card still says that it "lacks this block’s trait “2 carries”", though Add now
   takes it.
4. **Is one warning enough when nothing can be saved?** After Dismiss, later changes that aren't saved
   get no notice, and a reload loses them all without asking.
