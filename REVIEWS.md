# Reviews

## 2027-01-08, at 8f93d50

One small bug. I found no wrong answer, missing trait, repeat or panic.

### What I tried

All of it was on the built site, in Chromium.

- About 5,000 random steps, with Open and "Add blocks from a file…" among them. After each one, a
  separate model checked the traits, repeats, printed answers, locks, typed problems, notices, added
  blocks, Undo and Redo, and the card's count for small numbers.
- A worksheet added to itself, and files that were empty, cut short, doubled, nested or not text, or
  had a byte order mark or huge ids. Odd titles, and odd or extreme typed problems.
- Two tabs, a frozen tab, the Back button, a killed browser, an unreadable save, dragging a tile and
  a phone's width.
- Printing to Letter and A4 at each size of square, where the pages came to the button's count.
- The largest worksheet, with 12 blocks of 30 in 6 versions. It opens in 2.4 s, and prints 546 pages
  in 29 s. A key that's typed in its title takes 0.4 to 1 s, but none is lost.

### Bugs

1. **Typing a lower count of two digits can replace the problems that should stay.**
   - Input: on the sample, set block 1's Problems to 20. With that list focused and closed, type `15`.
   - Right answer: the first 15 problems stay on each version, as they do when 15 is picked from the
     list. README.md says that a new count keeps the unlocked problems that fit.
   - What it did: the count is 15, but only problem 1 stays. Problems 2 to 15 are new on both A and B,
     with no message, so a sheet that's already printed no longer matches its key. One Undo gives a
     block of 1, and it takes a second to get the 20 back. If problems 2 and 3 are locked, the page
     asks "Discard 1 locked problem?" instead, though both fit in 15, and Cancel leaves the count at 20.

### For the owner to decide

README.md or a claim allows each of these, but they could hurt a teacher.

1. **Should adding a file say when it swaps problems?** Add the sample's own file to the sample. None
   of the file's problems comes, and all the page says is "Added 4 blocks." She may think that she's
   reviewing last week's problems.
2. **May adding a file change this week's problems without a word?** To the sample, add a file that
   has 457 + 813 typed. That was A's problem 1, so problems 2 to 6 become 1 to 5, and 6 is new.
3. **Should a file's lock pass to the worksheet's copy?** Lock the sample's problem 2, save, unlock it
   and add the file. The page asks "Discard 1 locked problem?", and the only way to add the blocks is
   to lose the lock, though 769 + 717 stays on A.
4. **Should Open ask when a lock changes letter?** Lock 769 + 717 on A, and open a file that has it
   locked only on B. Nothing is asked, and it's gone from A.
5. **Is it all right that two tabs can lose a lock?** On the largest worksheet I pressed Reroll all in
   one tab and Lock in another at the same moment. The lock was lost, with no message. It was kept
   when they were 0.2 s apart, so a person is unlikely to meet this.
