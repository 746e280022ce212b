# Arithmetic Worksheet Builder

This page makes practice sheets on exactly what a class found hard. It has blocks for column
addition, subtraction, long division and fractions. Each block constructs problems with the traits
that you set, such as two carries or borrowing across zero, and leaves as much squared paper as
their written solutions take. You can print several versions, each with a fully worked key.

It's written in Stet, and runs in the browser with no server. Stet's pages are experimental, and
this one has only been tried in Chromium.

## A first worksheet

Say that your class got 503 − 278 wrong. You need Stet, and Node 22.15 or later. Start the page from
this folder:

    stet run --watch

1. Open http://127.0.0.1:8080. A first visit shows a sample, so choose **File** and then **New
   worksheet** to clear it.
2. Type `503-278` under **A problem they got wrong**, and press **More like this**. You get a block
   of six problems, whose card says "3-digit − 3-digit, 2 borrows, borrowing across zero". Problem 1
   is 503 − 278.
3. Press the **+** beside the version's tab, above the paper. Version B has the same problem 1, and
   five others of its own.
4. Press **Worked key** to see every borrow. The answer to problem 1 is 225.
5. Press **Print**, and then **Print 4 pages**. You get Version A, Version B and then the key to
   each, on A4 or Letter.

You can also add a block by clicking a tile, dragging one onto the paper, or picking from "What did
they find hard?". A block's card has its traits, its count and its typed problems, and can have the
first problem worked as an example. The buttons above a problem reroll it or lock it, and you can
reroll a block or everything. The browser keeps your worksheet, and the File menu saves one, opens
one, or adds a file's blocks to yours.

## What's proved and what's only tested

Stet proves the worksheet's rules for every input. Every problem has its block's traits, every
answer is exact, no problem repeats on a sheet, locked problems survive every reroll, and a block is
short only when it has nothing left to take. The next section says just what's proved of each rule.
These gaps apply to all of them:

- **The page itself is only tested.** That covers every control, all that's drawn or printed, the
  focus, saving, Undo and Redo, and what the page passes to the proved code. It includes showing
  each notice, and the words and numbers in every message.
- **The order of a block's dealt problems is only tested** after a block is changed or removed, a
  problem is typed, or a file is added. The proofs say which problems stay, and not where.
- **It's only tested that dealing and laying out always finish, and never panic.** An index or a sum
  that isn't proved safe is checked at run time. `stet prove` also lists three functions that it
  assumes to return, which are `working.of`, `after_adding` and `after_subtracting`.
- **Three things have only been tried by hand.** They are a real crash of the browser, the browser's
  own Undo command, and that Open and "Add blocks from a file…" each lead to the right file field.

These commands run the proofs, run the tests, and write the site to site/dist. The tests need
Chromium.

    stet prove --thorough
    stet test --thorough --scripts
    stet release

## The rules

[SPEC.md](SPEC.md) is the brief. Under each subject here, the rules in bold must always hold, and
the list has the details that the brief doesn't give.

A *sheet* is one version's problems. A problem is *typed* if the teacher gave it, and *dealt* if the
page chose it. "All that a block could have" means every problem with its traits, apart from the few
that are never dealt.

### Problems and their traits

**Every problem has the traits that its block asks for.** It's proved that a worksheet can't hold a
problem, typed or dealt, that lacks one of its block's traits. The check for traits is proved exact,
so it turns away no problem that has them.

**Every answer is exact.** Each digit, carry and borrow of a sum or a difference is proved right. So
is each step of a long division, and its quotient and remainder. A fraction's answer is proved to be
exact and in lowest terms, and its common denominator to be the least one. It's only tested that the
key writes those numbers in the right squares. Whole-number keys are compared with a plain model,
and the key of every possible fraction problem is read back and worked out.

**No problem repeats on a sheet.** It's proved that no version has the same problem twice, typed or
dealt, even in different blocks. A sum or a product that's turned round counts as the same, so
58 + 27 repeats 27 + 58. But 2/4 + 1/4 doesn't repeat 1/2 + 1/4, since the working differs.

- Sums and differences have two numbers of up to 6 digits. A dividend has 2 to 5 digits and a
  divisor has 1 or 2. Fractions are proper, with denominators up to 12.
- The page never deals a difference of 0, a division by 1 or 10, or a long division whose quotient
  is 1. A dealt fraction is in lowest terms, unless it's added or subtracted over the same
  denominator.
- A carry out of the last column counts. A borrow is across zero when a 0 on top has to lend, so
  503 − 278 is and 530 − 218 isn't. A zero at the end of a quotient counts as a zero in it.
- An answer needs simplifying if it isn't in lowest terms as it first comes out, over the least
  common denominator or multiplied straight across. So 4/4 does, and it isn't over one.

### Blocks and their counts

**A block has as many problems as it asks for, or says that it can't find enough.** It's proved that
no block has more than its count, and that after any change a block is short only if all that it
could have are already on that sheet. It's also proved to have a notice exactly when it's short on
some version.

**Changing one block doesn't take another's problems.** It's proved that adding, changing, moving or
removing a block keeps the other blocks' problems and locks. So when blocks compete for a few
problems, the one that has them keeps them, even if the other is narrower. The one exception is a
dealt copy of a problem that's newly typed, here or in an added file, which gives way.

**A changed block keeps the typed and locked problems that still suit it.** It's proved to keep its
typed ones that have the new traits, the earliest first, up to its count. It's then proved to keep
as many such locked ones as there's room for. New traits deal new problems in place of the rest.

**A new count keeps every problem that fits, however it's entered, and is one step of Undo.** A
lower count drops the last unlocked problems, then locked ones, and then the latest typed. It's only
tested that the unlocked ones which fit stay, in order.

- A worksheet has up to 12 blocks, and a block has up to 30 problems.
- A count is typed, and takes effect at Enter or when its field is left, though not for another
  window. It may have spaces round it. Anything but a whole number from 1 to 30 is refused with a
  message, and the field shows the block's count again.
- A new block's card is opened. A block that would start with 6 problems starts with 5 if five fit
  across, so that none is left alone on a row. That goes by the size of squares when it's added.
- A card says how many different problems have its traits, and strikes out the choices that would
  leave none. It counts only those that can be dealt, so the card for 2/4 × 1/4 counts 0, and
  strikes out its own choices. This number is only tested, against trying every number at sizes
  where that's possible.
- A short block's notice is about the version that's showing, or if that one is full, it names the
  first that's short. A block that has no problems is left off the paper.

### Typing a problem

**What's typed is read as exactly that problem, or refused.** It's proved that text which is
accepted is read as the two numbers and the sign that were typed. It's only tested that every
problem which a card could ask for is accepted. So is turning odd spaces into plain ones, which
comes before the reading that's proved.

**"More like this" starts a block that has the problem and all of its traits.** It's proved to do
so, with no trait left at Any, unless the problem is already typed or there are 12 blocks. The
choice of "No larger than" is only tested, and so is starting with 5.

**A typed problem is on every version, until it's removed or the teacher agrees to lose it.** It's
proved that a block's typed problems come first in it on every version, in the order typed, and that
rerolls, locks, versions and changes to other blocks leave them alone. Typing one is proved to drop
only copies of it and unlocked problems of its block, and to raise the count by at most one.
Removing one is proved to drop nothing else. It's only tested which problem a full block gives up,
when the count goes up, and when a block of 30 refuses one.

- A problem can be typed if a card can set its traits, even if it's never dealt, like 125 ÷ 10 or
  2/4 + 1/3. The number 0, dividing by 1, a difference that isn't positive and a dividend below its
  divisor are refused.
- A number is refused unless it would be printed with the same digits, so 007 is. So is a fraction
  with a space in it. With no other sign, the middle slash divides, as in 3/4/2/5.
- An en dash or an em dash is read as minus, and a no-break space (U+00A0 or U+202F) or a thin one
  (U+2009) as a plain space. The paper prints the usual minus sign.
- A problem is refused if it's already typed in any block, either way round, or else if it lacks the
  block's traits. A refusal says why, keeps the text and changes nothing. It stays until the text is
  edited or tried again.
- Typed problems count toward their block's count. They can't be rerolled or locked, and are marked
  only on the screen.
- Once any dealt copy has given way, a typed problem displaces the last unlocked dealt problem on
  each version where its block is full. If such a version has none, the count goes up by one
  instead, or at 30 the problem is refused. A version that's short loses nothing, and doesn't raise
  the count.
- A block that gives up a copy to "More like this" is dealt another before the new block is dealt
  any.
- For fractions, "More like this" sets "No larger than" to the smallest choice that admits the
  problem and can deal at least 15 different ones, or else to 12.

### Rerolls and locks

**Locked problems survive every reroll.** It's proved that a reroll keeps every locked problem, and
every problem that it wasn't asked to reroll, and that it never leaves a sheet with fewer. Locking a
problem is proved to change nothing else. It's only tested that a reroll does change the unlocked
problems.

- A lock belongs to one version.
- A reroll takes unused problems first, which is only tested. Once those run out, a reroll of a
  block or of everything may keep, or deal again, the ones that it was replacing. A single problem's
  reroll takes another version's instead, though that leaves its old one unused.
- A reroll leaves a problem as it is if there's no other. If nothing changed at all, the page says
  that the problems are typed or locked, or that all with their traits are in use.

### Asking first

**The page asks before it loses a locked or a typed problem.** It's proved to go ahead with a change
only if it found no such loss, or the teacher said yes. The lock button, a typed problem's Remove
button, Undo and Redo don't ask. The check is proved to find every loss. It's only tested that the
check starts from the worksheet that's showing, and that the page also asks about the locks of a
file that's being added. The proof covers the changes that go through `commit` in
editor/history.stet. All but Undo and Redo do, but no proof says that they must.

- A lock counts as kept if its problem is still locked on as many versions. So opening a file can
  move a lock to another letter without asking.
- A typed problem counts as kept if any block still has it typed, the same way round. If it's lost,
  it counts once, however many versions there are.
- The page asks about nothing else, even for New worksheet or Open, since Undo brings back the rest.

### Versions and what they share

**A version keeps its letter for as long as it exists.** It's proved that versions are in the order
of their letters, that no two have the same one, and that rerolls, locks and changes to blocks keep
every letter. It's also proved that a new version takes the earliest free letter, and that adding or
removing one leaves the others' letters, problems and locks as they were. Which version is shown is
only tested.

**No version is dealt another's problem while an unused one would do.** It's proved that a newly
dealt problem is on another version too, even turned round, only if all that its block could have
are in use. That doesn't cover the problems that a file brings with it, or rerolling a single
problem, which is only tested.

**A block says that it shares problems exactly when it does.** It's proved that a block is found to
share exactly when one of its dealt problems, on any version, is also on another, in any block and
either way round, and that each such problem is counted once. The notice adds a warning when the
block's worked example is a question for pupils on another version. That's proved to be found
exactly too, but it's only tested that the example meant is the one on the paper.

- There are up to six versions, from A to F. Tabs and printed pages go in the order of the letters.
- A new version is shown. After a removal the next letter is shown, or else the last.
- Sharing is better than a short block. Problems that a change doesn't deal stay as they are, even
  if they're shared, and so do a saved worksheet's. Typed problems don't count as shared.
- The Print options warn about sharing too, but printing is allowed.

### The paper

**There's the right room for working.** It's proved that each of a version's problems is laid out
once, in order, and numbered from 1. Its room is proved to hold its working and its spare rows, to
be the same size throughout its block, and to be between the margins and clear of the others. It's
also proved that no page is overfilled, or ends while the next row would fit. It's only tested that
a room is no larger than its block needs, and that a title and an instruction fit. The proofs count
squares, so it's only tested that a page fits A4 and Letter.

**Only the key gives answers away.** It's proved that the key shows all of the working, and that
pupils see only the parts that are labeled as the question, except in the first problem of a block
that asks for an example. It's only tested that no step or answer is labeled as part of the
question.

**No message on the screen is printed, or changes what's printed.** This is only tested.

- A block's problems all get the room that its longest working needs, so one box's size gives
  nothing away.
- The methods are the usual American ones, with carries on top and a remainder written as R 3.

### Undo and Redo

**Undo takes back the latest change and Redo restores it, by button or by keys.** This is only
tested. The keys are tried in Chromium from each field, menu and control that Tab reaches, in text
that's begun, and under a question.

- Undo goes back 100 changes, but not past a reload or a change in another tab.
- Ctrl+Z does what Undo does, and Ctrl+Shift+Z and Ctrl+Y what Redo does, wherever the focus is.
  Undo in the browser's own menus does what Ctrl+Z does.
- The keys do nothing while the page is asking a question, or in text that's begun and not yet
  entered. A problem is begun while its field has any text, even if that was refused. A count is
  begun from the first key until it's entered.

### Saving and opening

**While the latest change couldn't be saved, the page says so.** The warning comes first among the
notices above the paper, can't be dismissed, and goes when a save works. This is only tested, for
nine kinds of change with storage full, and for a lock and a new trait with site data blocked.

**A file opens with all of its locked and typed problems, or is refused.** It's proved that a file
which opens has all of its typed problems, and each locked one under the same letter, and that it
keeps every problem if no block is over its count. A file in the right format is proved to be
refused as damaged exactly when a problem lacks its block's traits or repeats on a sheet, a block
has over 30 on one version, or a letter comes twice. Typed problems count like any others here. The same
goes for what the browser saved. Reading the format itself is only tested, which includes refusing a
letter outside A to F. It's also only tested that files from earlier builds open, and that a huge
one is refused quickly.

- The browser keeps the worksheet, even through a crash. If two tabs save in the same instant, the
  later one wins, and the other's change is lost without a message, even if it's a lock.
- A first visit shows the sample, whose problems are always the same. If what the browser saved
  can't be read, the page warns and shows the sample. It doesn't offer that save as a file.
- A new worksheet has no blocks, only Version A, the title "Arithmetic practice", 6 mm squares and
  grid lines.
- A saved file is named after the title, without any spaces at its ends, or else Worksheet.json.
- A file's versions may be in any order. One with no letter takes that of its place in the file, so
  a file with no letters is lettered from A, and one is damaged if another version gives that
  letter.
- If a block has more problems than it asks for, but at most 30, the last unlocked ones are dropped
  as it's read. If its typed and locked ones don't fit, the count goes up to keep them. Any problems
  that it lacks are dealt.

### Adding the blocks of a file

**All of a file's blocks are added, as one step of Undo, or nothing changes and the page says why.**
It's proved that they come after the worksheet's own, in order, with all their settings and typed
problems. A file is read as Open reads it. One that would open is proved to be refused only if it
has no blocks, would make over 12, or has a typed problem that's typed here too, and the worksheet
is then as it was. It's only tested that one Undo gives back exactly the worksheet that there was,
and that the title, squares, grid lines and shown version stay.

**Each version takes the problems and locks of the file's version with its letter.** It's proved to
take them in the right blocks, apart from any dealt one that it has already, which is left out with
its lock.

- The versions stay as they are. One whose letter the file lacks is dealt its own problems, and the
  file's other versions are ignored, without asking.
- The paper scrolls to the first added block, and its card is opened.
- If the file has a problem that the worksheet has too, either way round, these apply, with no
  further message:
  - If both have it typed, the refusal names the block that has it.
  - If one has it typed, the dealt copy gives way, as it does to any typed problem.
  - If both have it dealt on the same version, the worksheet's block keeps it.
  - A block that loses a copy keeps the rest in order, and is dealt another after them.
  - If the copy that gives way is locked, the page asks first, even if it's the file's. It doesn't
    ask if the copy that stays is locked too.
  - If they have it dealt on different versions, both stay, and the blocks say that they share it.

## The code

The program is in site/src, and starts at app.stet. The first four folders have no vars or views,
and keep their longer lemmas in a proofs/ folder.

| Folder | What it has |
|-|-|
| arithmetic/ | The written methods, their limits, what each trait means, and reading a typed problem |
| search/ | Constructing, counting and dealing the problems that have some traits |
| worksheet/ | Blocks, sheets and worksheets, whose types carry the rules, and the page's messages |
| paper/ | A solution's marks, the room that they need, and page breaks |
| editor/ | The page's state, and the commands that change it |
| views/ | What's drawn |
| page_tests/ | The tests that drive the page, with a file for each subject |

To learn the rules, start with worksheet/block.stet, sheet.stet and worksheet.stet. Each longer job,
such as dealing, reading a file or joining a file's blocks, is a part of worksheet.stet with a file
of its own. What a job does to one sheet is in worksheet/sheet/. The words that describe a block are
in wording.stet, and the notices, refusals and questions are in messages.stet.

To follow a change, start with editor/commands.stet. A command works out the next document,
asking.stet asks if that would lose anything, history.stet records the step, and current.stet saves
it.

The other tests are beside the code that they check. A test that needs a certain worksheet writes it
as a `Draft`, from worksheet/drafts.tests, and worksheet/fixtures.tests has the recipes that tests
share. A spec function or a test's model may look like a copy of the code. Keep it apart, or one
slip would change both. The script test/printing.mjs counts the sheets that Chromium really prints,
with site data blocked.

The page uses Stet's look, icons, extra/sortable, extra/undo, and the dialog, menus, shortcuts,
tabs, toasts and tooltips. It leaves out extra/panes, since the sidebar has one useful width and
stacks on a phone, and extra/zoomable, since the paper is scrolled and clicked, and not panned. It
leaves out uploads, since a file is read at once and sent nowhere, and the combobox, since a count
is quicker to type than to find among 30.
