# Arithmetic Worksheet Builder

A page for making practice sheets on exactly what a class found hard. It has blocks for column
addition, subtraction, long division and fractions. Each block constructs problems with the traits
that you set, such as two carries or borrowing across zero, and leaves as much squared paper as their
written solutions take.

It's written in Stet, and runs in the browser with no server. Stet's pages are experimental, and this
one has only been tried in Chromium.

## Using it

1. **Add a block.** Click a tile, drag one onto the paper, or pick from "What did they find hard?".
   Or type a problem that they got wrong, such as 503 − 278, and press "More like this".
2. **Set its traits.** Its card says how many different problems have them, and strikes out the
   choices that would leave none. It can also work its first problem as an example, and it's where
   you type how many problems the block has, and add and remove its typed ones.
3. **Reroll or lock** a problem with the buttons above it. You can reroll a block, or everything.
4. **Add versions,** which have the same blocks and their own problems, and look at each worked key.
5. **Print** the versions and their keys, on A4 or Letter.

The browser keeps your worksheet, even through a crash. The File menu saves or opens one, or adds a
file's blocks to the one that you have. Undo goes back 100 changes, but not past a reload or a change
in another tab.

    stet run --watch                  # serves the page, and needs Node 22.15 or later
    stet prove --thorough
    stet test --thorough --scripts
    stet release                      # writes the site to site/dist

## The rules that it keeps

A problem is *typed* if the teacher gave it, and *dealt* if the page chose it. "All that a block could
have" means every problem with its traits, apart from the few that are listed below as never made.
The proofs are about the worksheet's rules, and not about what's drawn or saved. "Where the proofs
stop" has the gaps that several rules share.

**Every problem has the traits that its block asks for.**
- Proved: a worksheet can't hold a problem, typed or dealt, that lacks one of its block's traits. The
  check for traits is exact, so it turns away no problem that has them.

**Every answer is exact.**
- Proved: each digit, carry and borrow of a sum or a difference is right. So is each step of a long
  division, and its quotient and remainder. A fraction's answer is exact and in lowest terms, and its
  common denominator is the least one.
- Only tested: that the key writes those numbers, in the right squares. Whole-number keys are compared
  with a plain model, and the key of every possible fraction problem is read back and worked out.

**No problem repeats on a sheet.**
- Proved: no version has the same problem twice, typed or dealt, even in different blocks. A sum or a
  product that's turned round counts as the same, so 58 + 27 repeats 27 + 58.

**What's typed is read as exactly that problem, or refused.**
- Proved: text that's accepted is read as the two numbers and the sign that were typed. "More like
  this" starts a block that has the problem and all of its traits, with none left at Any. It does so
  unless the problem is already typed or there are 12 blocks.
- Only tested: that every problem which a card could ask for is accepted, the choice of "No larger
  than", and starting with 5. Also turning no-break and thin spaces into plain ones, which comes before
  the reading that's proved.

**A typed problem is on every version, until it's removed or the teacher agrees to lose it.**
- Proved: a block's typed problems come first in it on every version, in order. Rerolls, locks,
  versions and changes to other blocks leave them alone. Changing their own block keeps those that
  still have its traits, the earliest first, up to its count.
- Proved: typing one drops only copies of it and unlocked problems of its block, and raises the count
  by at most one. Removing one drops nothing else.
- Only tested: that a full block gives up just its last unlocked problem, when the count goes up, and
  when a block of 30 refuses one.

**Locked problems survive every reroll.**
- Proved: a reroll keeps every locked problem, and every problem that it wasn't asked to reroll. It
  never leaves a sheet with fewer. Locking a problem changes nothing else.
- Proved: changing a block keeps its locked problems that have the new traits, as many as there's room
  for after its typed ones.
- Proved: adding, changing, moving or removing a block keeps the other blocks' problems and locks. The
  exception is a dealt copy of a problem that's newly typed, here or in an added file.
- Only tested: that a reroll does change the unlocked problems, and that a new count keeps the unlocked
  ones that fit, in order, however it's entered.

**The page asks before it loses a locked or a typed problem.**
- Proved: it goes ahead with a change only if it found no such loss, or the teacher said yes. The lock
  button, a typed problem's Remove button, Undo and Redo don't ask.
- Proved: the check finds every loss, where a lock counts as kept if its problem is still locked on as
  many versions. So opening a file can move a lock to another letter without asking.
- Only tested: that the check starts from the worksheet that's showing, and that the page also asks
  about the locks of a file that's being added.

**A block has as many problems as it asks for, or says that it can't find enough.**
- Proved: no block has more than its count. After any change, a block is short only if all that it
  could have are already on that sheet. It has a notice exactly when it's short on some version.
- Only tested: the count of different problems on a block's card. That's compared with trying every
  number, at sizes where that's possible.

**No version is dealt another's problem while an unused one would do.**
- Proved: a newly dealt problem is on another version too only if all that its block could have are in
  use. This doesn't cover rerolling a single problem, or the problems that a file brings with it.
- Only tested: when rerolling a single problem may share, and that a reroll takes unused problems
  before those that it's replacing.

**A block says that it shares problems exactly when it does.**
- Proved: a block is found to share exactly when one of its dealt problems is on another version too,
  and each such problem is counted once. Its example is found to give an answer away exactly when
  that's a question on another version.
- Only tested: that the example meant is the one on the paper.

**A version keeps its letter.**
- Proved: versions are in the order of their letters, and no two have the same one. Rerolls, locks and
  changes to blocks keep every letter. A new version takes the earliest free letter. Adding or
  removing one leaves the others' letters, problems and locks as they were.
- Only tested: which version is shown.

**A file opens with all of its locked and typed problems, or is refused.**
- Proved: a file that opens has all of its typed problems, and each locked one under the same letter.
  If no block is over its count, it keeps every problem. The same goes for what the browser saved.
- Proved: a file in the right format is refused exactly when a problem lacks its block's traits or
  repeats on a sheet, a block has over 30, or a letter comes twice.
- Only tested: reading the format itself, which includes refusing a letter outside A to F. Also that
  files from earlier builds open, and that a huge one is refused quickly.

**All of a file's blocks are added, with the traits that they had, or nothing changes.**
- Proved: they come after the worksheet's own, in order, with all their settings and typed problems.
  A file that would open is refused only if it has no blocks, would make over 12, or has a typed
  problem that's typed here too. The worksheet is then as it was.
- Proved: each version takes the problems and locks of the file's version with its letter, in the
  right blocks. A dealt one that the version has already is left out, and so is its lock.
- Only tested: that one Undo gives back exactly the worksheet that there was, and that the title,
  squares, grid lines and shown version stay.

**There's the right room for working.**
- Proved: each of a version's problems is laid out once, in order, and numbered from 1. Its room holds
  its working and its spare rows, and is the same size throughout its block. Rooms are between the
  margins and clear of each other. No page is overfilled, or ends while the next row would fit.
- Only tested: that a room is no larger than its block needs, and that a title and an instruction fit.
  The proofs count squares, so that a page fits A4 and Letter is only tested too, as is that no message
  changes what's printed.

**Only the key gives answers away.**
- Proved: the key shows all of the working. Pupils see only the parts that are labeled as the question,
  except in the first problem of a block that asks for an example.
- Only tested: that no step or answer is labeled as part of the question.

**Undo takes back the latest change and Redo restores it, by button or by keys.**
- Only tested, in Chromium: the keys from each field, menu and control that Tab reaches, and that they
  leave the worksheet alone in text that's begun and under a question.

**While the latest change couldn't be saved, the page says so.**
- Only tested: for nine kinds of change with storage full, and for a lock with site data blocked.

### Where the proofs stop

- **The page itself is only tested.** That's every control, all that's drawn or printed, the focus,
  saving, Undo and Redo, and what the page passes to the proved code. It includes showing each notice,
  and the words and numbers in every message.
- **The order of a block's dealt problems** is only tested after a block is changed or removed, a
  problem is typed, or a file is added. The proofs say which problems stay, and not where.
- **Asking first** is proved of changes that go through `commit` in editor.stet. All but Undo and Redo
  do, but no proof says that they must.
- **That dealing and laying out always finish, and never panic,** is only tested. An index or a sum
  that isn't proved safe is checked at run time. `stet prove` also lists three functions that it
  assumes to return: `working.of`, `after_adding` and `after_subtracting`.
- **Three things have only been tried by hand:** a real crash of the browser, the browser's own Undo
  command, and that Open and "Add blocks from a file…" each lead to the right file field.

## What the owner has decided

- **A version keeps its letter** for as long as it exists. A new one takes the earliest free letter
  from A to F, and is shown. After a removal the next letter is shown, or else the last. Tabs and
  printed pages go in the order of the letters.
- **Sharing gets a notice.** A block has one exactly when one of its dealt problems, on any version, is
  also on another, in any block and either way round. It counts each such problem once, and adds a warning
  if the block's worked example is a question for pupils on another version. The Print options warn
  too, but printing is allowed, and no notice goes on the paper.
- **A file or a saved worksheet is damaged** if it has more than 30 problems in one block of one
  version, gives a letter twice, or gives one outside A to F. One with no letters is lettered from A.
- **A file's versions may be in any order.** One with no letter takes that of its place in the file,
  so the file is damaged if another version gives that letter.
- **A problem can be typed** if a card can set its traits, even if it's never dealt, like 125 ÷ 10 or
  2/4 + 1/3. The number 0, dividing by 1, a difference that isn't positive, a dividend below its
  divisor and a thirteenth block are refused. A refusal says why, keeps the text and changes nothing.
- **"More like this" starts a block with all of the problem's traits.** For fractions, "No larger
  than" is the smallest that admits it and gives at least 15 different problems, or else 12.
- **Typed problems belong to their block.** They come first in it, in the order typed, on every
  version, and count toward its count. They can't be rerolled or locked, are marked only on the
  screen, and don't count as shared. One is refused if it lacks the block's traits, or is already
  typed in any block, either way round. A file is damaged if one lacks its traits or repeats.
- **In a full block, a typed problem displaces** each version's last unlocked dealt problem. If some
  version has none, the count goes up by one instead, or at 30 it's refused.
- **A block doesn't give up its problems** to a narrower one, since changing one block shouldn't
  change another. The one exception is a dealt copy of a problem that's typed, which gives way. If the
  copy is locked, the page asks first.
- **Any change that would drop a typed problem asks first,** apart from its own Remove button, and
  counts it once however many versions there are. A lower count drops unlocked problems, then locked
  ones, then the latest typed.
- **New worksheet and Open a file ask only about locked and typed problems.** Undo brings back the rest.
- **A new block of 6 starts with 5 if five fit across,** so that none is left alone on a row. That
  goes by the size of squares when the block is added.
- **A typed number is refused unless it would be printed with the same digits,** so 007 is. So is a
  fraction with a space in it. With no other sign, the middle slash divides, as in 3/4/2/5.
- **An en dash or an em dash is read as minus,** and a no-break space (U+00A0 or U+202F) or a thin one
  (U+2009) as a plain space. The paper prints the usual minus sign.
- **A card counts only the problems that can be dealt,** and so does the 15 for "No larger than". The
  card for 2/4 × 1/4 therefore counts 0, and strikes out its own choices.
- **A block is full or not on each version,** once any copy of the typed problem has given way. So a
  version that's short takes a typed problem without losing one or raising the count.
- **A file's typed problems count toward the 30 in a block,** and like locked ones they raise a count
  that's too low.
- **"Add blocks from a file…" reads a file as Open does,** and puts its blocks after the worksheet's
  own, in order, with all their settings and typed problems. The title, squares, grid lines and
  versions stay, and so does the version that's shown. The paper scrolls to the first added block.
- **An added block brings its problems and locks** from the file's version with the same letter. A
  version whose letter the file lacks is dealt its own, and the file's other versions are ignored,
  without asking.
- **All of a file's blocks are added, as one step of Undo, or nothing changes** and the page says why.
  A damaged file is refused, and so is one that has no blocks or would make more than 12.
- **The first block that's added from a file has its card opened,** as a new one does.
- **If an added file has a problem that the worksheet has too,** either way round, these apply, with no
  further message:
  - If both have it typed, the whole file is refused, naming the block that has it.
  - If one has it typed, the dealt copy gives way, as it does to any typed problem.
  - If both have it dealt on the same version, the worksheet's block keeps it.
  - A block that loses a copy keeps the rest in order, and is dealt another after them.
  - If the copy that gives way is locked, the page asks first, even if it's the file's. It doesn't ask
    if the copy that stays is locked too.
  - If they have it dealt on different versions, both stay, and the blocks say that they share it.
- **Open may move a lock to another letter** without asking.
- **If two tabs save in the same instant,** the later one wins, and the other's change is lost without
  a message, even if it's a lock.
- **2/4 + 1/4 doesn't repeat 1/2 + 1/4,** since the working differs.
- **A typed problem's refusal stays** until the text is edited or tried again.
- **A new count keeps every problem that fits,** however it's entered, and is one step of Undo.
- **Ctrl+Z does what Undo does,** and Ctrl+Shift+Z and Ctrl+Y what Redo does, wherever the focus is.
  They never change the worksheet from a problem or a count that's begun and not yet entered, or while
  the page is asking a question.
- **While the latest save has failed, the page says so** among the notices above the paper. That can't
  be dismissed, and goes when a save works.
- **No message on the screen changes what's printed.**
- **An unreadable save isn't offered as a file.** The page warns, and shows the sample.

## What the brief left open

- A sheet is one version. Versions avoid each other's problems while there are others to use, and
  a lock belongs to one version.
- A problem that's dealt ends up on another version too, even turned round, only if all with its
  block's traits are then in use. Sharing is better than a short block. Problems that a change
  doesn't deal stay as they are, even if shared, and so do a saved worksheet's.
- A reroll takes unused problems first. Once those run out, a reroll of a block or of everything may
  keep, or deal again, the ones that it was replacing. A single problem's reroll takes another
  version's instead, though that leaves its old one unused.
- New traits deal new problems, but keep a typed or a locked one that has them. If a change would drop a locked
  problem, such as other traits, removing its block, a new worksheet or a file that doesn't have it
  locked, the page asks first.
- A count is typed, and takes effect at Enter or when its field is left, though not for another window.
  Anything but a whole number from 1 to 30 is refused with a message, and the field shows the block's
  count again.
- The keys for Undo and Redo do nothing in text that's begun. A problem is begun while its field has
  any text, even if that was refused, and a count from the first key until it's entered. Undo in the
  browser's own menus does what Ctrl+Z does.
- A reroll leaves a problem as it is if there's no other. If nothing changed at all, the page says
  that the problems are typed or locked, or that all with their traits are in use.
- When blocks compete for a few problems, the one that has them keeps them. A block that has none is
  left off the paper. A short block's notice is about the version that's showing, or if that one is
  full, it names the first that's short.
- If a file or a saved worksheet has more problems in a block than it asks for, but at most 30, the
  last unlocked ones are dropped as it's read. If more than its count are locked, the count goes up to
  keep them. Any problems that it lacks are dealt.
- A file keeps a typed problem if any of its blocks has it typed, the same way round.
- A problem that's both typed already and lacks a block's traits is refused as already typed.
- A block that gives up a copy to "More like this" is dealt another before the new block is dealt any.
- A carry out of the last column counts. A borrow is across zero when a 0 on top has to lend, so
  503 − 278 is and 530 − 218 isn't. A zero at the end of a quotient counts as a zero in it.
- An answer needs simplifying if it isn't in lowest terms as it first comes out: over the least common
  denominator, or multiplied straight across. So 4/4 does, and it isn't over one.
- Some problems are never made or counted: a difference of 0, dividing by 1 or 10, and a long
  division whose quotient is 1. Fractions are proper, and in lowest terms unless they're added or
  subtracted over the same denominator.
- A block's problems all get the room that its longest working needs, so one box's size gives nothing
  away. The methods are the usual American ones, with carries on top and a remainder written as R 3.
- A worksheet has up to 12 blocks of 30 problems, in 6 versions. Sums and differences have two numbers
  of up to 6 digits, dividends have up to 5, and denominators go up to 12.

## The code

It's all in site/src. The first four folders have no vars or views, and the longer lemmas are in
search/proofs/ and paper/proofs/.

| | |
|-|-|
| arithmetic/ | The written methods, what each trait means, and reading a typed problem |
| search/ | Constructing, counting and dealing the problems that have some traits |
| worksheet/ | Blocks, sheets and versions, whose types carry the rules, typed problems, adding a file's blocks, and what versions share |
| paper/ | A solution's marks, the room that they need, and page breaks |
| editor.stet | The page's state, its saving and its history |
| views/ | What's drawn |

test/printing.mjs counts the sheets that Chromium really prints, with site data blocked.

It uses Stet's look, icons, extra/sortable, extra/undo, and the dialog, menus, shortcuts, tabs, toasts
and tooltips. It leaves out extra/panes, since the sidebar has one useful width and stacks on a phone;
extra/zoomable, since the paper is scrolled and clicked, and not panned; uploads, since a file is
read at once and sent nowhere; and the combobox, since a count is quicker to type than to find among 30.
