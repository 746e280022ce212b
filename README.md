# Arithmetic Worksheet Builder

A page for making practice sheets on exactly what a class found hard. It has blocks for column
addition, subtraction, long division and fractions. Each block constructs problems with the traits
that you set, such as two carries or borrowing across zero, and leaves as much squared paper as their
written solutions take.

It's written in Stet, and runs in the browser with no server. Stet's pages are experimental, and this
one has only been tried in Chromium.

## Using it

1. **Add a block.** Click a tile, drag one onto the paper, or pick from "What did they find hard?".
2. **Set its traits.** Its card says how many different problems have them, and strikes out the
   choices that would leave none. It can also work its first problem as an example.
3. **Reroll or lock** a problem with the buttons above it. You can reroll a block, or everything.
4. **Add versions,** which have the same blocks and their own problems, and look at each worked key.
5. **Print** the versions and their keys, on A4 or Letter.

The browser keeps your worksheet, and the File menu saves or opens one. Undo goes back 100 changes.

    stet run --watch                  # serves the page, and needs Node 22.15 or later
    stet prove --thorough
    stet test --thorough --scripts
    stet release                      # writes the site to site/dist

## The rules that it keeps

| Rule | Proved | Only tested |
|-|-|-|
| Every problem has the traits that its block asks for. | A worksheet can't hold a problem that fails its block's check of traits. That check's counts of carries and borrows agree with a second method, by digit sums. | That the check means what each trait's name says, and that each button sets its trait. |
| Every answer is exact. | The columns' digits make the sum or the difference. Long division's digits and its remainder make the dividend, and that remainder is less than the divisor. A fraction's answer is exact and in lowest terms. | Writing those digits and steps in the right squares, and drawing them. |
| No problem repeats on a sheet. | No version holds the same problem twice, even in different blocks. | That a sum or a product that's turned round, as 58 + 27 is of 27 + 58, is seen as the same. |
| No version is dealt another's problem while an unused one would do. | The set that tracks the problems in use treats two as the same exactly when a sheet does. Swapping out shared problems leaves the locked ones, and those that a block already had if it wasn't rerolled. | The rule itself, after each of a run of random changes. Also that a reroll takes unused problems first, that avoiding other versions leaves no block short, and that a change swaps only what it dealt. |
| A block that can't find enough says so. | A block has a notice exactly when it has fewer problems than it asks for. | That the notice is shown, with the right reason, and that a block is short only when no more can be made. The constructions of whole-number problems are compared with trying every number, at sizes where that's possible. |
| Locked problems survive every reroll. | After any reroll, each locked problem is in its place and still locked, and no sheet has fewer problems. | That a reroll changes the unlocked problems that it's meant to, and no others. |
| There's the right room for working. | The room that's worked out for some marks is the smallest that holds them all. Breaking rows into pages keeps them all in order, and overfills no page if each row fits on one. A pupil's problem shows only the marks that are labeled as given, unless it's an example. | Collecting and labeling those marks, that each row does fit, and the printed sizes. |

A saved worksheet or a file is checked for traits and repeats as it's read, and refused if it fails.
All that's drawn, and every control, is only tested.

## What the brief left open

- A sheet is one version. Versions avoid each other's problems while there are others to use, and
  a lock belongs to one version.
- A problem that's dealt ends up on another version too, even turned round, only if all with its
  block's traits are then in use. Sharing is better than a short block, and gets no notice. Problems
  that a change doesn't deal stay as they are, even if shared, and so do a saved worksheet's.
- A reroll takes unused problems first. Once those run out, a reroll of a block or of everything may
  keep, or deal again, the ones that it was replacing. A single problem's reroll takes another
  version's instead, though that leaves its old one unused.
- New traits deal new problems, but keep a locked one that has them. If a change would drop a locked
  problem, such as other traits or removing its block, the page asks first.
- A reroll leaves a problem as it is if there's no other. If nothing changed at all, the page says
  that the problems are locked, or that all with their traits are in use.
- When blocks compete for a few problems, the one that has them keeps them. A block that has none is
  left off the paper.
- A carry out of the last column counts. A borrow is across zero when a 0 on top has to lend, so
  503 − 278 is and 530 − 218 isn't. A zero at the end of a quotient counts as a zero in it.
- Some problems are never made or counted: a difference of 0, dividing by 1 or 10, and a long
  division whose quotient is 1. Fractions are proper, and in lowest terms unless they're added or
  subtracted over the same denominator.
- A block's problems all get the room that its longest working needs, so one box's size gives nothing
  away. The methods are the usual American ones, with carries on top and a remainder written as R 3.
- A worksheet has up to 12 blocks of 30 problems, in 6 versions. Sums and differences have two numbers
  of up to 6 digits, dividends have up to 5, and denominators go up to 12.

## The code

It's all in site/src. The first four folders have no vars or views.

| | |
|-|-|
| arithmetic/ | The written methods, and what each trait means |
| search/ | Constructing, counting and dealing the problems that have some traits |
| worksheet/ | Blocks, sheets and versions, whose types carry the rules |
| paper/ | A solution's marks, the room that they need, and page breaks |
| editor.stet | The page's state, its saving and its history |
| views/ | What's drawn |

It uses Stet's look, icons, extra/sortable, extra/undo, and the dialog, menus, shortcuts, tabs, toasts
and tooltips. It leaves out extra/panes, since the sidebar has one useful width and stacks on a phone;
extra/zoomable, since the paper is scrolled and clicked, and not panned; and uploads, since a file is
read at once and sent nowhere.
