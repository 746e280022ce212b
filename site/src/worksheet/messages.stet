// The notices, refusals, news and questions that the page has for the teacher, each worded in full.
// The reasons why text isn't a problem are beside the reader, in arithmetic/typing.stet.
import ../arithmetic/problem { Problem, Recipe }
import ../search/pool { Pool }
import ./block { Block }
import ./overlap { Overlap }
import ./wording
import ./worksheet { Obstacle, Refusal, Worksheet }

pub const unsaved =
  "Your changes couldn’t be saved on this device. Use “Save as a file” to keep them."

pub const unreadable_save = "Your saved worksheet couldn’t be read, so this is the sample."
pub const changed_meanwhile = "Another tab changed the worksheet. Please try again."
pub const damaged_file = "That file isn’t a worksheet from this page, or it’s damaged."
pub const not_a_count = "A block can have from 1 to {block.most_problems} problems."
pub const started_afresh = "Here’s a blank worksheet. Undo brings back the last one."
pub const opened = "The worksheet is open. Undo brings back the last one."

// What a block says if it has fewer problems than it asks for, on any version.
pub fn shortage(asked: Block, made: Worksheet, shown_index: Int) -> Text? {
  claim (result is not none)
    == any it in made.sheets { asked.typed.size + it.count_in(asked.id) < asked.count }

  first_short = try made.sheets.first_where(it => it.shortfall(asked) > 0)
  is_shown = made.sheets[shown_index].shortfall(asked) > 0
  short = if is_shown { made.sheets[shown_index] } else { first_short }
  found = short.entries_of(asked).size

  // A typed problem may be one that's never made, and so isn't in the pool.
  variety = Pool(asked.recipe).variety() + asked.typed.count(it => not it.is_worth_asking())
  reason = if variety == 0 {
    "No problem has all these traits, so loosen one."
  } else if variety <= found {
    "There are no more with these traits."
  } else {
    "Other blocks have the rest of those with these traits."
  }

  whose = if is_shown { "" } else { " for {wording.version_name(short.letter)}" }
  "Found {found} of {asked.count.with_noun("problem", "problems")}{whose}. {reason}"
}

// What a block says if some of its problems are on more than one version.
pub fn sharing(found: Overlap) -> Text {
  subject = found.problems.size.with_noun("problem is", "problems are")
  warning = if found.gives_answer_away { " A worked example gives an answer away." } else { "" }
  "{subject} on more than one version.{warning}"
}

// Why a reroll left the worksheet as it was.
pub fn nothing_changed(made: Worksheet) -> Text {
  held = if made.blocks.any(it => not it.typed.is_empty()) { "typed or locked" } else { "locked" }
  "Nothing changed. These problems are {held}, or every one with their traits is already in use."
}

// Why a problem can't be typed in a block that has this recipe.
pub fn refusal(why: Refusal, wanted: Problem, recipe: Recipe) -> Text {
  match why {
    :already_typed(place) => "Block {place + 1} already has {wanted.question()}."
    :lacks_traits =>
      "{wanted.question()} lacks this block’s trait “{wording.lacked(recipe, wanted)}”."
    :block_is_full => "A block holds up to {block.most_problems} problems, and a version has only typed or locked ones."
    :too_many_blocks =>
      "There’s no room for another, since {worksheet.most_blocks} blocks is the most."
  }
}

// Why a file's blocks can't be added.
pub fn obstacle(why: Obstacle) -> Text {
  match why {
    :no_blocks => "That worksheet has no blocks to add."
    :too_many(total) => "That would make {total} blocks, and {worksheet.most_blocks} is the most."
    :typed_in_both(place, it) => "Block {place + 1} already has {it.question()}. It’s typed in the file too, so nothing was added."
  }
}

pub fn added_blocks(count: Int) -> Text {
  "Added {count.with_noun("block", "blocks")}. Undo takes {it_or_them(count)} away."
}

fn it_or_them(count: Int) -> Str {
  if count == 1 { "it" } else { "them" }
}

// The kinds of change that lose problems for different reasons. Typing one can only cost the locks
// on its copies.
pub type Cause = typing | joining(file: Worksheet) | other

// How many of the worksheet's locked and typed problems a change would lose, and how many locked
// ones it would leave out of a file that's being added.
pub data Loss { locked: Size, typed: Size, left_out: Size }

pub data Question { heading: Text, reason: Text }

// What the page asks before a change that loses some.
pub fn discarding(loss: Loss, cause: Cause) -> Question {
  locked = loss.locked + loss.left_out
  total = locked + loss.typed
  kind = if loss.typed == 0 { "locked" } else if locked == 0 { "typed" } else { "typed or locked" }
  them = it_or_them(total)
  reason = match cause {
    :typing => "The one that you typed would replace {them}."
    :joining(_) if loss.left_out == 0 => "What’s typed in the file would replace {them}."
    :joining(_) if loss.locked == 0 =>
      "No problem can be on a sheet twice, so the file’s blocks would come without {them}."
    :joining(_) => "No problem can be on a sheet twice, so there’s no place for {them}."
    :other => "This change leaves no place for {them}."
  }

  Question { heading: "Discard {total.with_noun("{kind} problem", "{kind} problems")}?", reason }
}
