// The words that describe a block, for pupils and for the teacher.
import ../arithmetic/fractions { Denominators }
import ../arithmetic/problem { Problem, Recipe }
import ../search/pool { Pool }
import ./block { Block }
import ./choices
import ./overlap { Overlap }
import ./presets
import ./sheet { Sheet }
import ./worksheet { Obstacle, Refusal, Worksheet }

pub fn version_name(version: Sheet) -> Text { "Version {version.letter.label}" }

pub fn instruction(asked: Block) -> Text {
  if asked.instruction.is_blank() { usual_instruction(asked.recipe) } else { asked.instruction }
}

pub fn usual_instruction(recipe: Recipe) -> Text {
  match recipe {
    :addition(_) => "Add. Show any carrying."
    :subtraction(_) => "Subtract. Show any borrowing."
    :division(traits) if traits.remainder == false => "Divide. Show every step."
    :division(_) => "Divide. Show every step, and any remainder."
    :fractions(traits) => "{traits.operation.verb}. Give each answer in its simplest form."
  }
}

// The traits in a few words, leaving out those that are left to chance.
pub fn summary(recipe: Recipe) -> Text {
  phrases(recipe).filter(part => not part.is_empty()).join(", ")
}

// A trait that's left to chance has an empty one.
fn phrases(recipe: Recipe) -> List<Text> {
  match recipe {
    :addition(traits) => [
      "{traits.top_digits}-digit + {traits.bottom_digits}-digit",
      how_many(traits.carries, "carry", "carries"),
    ]
    :subtraction(traits) => [
      "{traits.top_digits}-digit − {traits.bottom_digits}-digit",
      how_many(traits.borrows, "borrow", "borrows"),
      either(traits.across_zero, "borrowing across zero", "not across zero"),
    ]
    :division(traits) => [
      "{traits.dividend_digits}-digit ÷ {traits.divisor_digits}-digit",
      either(traits.remainder, "with a remainder", "no remainder"),
      either(traits.zero_in_quotient, "zero in the quotient", "no zero in the quotient"),
    ]
    :fractions(traits) => [
      traits.operation.verb,
      "{denominators(traits.denominators)} up to {traits.largest_denominator}",
      either(traits.simplifying, "needs simplifying", "no simplifying"),
      either(traits.over_one, "answer over 1", "answer at most 1"),
    ]
  }
}

fn how_many(wanted: Int?, one: Str, many: Str) -> Text {
  count = wanted else return ""
  if count == 0 { "no {many}" } else { count.with_noun(one, many) }
}

fn either(wanted: Bool?, yes: Str, no: Str) -> Text {
  is_wanted = wanted else return ""
  if is_wanted { yes } else { no }
}

table denominators(wanted: Denominators?) -> Str {
  none             => "denominators"
  some(:same)      => "same denominator"
  some(:related)   => "related denominators"
  some(:unrelated) => "unrelated denominators"
}

// What a block says if it has fewer problems than it asks for, on any version.
pub fn shortage(asked: Block, made: Worksheet, showing: Int) -> Text? {
  claim (result is not none)
    == any it in made.sheets { asked.typed.size + it.count_in(asked.id) < asked.count }

  first_short = try made.sheets.find_where(it => it.shortfall(asked) > 0)
  version = if made.sheets[showing].shortfall(asked) > 0 { showing } else { first_short }
  found = made.sheets[version].entries_of(asked).size

  // A typed problem may be one that's never made, and so isn't in the pool.
  variety = Pool(asked.recipe).variety() + asked.typed.count(it => not it.is_worth_asking())
  reason = if variety == 0 {
    "No problem has all these traits, so loosen one."
  } else if variety <= found {
    "There are no more with these traits."
  } else {
    "Other blocks have the rest of those with these traits."
  }

  whose = if version == showing { "" } else { " for {version_name(made.sheets[version])}" }
  "Found {found} of {asked.count.with_noun("problem", "problems")}{whose}. {reason}"
}

// What a block says if some of its problems are on more than one version.
pub fn sharing(found: Overlap) -> Text {
  subject = found.problems.size.with_noun("problem is", "problems are")
  warning = if found.gives_answer_away { " A worked example gives an answer away." } else { "" }
  "{subject} on more than one version.{warning}"
}

// Why a problem can't be typed in a block that has this recipe.
pub fn refusal(why: Refusal, wanted: Problem, recipe: Recipe) -> Text {
  match why {
    :already_typed(place) => "Block {place + 1} already has {wanted.question()}."
    :lacks_traits => "{wanted.question()} lacks this block’s trait “{lacked(recipe, wanted)}”."
    :block_is_full => "A block holds up to {block.most_problems} problems, and a version has only typed or locked ones."
    :too_many_blocks =>
      "There’s no room for another, since {worksheet.most_blocks} blocks is the most."
  }
}

// The first of the recipe's traits that the problem doesn't have.
fn lacked(recipe: Recipe, wanted: Problem) -> Text {
  var own = choices.recipe_like(wanted)
  if presets.kind_of(own) != presets.kind_of(recipe) {
    return presets.kind_of(recipe).label.lower_ascii()
  }

  // One phrase has both traits of the denominators, so make it differ only where they fall short.
  if (recipe, wanted) is (:fractions(asked), :fractions(it)) and edit own is :fractions(has) {
    has.largest_denominator = max(asked.largest_denominator, max(it.left.bottom, it.right.bottom))
    if asked.denominators is none { has.denominators = none }
  }

  own_phrases = phrases(own)
  phrases(recipe).first_where(it => not it.is_empty() and not own_phrases.has(it))
    else panic("it has every trait")
}

// Why a file's blocks can't be added.
pub fn obstacle(why: Obstacle) -> Text {
  match why {
    :no_blocks => "That worksheet has no blocks to add."
    :too_many(total) => "That would make {total} blocks, and {worksheet.most_blocks} is the most."
    :typed_in_both(place, it) => "Block {place + 1} already has {it.question()}. It’s typed in the file too, so nothing was added."
  }
}

pub fn added_blocks(count: Int) -> Text {
  "Added {count.with_noun("block", "blocks")}. Undo takes {if count == 1 { "it" } else { "them" }} away."
}

// Why adding a file's blocks would drop locked problems. It's followed by "it" or "them".
pub table repeating(on_worksheet: Size, in_file: Size) -> Str {
  _ | 0 => "What’s typed in the file would replace"
  0 | _ => "No problem can be on a sheet twice, so the file’s blocks would come without"
  _ | _ => "No problem can be on a sheet twice, so there’s no place for"
}

// What the page asks before a change that drops locked or typed problems.
pub fn discarding(locked: Int, typed: Int) -> Text {
  kind = if typed == 0 { "locked" } else if locked == 0 { "typed" } else { "typed or locked" }
  "Discard {(locked + typed).with_noun("{kind} problem", "{kind} problems")}?"
}
