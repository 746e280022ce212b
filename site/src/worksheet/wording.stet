// The words that describe a block, for pupils and for the teacher.
import ../arithmetic/fractions { Denominators }
import ../arithmetic/problem { Recipe }
import ../search/pool { Pool }
import ./block { Block }
import ./overlap { Overlap }
import ./sheet { Sheet }
import ./worksheet { Worksheet }

pub fn version_name(version: Sheet) -> Text { "Version {version.letter.label}" }

pub fn instruction(asked: Block) -> Text {
  if asked.instruction.is_blank() { usual_instruction(asked.recipe) } else { asked.instruction }
}

pub fn usual_instruction(recipe: Recipe) -> Text {
  match recipe {
    :addition(_) => "Add. Show any carrying."
    :subtraction(_) => "Subtract. Show any borrowing."
    :division(traits) if traits.remainder == false => "Divide. Show every step."
    :division(_) => "Divide. Show every step, and any remainder."
    :fractions(traits) => "{traits.operation.verb}. Give each answer in its simplest form."
  }
}

// The traits in a few words, leaving out those that are left to chance.
pub fn summary(recipe: Recipe) -> Text {
  parts: List<Text> = match recipe {
    :addition(traits) => [
      "{traits.top_digits}-digit + {traits.bottom_digits}-digit",
      how_many(traits.carries, "carry", "carries"),
    ]
    :subtraction(traits) => [
      "{traits.top_digits}-digit − {traits.bottom_digits}-digit",
      how_many(traits.borrows, "borrow", "borrows"),
      either(traits.across_zero, "borrowing across zero", "not across zero"),
    ]
    :division(traits) => [
      "{traits.dividend_digits}-digit ÷ {traits.divisor_digits}-digit",
      either(traits.remainder, "with a remainder", "no remainder"),
      either(traits.zero_in_quotient, "zero in the quotient", "no zero in the quotient"),
    ]
    :fractions(traits) => [
      traits.operation.verb,
      "{denominators(traits.denominators)} up to {traits.largest_denominator}",
      either(traits.simplifying, "needs simplifying", "no simplifying"),
      either(traits.over_one, "answer over 1", "answer at most 1"),
    ]
  }

  parts.filter(part => not part.is_empty()).join(", ")
}

fn how_many(wanted: Int?, one: Str, many: Str) -> Text {
  count = wanted else return ""
  if count == 0 { "no {many}" } else { count.with_noun(one, many) }
}

fn either(wanted: Bool?, yes: Str, no: Str) -> Text {
  is_wanted = wanted else return ""
  if is_wanted { yes } else { no }
}

table denominators(wanted: Denominators?) -> Str {
  none             => "denominators"
  some(:same)      => "same denominator"
  some(:related)   => "related denominators"
  some(:unrelated) => "unrelated denominators"
}

// What a block says if it has fewer problems than it asks for, on any version.
pub fn shortage(asked: Block, made: Worksheet, showing: Int) -> Text? {
  claim (result is not none) == any it in made.sheets { it.entries_of(asked).size < asked.count }

  first_short = try made.sheets.find_where(it => it.shortfall(asked) > 0)
  version = if made.sheets[showing].shortfall(asked) > 0 { showing } else { first_short }
  found = made.sheets[version].entries_of(asked).size

  // A typed problem may be one that's never made, and so isn't in the pool.
  variety = Pool(asked.recipe).variety() + asked.typed.count(it => not it.is_worth_asking())
  reason = if variety == 0 {
    "No problem has all these traits, so loosen one."
  } else if variety <= found {
    "There are no more with these traits."
  } else {
    "Other blocks have the rest of those with these traits."
  }

  whose = if version == showing { "" } else { " for {version_name(made.sheets[version])}" }
  "Found {found} of {asked.count.with_noun("problem", "problems")}{whose}. {reason}"
}

// What a block says if some of its problems are on more than one version.
pub fn sharing(found: Overlap) -> Text {
  subject = found.problems.size.with_noun("problem is", "problems are")
  warning = if found.gives_answer_away { " A worked example gives an answer away." } else { "" }
  "{subject} on more than one version.{warning}"
}
