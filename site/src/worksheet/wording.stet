// The words that describe a block or name a version, for pupils and for the teacher.
import ../arithmetic/fractions { Denominators }
import ../arithmetic/problem { Problem, Recipe }
import ./block { Block }
import ./choices
import ./presets
import ./sheet { Letter }

pub fn version_name(letter: Letter) -> Text { "Version {letter.label}" }

pub fn instruction(asked: Block) -> Text {
  if asked.instruction.is_blank() { usual_instruction(asked.recipe) } else { asked.instruction }
}

pub fn usual_instruction(recipe: Recipe) -> Text {
  match recipe {
    :addition(_) => "Add. Show any carrying."
    :subtraction(_) => "Subtract. Show any borrowing."
    :division(traits) if traits.remainder == false => "Divide. Show every step."
    :division(_) => "Divide. Show every step, and any remainder."
    :fractions(traits) => "{traits.operation.verb}. Give each answer in its simplest form."
  }
}

// The traits in a few words, leaving out those that are left to chance.
pub fn summary(recipe: Recipe) -> Text {
  phrases(recipe).filter(part => not part.is_empty()).join(", ")
}

// A trait that's left to chance has an empty one.
fn phrases(recipe: Recipe) -> List<Text> {
  match recipe {
    :addition(traits) => [
      "{traits.top_digits}-digit + {traits.bottom_digits}-digit",
      how_many(traits.carries, "carry", "carries"),
    ]
    :subtraction(traits) => [
      "{traits.top_digits}-digit − {traits.bottom_digits}-digit",
      how_many(traits.borrows, "borrow", "borrows"),
      either(traits.across_zero, "borrowing across zero", "not across zero"),
    ]
    :division(traits) => [
      "{traits.dividend_digits}-digit ÷ {traits.divisor_digits}-digit",
      either(traits.remainder, "with a remainder", "no remainder"),
      either(traits.zero_in_quotient, "zero in the quotient", "no zero in the quotient"),
    ]
    :fractions(traits) => [
      traits.operation.verb,
      "{denominators(traits.denominators)} up to {traits.largest_denominator}",
      either(traits.simplifying, "needs simplifying", "no simplifying"),
      either(traits.over_one, "answer over 1", "answer at most 1"),
    ]
  }
}

fn how_many(wanted: Int?, one: Str, many: Str) -> Text {
  count = wanted else return ""
  if count == 0 { "no {many}" } else { count.with_noun(one, many) }
}

fn either(wanted: Bool?, yes: Str, no: Str) -> Text {
  is_wanted = wanted else return ""
  if is_wanted { yes } else { no }
}

table denominators(wanted: Denominators?) -> Str {
  none             => "denominators"
  some(:same)      => "same denominator"
  some(:related)   => "related denominators"
  some(:unrelated) => "unrelated denominators"
}

// The first of the recipe's traits that the problem doesn't have.
pub fn lacked(recipe: Recipe, wanted: Problem) -> Text {
  var own = choices.recipe_like(wanted)
  if presets.kind_of(own) != presets.kind_of(recipe) {
    return presets.kind_of(recipe).label.lower_ascii()
  }

  // One phrase has both traits of the denominators, so make it differ only where they fall short.
  if (recipe, wanted) is (:fractions(asked), :fractions(it)) and edit own is :fractions(has) {
    has.largest_denominator = max(asked.largest_denominator, max(it.left.bottom, it.right.bottom))
    if asked.denominators is none { has.denominators = none }
  }

  own_phrases = phrases(own)
  phrases(recipe).first_where(it => not it.is_empty() and not own_phrases.has(it))
    else panic("it has every trait")
}
