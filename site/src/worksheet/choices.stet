// The traits that a teacher can set on a block. Each choice holds the whole recipe that it leads
// to, so one view can edit all four kinds, and can tell which choices would leave no problems.
import ../arithmetic/addition
import ../arithmetic/digits
import ../arithmetic/division
import ../arithmetic/fractions { Calculation, Denominators, Operation }
import ../arithmetic/problem { Problem, Recipe }
import ../arithmetic/subtraction
import ../search/pool { Pool }

pub data Choice { key label: Text, recipe: Recipe }
pub data Trait { key label: Text, choices: List<Choice>, hint: Text = "" }

pub fn traits_of(recipe: Recipe) -> List<Trait> {
  match recipe {
    :addition(now) => for_addition(now)
    :subtraction(now) => for_subtraction(now)
    :division(now) => for_division(now)
    :fractions(now) => for_fractions(now)
  }
}

fn for_addition(now: addition.Traits) -> List<Trait> {
  top = numbers(1, digits.most_digits, top_digits => :addition(addition.Traits {
    ..now,
    top_digits,
  }))

  bottom = numbers(1, digits.most_digits, bottom_digits => {
    :addition(addition.Traits { ..now, bottom_digits })
  })

  // The present choice is always offered, even if the numbers have become too short for it.
  most = max(max(now.top_digits, now.bottom_digits), now.carries else 0)
  carrying = counts(most, carries => :addition(addition.Traits { ..now, carries }))
  [
    Trait { label: "Digits on top", choices: top },
    Trait { label: "Digits below", choices: bottom },
    Trait {
      label: "Carries",
      choices: carrying,
      hint: "A carry out of the last column counts too.",
    },
  ]
}

// The bottom number can't be the longer, so each length takes the other along if it has to.
fn for_subtraction(now: subtraction.Traits) -> List<Trait> {
  top = numbers(1, digits.most_digits, top_digits => {
    bottom_digits = min(now.bottom_digits, top_digits)
    :subtraction(subtraction.Traits { ..now, top_digits, bottom_digits })
  })

  bottom = numbers(1, digits.most_digits, bottom_digits => {
    top_digits = max(now.top_digits, bottom_digits)
    :subtraction(subtraction.Traits { ..now, top_digits, bottom_digits })
  })

  most = max(now.top_digits - 1, now.borrows else 0)
  borrowing = counts(most, borrows => :subtraction(subtraction.Traits { ..now, borrows }))
  crossing = yes_or_no(across_zero => :subtraction(subtraction.Traits { ..now, across_zero }))
  [
    Trait { label: "Digits on top", choices: top },
    Trait { label: "Digits below", choices: bottom },
    Trait { label: "Borrows", choices: borrowing },
    Trait {
      label: "Across zero",
      choices: crossing,
      hint: "As in 503 − 278, which takes two borrows.",
    },
  ]
}

fn for_division(now: division.Traits) -> List<Trait> {
  (fewest, most) = (division.fewest_dividend_digits, division.most_dividend_digits)
  dividend = numbers(fewest, most, dividend_digits => {
    :division(division.Traits { ..now, dividend_digits })
  })

  divisor = numbers(1, division.most_divisor_digits, divisor_digits => {
    :division(division.Traits { ..now, divisor_digits })
  })

  leaving = yes_or_no(remainder => :division(division.Traits { ..now, remainder }))
  zeros = yes_or_no(zero_in_quotient => :division(division.Traits { ..now, zero_in_quotient }))
  [
    Trait { label: "Dividend digits", choices: dividend },
    Trait { label: "Divisor digits", choices: divisor },
    Trait { label: "Remainder", choices: leaving },
    Trait { label: "Zero in quotient", choices: zeros, hint: "As in 824 ÷ 4 = 206." },
  ]
}

const denominator_limits = [4, 6, 8, 10, fractions.largest_denominator]

const relations: List<(Text, Denominators?)> = [
  ("Any", none),
  ("Same", some(:same)),
  ("Related", some(:related)),
  ("Unrelated", some(:unrelated)),
]

fn for_fractions(now: fractions.Traits) -> List<Trait> {
  operations = Operation.all.map(operation => {
    choice(operation.sign, :fractions(fractions.Traits { ..now, operation }))
  })

  limits = denominator_limits.map(limit => {
    choice("{limit}", :fractions(fractions.Traits { ..now, largest_denominator: limit }))
  })

  relating = relations.map(((label, denominators)) => {
    choice(label, :fractions(fractions.Traits { ..now, denominators }))
  })

  reducing = yes_or_no(simplifying => :fractions(fractions.Traits { ..now, simplifying }))
  exceeding = yes_or_no(over_one => :fractions(fractions.Traits { ..now, over_one }))
  [
    Trait { label: "Operation", choices: operations },
    Trait {
      label: "Denominators",
      choices: relating,
      hint: "Related: one is a multiple of the other.",
    },
    Trait { label: "No larger than", choices: limits },
    Trait { label: "Simplifying", choices: reducing, hint: "As in 1/3 + 1/6 = 3/6 = 1/2." },
    Trait { label: "Answer over 1", choices: exceeding },
  ]
}

fn choice(label: Str, recipe: Recipe) -> Choice { Choice { label, recipe } }

fn numbers(least: Int, most: Int, recipe: fn(Int) -> Recipe) -> List<Choice> {
  List.filled_by(most - least + 1, at => choice("{least + at}", recipe(least + at)))
}

fn counts(most: Int, recipe: fn(Int?) -> Recipe) -> List<Choice> {
  [choice("Any", recipe(none))] + numbers(0, most, count => recipe(count))
}

fn yes_or_no(recipe: fn(Bool?) -> Recipe) -> List<Choice> {
  [choice("Any", recipe(none)), choice("Never", recipe(false)), choice("Always", recipe(true))]
}

spec fn leaves_nothing_to_chance(recipe: Recipe) -> Bool {
  match recipe {
    :addition(it) => it.carries is not none
    :subtraction(it) => it.borrows is not none and it.across_zero is not none
    :division(it) => it.remainder is not none and it.zero_in_quotient is not none
    :fractions(it) =>
      it.denominators is not none and it.simplifying is not none and it.over_one is not none
  }
}

// The choices that ask for all of a problem's traits.
pub fn recipe_like(model: Problem) -> Recipe {
  require model.fits_a_card()
  claim result.admits(model) and leaves_nothing_to_chance(result)

  match model {
    :addition(it) => :addition(addition.Traits {
      top_digits: digits.length(it.top),
      bottom_digits: digits.length(it.bottom),
      carries: it.carries(),
    })
    :subtraction(it) => :subtraction(subtraction.Traits {
      top_digits: digits.length(it.top),
      bottom_digits: digits.length(it.bottom),
      borrows: it.borrows(),
      across_zero: it.borrows_across_zero(),
    })
    :division(it) => :division(division.Traits {
      dividend_digits: digits.length(it.dividend),
      divisor_digits: digits.length(it.divisor),
      remainder: it.has_remainder(),
      zero_in_quotient: it.has_zero_in_quotient(),
    })
    :fractions(it) => :fractions(fractions_like(it))
  }
}

const enough_variety = 15

fn fractions_like(model: Calculation) -> fractions.Traits {
  widest = fractions.Traits {
    operation: model.operation,
    largest_denominator: fractions.largest_denominator,
    denominators: model.denominators(),
    simplifying: model.needs_simplifying(),
    over_one: model.is_over_one(),
  }

  for limit in denominator_limits {
    traits = fractions.Traits { ..widest, largest_denominator: limit }
    if traits.admit(model) and Pool(:fractions(traits)).variety() >= enough_variety {
      return traits
    }
  }

  widest
}
