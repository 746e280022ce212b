import ../arithmetic/typing
import ./presets { Kind, Trouble }

test "a refusal names a trait that the problem lacks" {
  like = choices.recipe_like(typing.parse("503 − 278"))
  for (recipe, text, named) in [
    (like, "532 − 278", "borrowing across zero"),
    (like, "5003 − 278", "3-digit − 3-digit"),
    (like, "583 − 278", "2 borrows"),
    (like, "503 + 278", "subtraction"),
    (Kind.subtraction.recipe(), "583 − 278", "borrowing across zero"),
    (Kind.division.recipe(), "825 ÷ 4", "no remainder"),
    (Kind.fractions.recipe(), "1 + 2", "fractions"),
    (Kind.fractions.recipe(), "1/2 × 1/3", "Add"),
    (Kind.fractions.recipe(), "1/2 + 1/9", "unrelated denominators up to 8"),
    (Kind.fractions.recipe(), "1/2 + 1/4", "unrelated denominators up to 8"),
    (Trouble.dividing_fractions.recipe(), "1/2 ÷ 1/9", "denominators up to 8"),
    (Trouble.mixed_numbers.recipe(), "1/2 + 1/4", "answer over 1"),
  ] {
    expect lacked(recipe, typing.parse(text)) == named
  }
}

test "a problem that a block doesn't admit always lacks a trait in its summary" (
  model: Problem,
  wanted: Problem,
) {
  if not model.fits_a_card() or not wanted.fits_a_card() { return }

  // These are one choice away from admitting one problem or the other.
  for near in [model, wanted] {
    for offered in choices.traits_of(choices.recipe_like(near)).flat_map(it => it.choices) {
      if offered.recipe.admits(wanted) { continue }
      named = lacked(offered.recipe, wanted)
      expect summary(offered.recipe).contains(named)
        or named == presets.kind_of(offered.recipe).label.lower_ascii()
    }
  }
}
