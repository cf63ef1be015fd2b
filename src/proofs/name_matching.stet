// The lemmas about comparing names.

part of name_matching

// Two names are only ever compared one way round, so the other has to give the same answer.
pub proof fn compare_is_symmetric(a: Name, b: Name) {
  claim if compare(a, b) returns one and compare(b, a) returns other { one == other }

  any_spacing_is_symmetric(a, b)
}

proof fn any_spacing_is_symmetric(a: Name, b: Name) {
  claim if compare_in_any_spacing(a, b) returns one and compare_in_any_spacing(b, a) returns other {
    one == other
  }

  given_and_family_are_symmetric(a, b)
}

proof fn given_and_family_are_symmetric(a: Name, b: Name) {
  claim if compare_given_and_family(a, b) returns one
      and compare_given_and_family(b, a) returns other {
    one == other
  }

  given_is_symmetric(a.given, b.given)
}

proof fn given_is_symmetric(a: Str, b: Str) {
  claim if compare_given(a, b) returns one and compare_given(b, a) returns other { one == other }

  words.misspelling_is_symmetric(a, b)
}
