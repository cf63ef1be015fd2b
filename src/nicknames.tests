import ./name_matching
import ./names

fn are_matched(a: Str, b: Str) -> Bool {
  [first, second] = [a, b].filter_map(given => names.parse("{given} Smith"))
    else panic("the tests' names are readable")
  name_matching.compare(first, second) is :same | :nickname | :typo
}

// Lists the typos that count in full in a given name: each doubled letter, and each swap.
fn slips(word: Str) -> List<Text> {
  var found = List<Text>()
  for at in 1..=word.size {
    found.push("{word[..at]}{word[at - 1..]}")
    if at < word.size {
      found.push("{word[..at - 1]}{word[at..=at]}{word[at - 1..at]}{word[at + 1..]}")
    }
  }

  found
}

test "no nickname matches a mistyped name unless it matches the name" {
  for form, meanings in full_names_by_form {
    for full in meanings {
      if slips(full).any(slip => are_matched(form, slip)) { expect are_matched(form, full) }
    }
  }
}
