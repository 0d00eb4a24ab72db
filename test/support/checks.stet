// Stops a script at a wrong answer, and says what was wrong.
import mutualfit { Shortlist }

pub fn check(rule: Str, holds: Bool) {
  if holds { return }
  Console.print("It isn't true that {rule}.")
  panic("wrong answer")
}

pub fn check_equal<T: Equal + Shown>(name: Str, found: T, expected: T) {
  if found == expected { return }
  Console.print("{name}: found {found}, but expected {expected}")
  panic("wrong answer")
}

// How many lists each person is on, if any.
pub fn appearances_in(lists: [Shortlist]) -> Map<Text, Int> {
  var appearances = Map<Text, Int>()
  for list in lists {
    for suggestion in list.suggestions { appearances.increment(suggestion.id) }
  }

  appearances
}
