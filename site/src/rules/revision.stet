// Another tab may save while a form is open, so a form saves only what was changed in it. These
// take a field as it is `now`, as it was when the form `opened`, and as it's been `entered`.

pub fn revised<T: Equal + Copy + Owned>(now: T, opened: T, entered: T) -> T {
  if entered == opened { copy now } else { copy entered }
}

// The form adds and removes items, and leaves the rest to the other tab.
pub fn revised_list<T: Equal + Copy + Owned>(now: [T], opened: [T], entered: [T]) -> List<T> {
  claim every item in now + entered {
    result.has(item)
      == if entered.has(item) == opened.has(item) { now.has(item) } else { entered.has(item) }
  }

  claim every item in result { now.has(item) or entered.has(item) }

  if entered == opened { return copy now }
  entered.filter(it => now.has(it) or not opened.has(it))
    + now.filter(it => not opened.has(it) and not entered.has(it))
}

test "with no other tab, a list is saved as it was entered" (opened: List<u8>, entered: List<u8>) {
  expect revised_list(opened, opened, entered) == entered
}
