import ./samples { id }

// Each letter is an id.
fn ids_of(letters: Str) -> List<Id?> { letters.char_list().map(letter => some(id("{letter}"))) }

fn places(olds: Str, news: Str) -> List<Size?> { places_in(ids_of(news), ids_of(olds)) }

test places {
  "abc", "abc"   => [0, 1, 2]
  "abc", "xab"   => [1, 2, none]
  "ab", ""       => [none, none]
  "abah", "hdab" => [2, 3, none, 0]
  "aa", "baaa"   => [1, 2]
}
