// What someone has typed in the shelf's search or the log's.
import text_search

// What a match has to have, in lower case. People type what they see, as in "Lot A1 · Bottle 12",
// so the labels are left out, and a bottle stays in one piece with its number.
pub fn terms(search: Str) -> List<Text> {
  var found = List<Text>()
  for word in text_search.fold(search).words() {
    if word is "lot" | "·" { continue }
    if found.last() == "bottle" and word.parse_digits(10) is not none {
      found[found.size - 1].add(" {word}")
    } else {
      found.push(word)
    }
  }

  // Otherwise a word that's repeated would be looked for again in each line of the log.
  Set.of(found).into_list()
}

expect terms(" Lot 1 · Bottle\u{a0}1 ") == ["1", "bottle 1"] and terms("") == []
expect terms("bottle broke, BOTTLE 12 broke,") == ["bottle", "broke,", "bottle 12"]
