// One character of each sort that Unicode's bidirectional algorithm (UAX #9) tells apart.
const letters: List<Char> = ['a', 'é', '李', '7', '(', ')', '-', '\u{301}', '\u{200C}', '\u{200E}']
const backward: List<Char> = ['ד', 'م', '٣', '\u{200F}', '\u{61C}', '\u{FB2A}', '\u{1E900}']
const embeddings: List<Char> = ['\u{202A}', '\u{202B}', '\u{202C}', '\u{202D}', '\u{202E}']
const isolate_starts: List<Char> = ['\u{2066}', '\u{2067}', '\u{2068}']
const isolate_end = '\u{2069}'
const breaks: List<Char> = ['\n', '\r', '\u{1C}', '\u{1D}', '\u{1E}', '\u{85}', '\u{2029}']
const spaces: List<Char> = [' ', '\t', '\u{1F}', '\u{2028}']

// Whether that algorithm draws all that's outside this text's isolates from left to right, along
// with whatever comes before and after it. A paragraph's break would end an isolate early.
pub fn keeps_direction(text: Str) -> Bool {
  var depth = 0
  for char in text.chars {
    if breaks.has(char) { return false }
    if isolate_starts.has(char) { depth += 1 }
    if char == isolate_end { depth -= 1 }
    if depth < 0 or (depth == 0 and (backward.has(char) or embeddings.has(char))) { return false }
  }

  depth == 0
}

expect keeps_direction(each("Mal wins", "\u{2068}\u{202E}דוד\u{2069} wins"))
expect not keeps_direction(each("Mal\u{202E}", "דוד", "\u{2068}Mal", "\u{2068}\n\u{2069}"))

fn is_legible(char: Char) -> Bool { letters.has(char) or backward.has(char) }

test "whatever a name holds, it keeps its letters and turns nothing around it" (picks: List<u8>) {
  sorts = letters + backward + embeddings + isolate_starts + [isolate_end] + breaks + spaces
  var typed = ""
  for pick in picks { typed.push_char(sorts[Int(pick) % sorts.size]) }

  shown = "{Name(typed)}"
  expect keeps_direction(shown)
  legible = typed.char_list().filter(is_legible).map(char => "{char}").join("")
  expect shown.char_list().filter(is_legible).map(char => "{char}").join("").contains(legible)

  // A tab's title takes its direction from its first letter or mark, even one in an isolate.
  first =
    shown.char_list().first_where(char => backward.has(char) or "aé李\u{200E}".contains("{char}"))
  expect first is none or not backward.any(char => char == first)
}

expect "{Name("Gödel")} and {Name("李")}" == "Gödel and 李"
expect "{Name("דוד")} wins" == "\u{200E}\u{2068}דוד\u{2069} wins"
