// The names that people choose, for themselves and for their hotels.
import unicode

// The page calls its reader "You".
pub fn is_confusing(name: Str) -> Bool { unicode.trim(name).equals_no_case_ascii("you") }

// What the page is sent. It isn't a Text, so it can only be put among other words by printing it.
pub type Name = distinct Text

// This uses characters and not <bdi>, since a name also goes in titles, toasts and dialogs.
pub Name is Shown {
  fn text(self) -> Text {
    var plain = "", is_backward = false
    for char in Str(self).chars {
      // These could reach past the name, even from inside an isolate.
      if char is '\u{202A}'..='\u{202E}' | '\u{2066}'..='\u{2069}' { continue }
      plain.push_char(if is_break(char) { ' ' } else { char })
      if is_right_to_left(char) { is_backward = true }
    }

    if is_backward { "{left_to_right_mark}{start_isolate}{plain}{end_isolate}" } else { plain }
  }
}

// An isolate takes its direction from its own letters, and has no effect on the text around it. A
// tab's title looks inside one for its direction, so it needs the mark too.
const left_to_right_mark = '\u{200E}'
const start_isolate = '\u{2068}'
const end_isolate = '\u{2069}'

// The end of a paragraph would also end an isolate.
fn is_break(char: Char) -> Bool {
  char is '\n' | '\r' | '\u{1C}'..='\u{1E}' | '\u{85}' | '\u{2028}' | '\u{2029}'
}

// The right-to-left mark, and the blocks that Unicode sets aside for such scripts.
table is_right_to_left(char: Char) -> Bool {
  '\u{590}'..='\u{8FF}'     => true
  '\u{200F}'                => true
  '\u{FB1D}'..='\u{FDFF}'   => true
  '\u{FE70}'..='\u{FEFF}'   => true
  '\u{10800}'..='\u{10FFF}' => true
  '\u{1E800}'..='\u{1EFFF}' => true
  else                      => false
}
