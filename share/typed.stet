// Text that a person typed, such as a name, an address, a note or a message. The page is sent each
// of those as a Typed, which can go in any sentence without reordering the words around it.
// `Str(typed)` gives it just as it's saved, for sorting and searching.
pub type Typed = distinct Text

// This uses characters and not <bdi>, since dialogs, toasts and refusals only take plain text.
pub Typed is Shown {
  fn text(self) -> Text {
    plain = @without_controls()
    if not plain.chars.any(is_right_to_left) { return plain }

    var isolated = "{start_isolate}"
    for char in plain.chars {
      match char {
        // An isolate ends with its paragraph, so each line of a message has its own.
        '\n' => isolated.add("{end_isolate}\n{start_isolate}")

        // Tabs and the other separators can break out of one too.
        '\0'..='\u{1f}' | '\u{85}' | '\u{2028}' | '\u{2029}' => isolated.push(' ')
        else => isolated.push_char(char)
      }
    }

    "{isolated}{end_isolate}"
  }
}

// Leaves out the embeddings, overrides and isolates. Any of them can reach past the end of the
// text, and a stray isolate can undo the one that's put around it.
pub fn Typed.without_controls(self) -> Text {
  var plain = ""
  for char in Str(self).chars {
    if char is not '\u{202a}'..='\u{202e}' | '\u{2066}'..='\u{2069}' { plain.push_char(char) }
  }

  plain
}

// What's between these takes its direction from its first letter, and has no effect outside.
const start_isolate: Char = '\u{2068}'
const end_isolate: Char = '\u{2069}'

// The blocks that Unicode keeps for right-to-left scripts, and the right-to-left mark.
fn is_right_to_left(char: Char) -> Bool {
  char is '\u{590}'..='\u{8ff}' | '\u{200f}' | '\u{fb1d}'..='\u{fdff}' | '\u{fe70}'..='\u{feff}'
    | '\u{10800}'..='\u{10fff}' | '\u{1e800}'..='\u{1efff}'
}
