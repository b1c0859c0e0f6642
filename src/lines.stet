// Splits a draft's text into lines, whichever editor it came from.
import unicode
import ./mistakes { Mistake }

// Passes on each line that isn't blank, trimmed, with its number.
pub fn for_each_line(text: Str, handle: fn(Str, Size) fails Mistake) {
  // Hebrew and Arabic text often holds these invisible marks of direction. They go first, so that
  // they can't hide anything from the other rules.
  unmarked = text.replace("\u{200E}", "").replace("\u{200F}", "").replace("\u{61C}", "")
  with_line_feeds = unmarked.trim_prefix("\u{FEFF}").replace("\r\n", "\n").replace("\r", "\n")
  for index, untrimmed in with_line_feeds.lines() {
    line = unicode.trim(untrimmed)
    refuse_inner_break(line, index + 1)
    if not line.is_empty() { handle(line, index + 1) }
  }
}

// Some editors start a new line at these characters, and others don't. So there's no telling
// whether the text after one is a line of its own, or just more of a comment or a question's
// wording.
fn refuse_inner_break(line: Str, line_number: Size) {
  for c in line.chars {
    if c is '\u{B}' | '\u{C}' | '\u{85}' | '\u{2028}' | '\u{2029}' {
      code = Int(c).hex(4).upper_ascii()
      fail Mistake {
        line: line_number,
        message: "there's an unusual line break (U+{code}), so retype it or remove it",
      }
    }
  }
}
