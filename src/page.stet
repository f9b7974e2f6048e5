// Lays out paragraphs for a terminal.
import unicode
import unicode/wrapping

const width = 78

// Wraps the text after `lead`, and lines up the later rows under its first word.
pub fn hanging(lead: Str, text: Str) -> Text {
  rows = wrapping.at_spaces(text, F64(width - lead.size), word => F64(unicode.display_width(word)))
  lead + rows.join("\n" + " ".repeat(lead.size))
}

// The same, followed by a tag that's never split between rows.
pub fn tagged(lead: Str, text: Str, tag: Str) -> Text {
  block = hanging(lead, text)
  last_row = block.cut_last('\n').1 else block
  has_room = unicode.display_width(last_row) + 1 + tag.size <= width
  if has_room { "{block} {tag}" } else { "{block}\n{" ".repeat(lead.size)}{tag}" }
}

pub fn paragraph(text: Str) -> Text { hanging("", text) }

pub fn heading(title: Str) -> Text { "--- {title} ".pad_end(width, '-') }

expect paragraph("a  b") == "a b"
expect hanging("You: ", "{"a".repeat(70)} bb cc") == "You: {"a".repeat(70)} bb\n     cc"
expect tagged("= ", "a", "[b c]") == "= a [b c]"
expect tagged("= ", "a".repeat(72), "[b c]") == "= {"a".repeat(72)}\n  [b c]"
