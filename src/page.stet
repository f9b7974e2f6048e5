// Lays out paragraphs for a terminal.
import unicode
import unicode/wrapping

const width = 78

// Wraps the text after `lead`, and lines up the later rows under its first word.
pub fn hanging(lead: Str, text: Str) -> Text {
  rows = wrapping.at_spaces(text, F64(width - lead.size), word => F64(unicode.display_width(word)))
  lead + rows.join("\n" + " ".repeat(lead.size))
}

pub fn paragraph(text: Str) -> Text { hanging("", text) }

pub fn heading(title: Str) -> Text { "--- {title} ".pad_end(width, '-') }

expect paragraph("a  b") == "a b"
expect hanging("You: ", "{"a".repeat(70)} bb cc") == "You: {"a".repeat(70)} bb\n     cc"
