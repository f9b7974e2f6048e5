// Spots the lines that are meant for the game, and that Thwaite never hears.
import unicode

pub type Request = look | favors | help

pub fn request(line: Str) -> Request? {
  if line == "?" { return :help }

  match bare(line) {
    "look" => :look
    "favors" | "favours" => :favors
    "help" => :help
    else => none
  }
}

pub fn is_quit(line: Str) -> Bool { bare(line) == "quit" }

// The line in lower case, without the marks and spaces that end it.
pub fn bare(line: Str) -> Text {
  (words, _) = unicode.split_suffix_where(line, c => c is '.' | '?' | '!' | '…' or c.is_space())
  words.lower_ascii()
}
