// The names of things. They go into file names and onto the wire, so they're kept plain.

const name_chars = ascii_set_where(c => c is 'a'..='z' | 'A'..='Z' | '0'..='9' | '-' | '_')

// The name of an author, a game, a console or a board revision.
pub type Name = Text
  where 1 <= it.size <= 64 and it.bytes.all(c => name_chars.has(c)),
    "has to be 1 to 64 ASCII letters, digits, hyphens or underscores"

test "a name can't leave a folder, or split a line" {
  expect Name.of("Comet_2-b") is not none
  expect Name.of(each("", "..", "a/b", "a b", "a\nb")) is none
}
