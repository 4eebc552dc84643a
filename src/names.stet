// The names of things. They go into file names and onto the wire, so they're kept plain.
import codec
import sha256

const name_chars = ascii_set_where(c => c is 'a'..='z' | 'A'..='Z' | '0'..='9' | '-' | '_')

// The name of an author, a game, a console or a board revision.
pub type Name = Text
  where 1 <= it.size <= 64 and it.bytes.all(c => name_chars.has(c)),
    "has to be 1 to 64 ASCII letters, digits, hyphens or underscores"

const digest_bytes = 6

// The same file, from the same author and under the same title, is the same build.
pub data BuildName { author: Name, title: Name, digest: Name }

pub fn BuildName.of_image(author: Name, title: Name, image: [u8]) -> BuildName {
  BuildName { author, title, digest: digest_of(sha256.sha256(image)) }
}

pub fn digest_of(hash: [u8; 32]) -> Name { codec.hex(hash[..digest_bytes]) }

pub fn BuildName.matches(self, image: [u8]) -> Bool {
  self == BuildName.of_image(@author, @title, image)
}

pub fn BuildName.parse(text: Str) -> BuildName? {
  [author, title, digest] = text.split('.').list() else return none
  BuildName { author: try Name.of(author), title: try Name.of(title), digest: try Name.of(digest) }
}

pub fn BuildName.text(self) -> Text { "{@author}.{@title}.{@digest}" }

expect BuildName.of_image("ann", "comet", "abc").text() == "ann.comet.ba7816bf8f01"
expect BuildName.parse("ann.comet.ba7816bf8f01") == BuildName.of_image("ann", "comet", "abc")
expect BuildName.parse("ann.comet") is none and BuildName.parse("ann..ba7816bf8f01") is none

test "a name can't leave a folder, or split a line" {
  expect Name.of("Comet_2-b") is not none
  expect Name.of(each("", "..", "a/b", "a b", "a\nb")) is none
}

expect Name.of("x".repeat(64)) is not none and Name.of("x".repeat(65)) is none

test "a build's name covers its last byte" {
  var image = List.filled(100_000, u8(0))
  name = BuildName.of_image("ann", "comet", image)
  expect name.matches(image) and not name.matches(image[..image.size - 1])
  image[image.size - 1] = 1
  expect not name.matches(image)
}
