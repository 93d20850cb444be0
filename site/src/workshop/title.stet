// What a made puzzle is called.
import unicode

pub const most_characters = 40

// A character can have any number of accents. This leaves room for forty of the longest emoji.
const most_bytes = 2000

// As much of the text as a title has room for.
pub fn cut_to_fit(typed: Str) -> Text {
  unicode.first_graphemes(typed.first_bytes(most_bytes), most_characters)
}

pub fn shown(title: Str) -> Text {
  trimmed = unicode.trim(title)
  is_blank = unicode.words(trimmed).all(word => {
    unicode.trim_where(word, unicode.is_default_ignorable).is_empty()
  })

  if is_blank { "Untitled" } else { trimmed }
}

test "a title has room for forty characters, however many bytes they take" {
  character = each("a", "輪", "क्षि", "e\u{301}", "👩🏽‍❤️‍💋‍👨🏿")
  expect cut_to_fit(character.repeat(40)) == character.repeat(40)
  expect cut_to_fit(character.repeat(41)) == character.repeat(40)
}

expect cut_to_fit("a" + "\u{301}".repeat(9000)).size <= 2000

test shown {
  ""                   => "Untitled"
  " \u{3000}\u{200b} " => "Untitled"
  " Näh & <b> "        => "Näh & <b>"
}
