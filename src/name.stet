import unicode

// What people call a team, a member, an objective, a category or a view.
pub type Name = Text
  where 1 <= it.char_count() <= 100 and unicode.trim(it) == it,
    "must have 1 to 100 characters, and no space at either end"

// Two names are alike if this is the same for both. A name in ASCII is its own appearance.
pub fn appearance(name: Str) -> Text {
  var visible = ""
  for char in name.chars {
    if not unicode.is_default_ignorable(char) { visible.push_char(char) }
  }

  copy unicode.trim(unicode.nfc(visible))
}
