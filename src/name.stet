import unicode

// What people call a team, a member, an objective, a category or a view.
pub type Name = Text
  where 1 <= it.char_count() <= 100 and unicode.trim(it) == it,
    "must have 1 to 100 characters, and no space at either end"
