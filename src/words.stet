// The kinds of text that people send.
import unicode

pub type Title = Text
  where not unicode.trim(it).is_empty() and it.size <= 200, "must have 1 to 200 bytes of text"

pub type Prose = Text
  where not unicode.trim(it).is_empty() and it.size <= 4000, "must have 1 to 4000 bytes of text"
