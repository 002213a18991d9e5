// Compares names as a worker would, who sees only the ink.
import unicode

// A run of spaces is printed as one. `words` would take a byte order mark for a space.
pub fn as_printed(name: Str) -> Text { unicode.words(name.replace("\u{feff}", "")).join(" ") }

// Keyboards and word processors swap these signs for one another.
table plain(sign: Char) -> Char {
  '‘' or '’' or 'ʼ' or '`' or '´' or '′' => '\''
  '“' or '”' or '\u{2033}'               => '"'
  '‐' or '‑' or '‒' or '–' or '—' or '−' => '-'
  else                                   => sign
}

// Names that are read alike have the same key. An invisible character is left out of the key and
// not out of the name, since Indian scripts use some of them to shape letters.
pub fn key(name: Str) -> Text {
  var seen = ""
  for sign in name.chars {
    if not unicode.is_default_ignorable(sign) { seen.push_char(plain(sign)) }
  }

  unicode.name_key(as_printed(seen))
}

pub fn look_alike(one: Str, other: Str) -> Bool { key(one) == key(other) }

pub fn is_blank(name: Str) -> Bool { key(name).is_empty() }
