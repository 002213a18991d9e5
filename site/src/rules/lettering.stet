// Sets a row's name so that its words stay whole. Widths are in thousandths of the type's size.
import unicode

const most_in_usual_type = 36

// How wide a line can be in each type. sheet.css leaves a little more, for a browser's rounding.
const usual_room = 7950
const small_room = 11400

// A line may end between two pieces, as well as at a space.
pub data Lettering { is_small: Bool, pieces: List<Text> }

pub fn fit(name: Str) -> Lettering {
  runs = runs_of(name)
  is_small = name.char_count() > most_in_usual_type
    or runs.any(run => run.kind == :word and width(run.text) > usual_room)
  Lettering { is_small, pieces: pieces_of(runs, if is_small { small_room } else { usual_room }) }
}

// A browser takes "PREGNANT/LACTATING" for one word, and cuts it wherever the line is full. So a
// new piece starts wherever the next word or sign wouldn't fit on a line with those that it's
// joined to.
fn pieces_of(runs: [Run], room: Int) -> List<Text> {
  var pieces = List<Text>(), piece = "", joined = ""
  for run in runs {
    if run.kind == :space {
      joined.clear()
    } else if joined.is_empty() or width(joined + run.text) <= room {
      joined.add(run.text)
    } else {
      pieces.push(replace(edit piece, ""))
      joined = run.text
    }

    piece.add(run.text)
  }

  pieces + [piece]
}

// Only the Latin alphabet's widths are known, so other scripts count as signs and keep their type.
type Kind = word | space | signs

data Run { kind: Kind, text: Text }

fn is_opener(sign: Char) -> Bool { sign is '(' | '[' | '‘' | '“' }

fn is_accent(sign: Char) -> Bool { sign is '\u{300}'..='\u{36f}' }

// A word takes in its apostrophes, and the bracket or quote that opens it.
fn kind_of(sign: Char) -> Kind {
  is_latin = sign < '\u{250}' and unicode.is_letter(sign)
  if is_latin or is_accent(sign) or is_opener(sign) or sign is '\'' | '’' | '"' { return :word }
  if sign == ' ' { :space } else { :signs }
}

fn runs_of(name: Str) -> List<Run> {
  var runs = List<Run>()
  for sign in name.chars {
    kind = kind_of(sign)
    if runs.last()?.kind != kind or is_opener(sign) { runs.push(Run { kind, text: "" }) }
    runs[runs.size - 1].text.push_char(sign)
  }

  runs
}

fn width(text: Str) -> Int {
  var total = 0, before = ' '
  for sign in unicode.nfd(text).chars {
    if is_accent(sign) { continue }
    total += width_of(sign) - kerning(before, sign)
    before = sign
  }

  total
}

// These are the widths of bold Arial. Any other character is taken to be wide.
fn width_of(sign: Char) -> Int {
  match sign {
    '\'' => 238
    'I' | 'i' | 'j' | 'l' | ',' | '.' | '/' | '‘' | '’' => 278
    'f' | 't' | '!' | '(' | ')' | '-' | ':' | ';' | '[' | ']' => 333
    'r' => 389
    '"' => 474
    'z' | '“' | '”' => 500
    'J' | 'a' | 'c' | 'e' | 'k' | 's' | 'v' | 'x' | 'y' => 556
    '0'..='9' | '_' | '–' => 556
    '+' | '<' | '=' | '>' => 584
    'F' | 'L' | 'T' | 'Z' | '?' => 611
    'b' | 'd' | 'g' | 'h' | 'n' | 'o' | 'p' | 'q' | 'u' => 611
    'E' | 'P' | 'S' | 'V' | 'X' | 'Y' => 667
    'A' | 'B' | 'C' | 'D' | 'H' | 'K' | 'N' | 'R' | 'U' | '&' => 722
    'G' | 'O' | 'Q' | 'w' => 778
    'M' => 833
    'm' | '%' => 889
    'W' => 944
    else => 1000
  }
}

// How much closer it sets these letters, which is what makes room for "CONSULTATION".
fn kerning(first: Char, second: Char) -> Int {
  match "{first}{second}" {
    "AY" | "LY" | "YA" => 92
    "AT" | "AV" | "LT" | "LV" | "PA" | "TA" | "VA" => 74
    "Ta" | "Tc" | "Te" | "To" | "Ts" | "Tu" | "Tw" | "Ty" | "Vo" | "Yo" | "Yq" => 74
    "AW" | "FA" | "LW" | "WA" | "A’" | "L’" => 55
    "Tr" | "Va" | "Ve" | "Vr" | "Ya" | "Ye" | "Yp" | "Yu" | "Yv" => 55
    "RY" | "Av" | "Ay" | "Ly" | "Vu" | "Vy" | "Wa" | "Yi" | "’s" => 37
    "RV" | "RW" | "TO" | "Aw" | "Ti" | "Vi" | "We" | "Wo" | "Wr" | "Wu" | "Wy" => 18
    "Wi" => 9
    "f’" => -18
    "r’" => -37
    else => 0
  }
}
