// The rules on numbers that are written in digits: how one is read, and when two are the same.
import unicode
import ./piece { Piece, Reading }
import ./scanner { Scanner, is_letter }

// Unicode takes ½ apart with this between its digits. It only looks like the keyboard's slash.
pub const fraction_slash = '\u{2044}'

const raised_minus = '⁻'

// The size and height of a number's digits, as in 2, ₂, ² and the two parts of ½.
pub type Style = plain | lowered | raised | fraction

// How to read a comma or a space between digits. "2,500" is two numbers as a `list`, 2500 with
// `thousands`, and 2.500 with a `decimal_comma`.
pub type Grouping = list | thousands | decimal_comma

pub type Numeral {
  // Plain digits, with any points and decimal commas among them.
  pub readonly text: Text,
  style: Style,
  // True if it's a decimal whose last zeros don't count.
  may_drop_zeros: Bool = false,
}

// These are all the digits that make a number. Those of other scripts, such as ٣, are compared one
// by one, as letters are.
pub table style_of(char: Char) -> Style? {
  '0'..='9'                             => :plain
  '₀'..='₉'                             => :lowered
  '⁰' or '¹' or '²' or '³' or '⁴'..='⁹' => :raised
  '¼'..='¾' or '⅐'..='⅞' or '↉'         => :fraction
  else                                  => none
}

type Kind =
  | ordinary(Style)  // 1,000.50, or the 2 of H₂O
  | power            // the 2 of x², or the -3 of 10⁻³
  | base             // the 2 of 101₂
  | fraction(Char)   // ½

fn next_kind(scanner: Scanner) -> Kind? {
  char = try scanner.rest.first()
  if char == raised_minus and style_of(try scanner.rest.get(1)) is some(:raised) { return :power }
  match try style_of(char) {
    :plain => :ordinary(:plain)
    :lowered if style_of(scanner.before) is some(:plain) => :base
    :lowered => :ordinary(:lowered)
    :raised => :power
    :fraction => :fraction(char)
  }
}

// Reads the next number, and adds its pieces. Returns false if what's next isn't a number.
pub fn read_number(edit scanner: Scanner, grouping: Grouping, edit reading: Reading) -> Bool {
  kind = next_kind(scanner) else return false
  match kind {
    :ordinary(style) => reading.push(:number(read_numeral(edit scanner, style, grouping)))
    :power => read_power(edit scanner, edit reading)
    // Plain digits can't stand for the base in 101₂, so it's kept as it's written.
    :base => for char in scanner.read_text(run_size(scanner, :lowered)).chars {
      reading.push(:char(char))
    }
    :fraction(char) => {
      reading += fraction_pieces(char)
      scanner.skip(1)
    }
  }

  true
}

// Reads 10² as 10^2, and 10⁻³ as 10^-3. After a letter the ^ is optional, so x² can be typed as x2.
fn read_power(edit scanner: Scanner, edit reading: Reading) {
  if scanner.rest.first() == raised_minus {
    reading.extend([:char('^'), :char('-')])
    scanner.skip(1)
  } else if scanner.before != raised_minus {
    // A raised minus with a gap after it, as in "10⁻ ³", stays as it is, in place of the ^.
    reading.push(if is_letter(scanner.before) { :optional('^') } else { :char('^') })
  }

  reading.push(:number(Numeral { text: read_digits(edit scanner, :raised), style: :raised }))
}

// Reads ½ as 1/2.
fn fraction_pieces(fraction: Char) -> List<Piece> {
  var pieces = List<Piece>()
  for at, part in unicode.nfkd("{fraction}").split_text("{fraction_slash}") {
    if at > 0 { pieces.push(:char('/')) }
    pieces.push(:number(Numeral { text: part, style: :fraction }))
  }

  pieces
}

// Reads a run of digits, and each later run that's part of the same number, as in 1,000.50.
fn read_numeral(edit scanner: Scanner, style: Style, grouping: Grouping) -> Numeral {
  // ".5" is read as 0.5, but "...5" isn't a decimal.
  points = leading_points(scanner)
  var text = read_digits(edit scanner, style), ends_in_decimals = points == "."
  if not points.is_empty() {
    text.insert(0, if points == "." { "0." } else { points })
  }

  while next_kind(scanner) is some(:ordinary(next_style)) {
    decreases scanner.rest.size

    (gap, digit_count) = (scanner.gap(), run_size(scanner, next_style))
    may_be_thousands = style is :plain and are_thousands(text, gap, digit_count)
    joint = joint_for(gap, grouping, may_be_thousands) else break
    ends_in_decimals = are_decimals(text, gap, digit_count)
    text.add(joint)
    text.add(read_digits(edit scanner, next_style))
  }

  may_drop_zeros = style is :plain and ends_in_decimals and not is_cut_short(text, scanner)
  Numeral { text, style, may_drop_zeros }
}

// After a word, a point has to touch the number alone, as in "about .5" and not in "No.5".
fn leading_points(scanner: Scanner) -> Text {
  if not is_letter(scanner.before) { return points_in(scanner.gap()) }
  (rest, touching) = unicode.split_suffix_where(scanner.gap(), char => char == '.')
  if rest.is_empty() { "" } else { touching }
}

// What a gap between two runs of digits leaves in the number, or none if it ends the number.
fn joint_for(gap: Str, grouping: Grouping, may_be_thousands: Bool) -> Text? {
  if gap.has('.') {
    // "1, .5" is two numbers, and "1 .5" may be.
    starts_another = gap != "." and gap.ends_with(".") and (gap.has(',') or grouping is :list)
    return if starts_another { none } else { points_in(gap) }
  }

  if gap == "," and grouping is :decimal_comma { return "," }
  if may_be_thousands and grouping is not :list { "" } else { none }
}

// Three digits may go on from a whole number, as in "2,500" or "2 500". After a decimal that takes
// a space alone, so "3.141 592" may be one number, and "1.5, 100" is two.
fn are_thousands(before: Str, gap: Str, digit_count: Size) -> Bool {
  digit_count == 3 and (is_whole(before) or gap == " ")
}

// True if the digits after this gap are decimals, so that zeros at their end add nothing.
fn are_decimals(before: Str, gap: Str, digit_count: Size) -> Bool {
  match gap {
    // "3.50" is a decimal, and "1.1.2000" isn't.
    "." => is_whole(before)
    // "3,50" and "1.000,50" are decimals, but "2,500" may be thousands, and "1,2,30" is a list.
    "," => digit_count != 3 and (is_whole(before) or has_points_for_thousands(before))
    else => false
  }
}

// Read as a list, "1.000,5" stops at its comma. If 1.000 then lost its zeros, it would match "1,5".
fn is_cut_short(text: Str, after: Scanner) -> Bool {
  after.gap() == "," and next_kind(after) is some(:ordinary(_)) and has_points_for_thousands(text)
}

fn is_whole(text: Str) -> Bool { not text.has('.') and not text.has(',') }

// True if it could be a whole number such as 1.000.000.
fn has_points_for_thousands(text: Str) -> Bool {
  (first, some(rest)) = text.cut('.') else return false
  first != "0" and not text.has(',') and rest.split('.').all(group => group.size == 3)
}

fn points_in(gap: Str) -> Text { ".".repeat(gap.count(".")) }

// Reads a run of digits in this style, and returns them as plain ones.
fn read_digits(edit scanner: Scanner, style: Style) -> Text {
  run = scanner.read_text(run_size(scanner, style))
  if style is :plain { run } else { unicode.nfkd(run) }
}

fn run_size(scanner: Scanner, style: Style) -> Size {
  scanner.rest.find_where(char => style_of(char) != style) else scanner.rest.size
}

// Plain digits can stand for those of any style, but x² isn't x₂.
pub fn Numeral.matches(self, other: Numeral) -> Bool {
  if @style != other.style and @style is not :plain and other.style is not :plain { return false }
  @forms().any(form => other.forms().has(form))
}

// It keeps the form with zeros too, since 2.500 has to match both 2.5 and 2,500.
fn Numeral.forms(self) -> List<Text> {
  full = @text.replace(",", ".")
  if @may_drop_zeros { [full, full.trim_end_chars("0").trim_suffix(".")] } else { [full] }
}
