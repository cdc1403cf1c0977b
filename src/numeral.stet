// One number in an answer, and when two of them are the same.

// The size and height of a number's digits, as in 2, ₂, ² and the two parts of ½.
pub type Style = plain | lowered | raised | fraction

// How to read what's between two runs of digits. "2,500" can be read in each of these ways.
pub type Grouping = list | thousands | decimal_comma

pub type Numeral {
  // Plain digits, with any points and decimal commas among them.
  pub readonly text: Text,
  pub readonly style: Style,
  // True if it's a decimal whose last zeros don't count.
  may_drop_zeros: Bool = false,
}

pub table style_of(char: Char) -> Style? {
  '0'..='9'                             => :plain
  '₀'..='₉'                             => :lowered
  '⁰' or '¹' or '²' or '³' or '⁴'..='⁹' => :raised
  '¼'..='¾' or '⅐'..='⅞' or '↉'         => :fraction
  else                                  => none
}

// `points` are any that come before the digits.
pub fn Numeral.new(digits: Str, style: Style, points: Str = "") -> Numeral {
  if points != "." { return Numeral { text: points + digits, style } }
  Numeral { text: "0.{digits}", style, may_drop_zeros: style is :plain }
}

// Adds the digits that come after this `gap` of spaces and punctuation. Returns false if they
// start another number, and so end this one.
pub fn Numeral.extend(edit self, gap: Str, digits: Str, style: Style, grouping: Grouping) -> Bool {
  if gap.is_empty() or @style is :raised | :fraction { return false }
  is_plain = @style is :plain and style is :plain
  is_whole = @text.bytes.all(byte => byte.is_digit())
  if gap.has('.') {
    // "1, .5" is two numbers, and "1 .5" may be.
    if gap != "." and gap.ends_with(".") and (gap.has(',') or grouping is :list) { return false }
    @text.add(points_in(gap))
    @may_drop_zeros = is_plain and is_whole and gap == "."
  } else if gap == "," and grouping is :decimal_comma {
    @may_drop_zeros =
      is_plain and (is_whole or has_points_for_thousands(@text)) and digits.size != 3
    @text.push(',')
  } else if digits.size == 3 and is_plain and grouping is not :list and (is_whole or gap == " ") {
    @may_drop_zeros = false
  } else {
    // Read as a list, "1.000,5" mustn't turn into "1,5".
    if gap == "," and has_points_for_thousands(@text) { @may_drop_zeros = false }
    return false
  }

  @text.add(digits)
  true
}

pub fn points_in(gap: Str) -> Text { ".".repeat(gap.count(".")) }

// True if it could be a whole number such as 1.000.000.
fn has_points_for_thousands(text: Str) -> Bool {
  (first, some(rest)) = text.cut('.') else return false
  first != "0" and not text.has(',') and rest.split('.').all(group => group.size == 3)
}

// Plain digits can stand for those of any style, but x² isn't x₂.
pub fn Numeral.matches(self, other: Numeral) -> Bool {
  if @style != other.style and @style is not :plain and other.style is not :plain { return false }
  @forms().any(form => other.forms().has(form))
}

// It keeps the form with zeros too, since 2.500 has to match both 2.5 and 2,500.
fn Numeral.forms(self) -> List<Text> {
  full = @text.replace(",", ".")
  if @may_drop_zeros { [full, full.trim_end_chars("0").trim_suffix(".")] } else { [full] }
}
