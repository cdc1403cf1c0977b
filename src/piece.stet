// What's left of an answer once it's tidied, and when two of those agree.
import ./numeral { Numeral }

// Another answer may have an `optional` piece or not, as with the hyphen of "X-ray".
pub type Piece = char(Char) | optional(Char) | number(Numeral)

// One way of understanding an answer.
pub type Reading = List<Piece>

// True if the two are the same, once any of their optional pieces are left out.
pub fn agree(a: [Piece], b: [Piece]) -> Bool {
  claim if a == b { result }

  var i = 0, j = 0
  while i < a.size or j < b.size {
    invariant if a == b { i == j }

    if i < a.size and j < b.size and is_same(a[i], b[j]) {
      (i, j) = (i + 1, j + 1)
    } else if a.get(i) is some(:optional(_)) {
      i += 1
    } else if b.get(j) is some(:optional(_)) {
      j += 1
    } else {
      return false
    }
  }

  true
}

fn is_same(a: Piece, b: Piece) -> Bool {
  match (a, b) {
    (:char(one) | :optional(one), :char(other) | :optional(other)) => one == other
    (:number(one), :number(other)) => one == other or one.matches(other)
    else => false
  }
}

// Leaves out the optional pieces.
pub fn text_of(reading: [Piece]) -> Text {
  var text = ""
  for piece in reading {
    match piece {
      :char(char) => text.push_char(char)
      :number(number) => text.add(number.text)
      :optional(_) => {}
    }
  }

  text
}
