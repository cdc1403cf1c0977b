import extra/tui { Style }

pub const plain = Style {}
pub const title = Style { color: :cyan, bold: true }
pub const strong = Style { bold: true }
pub const muted = Style { dim: true }
pub const warning = Style { color: :yellow, bold: true }
pub const right = Style { color: :green, bold: true }
pub const wrong = Style { color: :red, bold: true }
