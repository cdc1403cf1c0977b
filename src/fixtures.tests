// Files, rows and words that several modules' tests use.

pub const header = "subject,difficulty,question,answer\n"
pub const header_with_wrong = "subject,difficulty,question,answer,wrong\n"
pub const sample: [u8] = embed "../questions/family.csv"

// This row goes under `header_with_wrong`.
pub const moo = "Animals,1,Which animal says moo?,cow|cows,pig|duck|sheep"

// Words such as Q0; Q1; and so on, none of which is part of another.
pub fn numbered(prefix: Str, count: Size) -> List<Text> {
  List.filled_by(count, index => "{prefix}{index};")
}
