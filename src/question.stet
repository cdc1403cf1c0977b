import unicode
import ./estimate { Level }

pub type Question {
  // In capitals, so that "Science" in one file is "science" in another.
  pub readonly subject: Text,
  pub readonly prompt: Text,
  // Any of these is right.
  pub readonly answers: List<Text>,
  pub readonly level: Level,
  // Two questions are the same if their keys are.
  pub readonly key: Text,
  // The name of its estimate. A generated question seldom comes up again, so it shares one with
  // the others of its kind.
  pub readonly kind: Text,
}
  claim @key == key_of(@prompt)

pub fn Question.new(
  subject: Str,
  prompt: Str,
  take answers: List<Text>,
  level: Level,
  kind: Str? = none,
) -> Question {
  shown = on_one_line(prompt)
  key = key_of(shown)
  Question {
    subject: unicode.upper(on_one_line(subject)),
    prompt: shown,
    answers,
    level,
    key,
    kind: kind else key,
  }
}

pub fn key_of(prompt: Str) -> Text { unicode.nfc(unicode.lower(prompt)) }

pub fn on_one_line(text: Str) -> Text { unicode.words(text).join(" ") }
