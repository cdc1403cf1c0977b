import unicode
import ./estimate { Level }

pub type Question {
  // In capitals, so that "Science" in one file is "science" in another.
  pub readonly subject: Text,
  pub readonly prompt: Text,
  // Any of these is right.
  pub readonly answers: List<Text>,
  pub readonly level: Level,
  // Two questions are the same if their keys are.
  pub readonly key: Text,
  // The name of its estimate. A generated question seldom comes up again, so it shares one with
  // the others of its kind.
  pub readonly kind: Text,
}
  claim @key == key_of(@prompt)

pub fn Question.new(
  subject: Str,
  prompt: Str,
  take answers: List<Text>,
  level: Level,
  kind: Str? = none,
) -> Question {
  shown = on_one_line(prompt)
  key = key_of(shown)
  Question {
    subject: unicode.upper(on_one_line(subject)),
    prompt: shown,
    answers,
    level,
    key,
    kind: kind else key,
  }
}

pub fn key_of(prompt: Str) -> Text { unicode.nfc(unicode.lower(prompt)) }

pub fn on_one_line(text: Str) -> Text { unicode.words(text).join(" ") }

test "case and spacing don't make a new question or a new subject" {
  first = Question("Science", "What is  H2O?", ["water"], 3)
  second = Question(" science", "what is\nh2o? ", ["ice"], 4)
  expect first.key == second.key and first.kind == second.kind and first.subject == second.subject
}

test "an accent is the same however it's encoded" {
  expect key_of("Who was Zo\u{eb}?") == key_of("WHO WAS ZOE\u{308}?")
}

test "an accent, a sign or a space in a number makes a new question" {
  prompts = ["Say schon", "Say schön", "Say 1 1/2", "Say 11/2", "Say -11/2"]
  expect Set.of(prompts.map(prompt => Question("Art", prompt, ["yes"], 3).key)).size == 5
}
