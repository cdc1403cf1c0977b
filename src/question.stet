import random { Rng }
import unicode
import ./estimate { Level }
import ./marking { Verdict }
import ./way { Way }

const max_wrong_answers = 3

pub type Question {
  // In capitals, so that "Science" in one file is "science" in another.
  pub readonly subject: Text,
  pub readonly prompt: Text,
  // Any of these is right.
  pub readonly answers: List<Text>,
  pub readonly level: Level,
  // Two questions are the same if their keys are.
  pub readonly key: Text,
  // The prompt in lower case, which is how the family's record names it.
  pub readonly wording: Text,
  // The name of its estimate. A generated question seldom comes up again, so it shares one with
  // the others of its kind.
  pub readonly kind: Text,
  // The right choice and then the wrong ones. With none, the question is always typed.
  pub readonly choices: List<Text> = [],
}
  claim @key == key_of(@prompt)
  claim @choices.all_distinct(choice => choice)
  // Only the first choice is right, none is blank, and marking tells each from the others.
  claim every at, choice in @choices {
    marking.is_match(choice, @answers) == (at == 0)
      and not unicode.trim(choice).is_empty()
      and not marking.is_match(choice, @choices[..at])
  }

pub fn Question.new(
  subject: Str,
  prompt: Str,
  take answers: List<Text>,
  level: Level,
  kind: Str? = none,
) -> Question {
  shown = on_one_line(prompt)
  wording = unicode.nfc(unicode.lower(shown))
  Question {
    subject: unicode.upper(on_one_line(subject)),
    prompt: shown,
    answers,
    level,
    key: key_of(shown),
    wording,
    kind: kind else wording,
  }
}

pub table ChoiceProblem | message: Str {
  too_many              | "there are more than three wrong answers"
  blank                 | "one of the wrong answers is blank"
  right                 | "one of the wrong answers would be marked right"
  repeated              | "two of the wrong answers count as the same"
}

// Lets the question be asked with choices. `right` is one of its answers.
pub fn Question.with_choices(take self, right: Str, wrong: [Text]) -> Question {
  require marking.is_match(right, @answers), not unicode.trim(right).is_empty()
  claim if succeeds { result == Question { ..old self, choices: result.choices } }
  claim if succeeds {
    result.choices.first() == right and result.choices[1..] == wrong
  }

  if wrong.size > max_wrong_answers { fail ChoiceProblem.too_many }
  var choices: List<Text> = [right]
  for choice in wrong {
    if unicode.trim(choice).is_empty() { fail ChoiceProblem.blank }
    if marking.is_match(choice, @answers) { fail ChoiceProblem.right }
    if marking.is_match(choice, choices) { fail ChoiceProblem.repeated }
    choices.push(choice)
  }

  Question { ..self, choices }
}

pub fn Question.allows(self, way: Way) -> Bool {
  claim result == match way {
    :typed => true
    :four => @choices.size >= 4
    :three => @choices.size >= 3
    :two => @choices.size >= 2
  }

  way.choice_count <= @choices.size
}

// The choices for this way of asking, in a random order.
pub fn Question.offer(self, way: Way, edit rng: Rng) -> List<Text> {
  require @allows(way)
  claim is_permutation(result, @choices[..way.choice_count])

  // Exactly one would be marked right, and no two are the same.
  claim way is :typed or result.has(@choices[0])
  claim every choice in result {
    (marking.mark(choice, @answers) is :right) == (choice == @choices[0])
  }

  claim result.all_distinct(choice => choice)

  var offered = copy @choices[..way.choice_count]
  rng.shuffle(edit offered)
  offered
}

// With choices, a player has to pick one of them or pass.
pub fn Question.accepts(self, way: Way, given: Str) -> Bool {
  way is :typed or given.is_empty() or @choices.first_items(way.choice_count).has(given)
}

// A wrong pick isn't a slip, however like the answer it is.
pub fn Question.mark(self, way: Way, given: Str) -> Verdict {
  claim if way is not :typed and @choices.has(given) {
    result == if given == @choices[0] { :right } else { :wrong }
  }

  verdict = marking.mark(given, @answers)
  if verdict is :close and way is not :typed { :wrong } else { verdict }
}

// Ignores case, and each space that isn't between two words or two numbers, so that "2 + 2" is
// "2+2", but "1 1/2" isn't "11/2".
pub fn key_of(prompt: Str) -> Text {
  var key = "", before: Char? = none, is_spaced = false
  for char in unicode.name_key(prompt).chars {
    if char.is_space() {
      is_spaced = true
      continue
    }

    if is_spaced and before is some(last) and would_run_together(last, char) { key.push(' ') }
    key.push_char(char)
    (before, is_spaced) = (char, false)
  }

  key
}

fn would_run_together(before: Char, after: Char) -> Bool {
  not unicode.is_punctuation_or_symbol(before)
    and not unicode.is_punctuation_or_symbol(after)
    and unicode.is_digit(before) == unicode.is_digit(after)
}

pub fn on_one_line(text: Str) -> Text { unicode.words(text).join(" ") }

// Says that `deck` has one version of each question, which is the first that was loaded.
pub spec fn has_first_of_each(deck: [Question], loaded: [Question]) -> Bool {
  deck.all_distinct(card => card.key)
    and deck.all(card => loaded.first_where(question => question.key == card.key) == card)
    and loaded.all(question => deck.any(card => card.key == question.key))
}

pub fn without_repeats(questions: [Question]) -> List<Question> {
  claim has_first_of_each(result, questions)
  claim if questions.all_distinct(question => question.key) { result == questions }

  var keys = Set<Text>(), deck = List<Question>()
  for question in questions {
    invariant every key: Text { keys.has(key) == deck.any(card => card.key == key) }

    if keys.has(question.key) { continue }
    keys.add(question.key)
    deck.push(question)
  }

  deck
}
