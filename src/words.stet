// Makes up word questions.
import random { Rng }
import ./estimate { Level }
import ./nearby
import ./question { Question }

// Each line is a clue, a colon, and the words that fit the clue.
const word_lines: [u8] = embed "words.txt"

data Word { clue: Text, letters: Text }

const vocabulary = read_vocabulary()

const alphabet = "ABCDEFGHIJKLMNOPQRSTUVWXYZ"

// Each line is a listed word that can have a gap, a colon, and the English words that it becomes if
// a letter after its first is changed.
const neighbor_lines: [u8] = embed "neighbors.txt"

const neighbors = read_neighbors()

type Puzzle = count_letters | fill_gap | add_vowels | unscramble

// A kind's name is saved with its estimate, so renaming one forgets what was learned about it.
table Kind      | level: Level | puzzle: Puzzle | shortest: Size | longest: Size {
  count_letters | 1            | :count_letters | 3              | 4
  gap_in_3      | 2            | :fill_gap      | 3              | 3
  gap_in_5      | 3            | :fill_gap      | 4              | 5
  unscramble_3  | 3            | :unscramble    | 3              | 3
  unscramble_4  | 4            | :unscramble    | 4              | 4
  unscramble_5  | 5            | :unscramble    | 5              | 5
  vowels        | 5            | :add_vowels    | 6              | 8
  unscramble_6  | 6            | :unscramble    | 6              | 6
  unscramble_7  | 7            | :unscramble    | 7              | 7
  unscramble_8  | 8            | :unscramble    | 8              | 8
  unscramble_9  | 9            | :unscramble    | 9              | 9
  unscramble_10 | 10           | :unscramble    | 10             | 12
}

fn read_vocabulary() -> List<Word> {
  var words = List<Word>()
  for line in (word_lines.utf8() else panic("words.txt is text")).lines() {
    (clue, some(rest)) = line.cut(':') else panic("each line of words.txt has a clue")
    for word in rest.words() { words.push(Word { clue, letters: word.upper_ascii() }) }
  }

  words
}

fn read_neighbors() -> Map<Text, List<Text>> {
  text = (neighbor_lines.utf8() else panic("neighbors.txt is text")).upper_ascii()
  Map.of(text.lines(), line => {
    (word, some(rest)) = line.cut(':') else panic("each line of neighbors.txt has a word")
    (copy word, rest.words().map(other => copy other))
  })
}

// Returns at most one question for each word, so that no answer gives away a later one.
pub fn questions(edit rng: Rng) -> List<Question> {
  var made = List<Question>(), used = Set<Text>()
  for word in vocabulary {
    kinds = Kind.all.filter(kind => kind.shortest <= word.letters.size <= kind.longest)
    kind = rng.choice(kinds) else panic("there's a kind for a word of each length")
    Made { prompt, answers, choices } = puzzle(kind.puzzle, word, edit rng)

    // One puzzle can have several words, such as LEMON and MELON. A letter or a count isn't one.
    words = answers.filter(answer => answer.size > 1) + [word.letters]
    if words.any(other => used.has(other)) { continue }
    used.extend(words)
    var question = Question("Words", prompt, answers, kind.level, "WORDS/{kind.name}")
    if choices is some((right, wrong)) {
      question = question.with_choices(right, wrong) catch _ { panic("only one choice fits") }
    }

    made.push(question)
  }

  made
}

// The answers include any other listed word that fits. `choices` has the right one and the wrong
// ones, unless the puzzle is always typed.
data Made { prompt: Text, answers: List<Text>, choices: (Text, List<Text>)? = none }

fn puzzle(puzzle: Puzzle, word: Word, edit rng: Rng) -> Made {
  letters = word.letters.char_list()
  match puzzle {
    :count_letters => Made {
      prompt: "How many letters are in {word.letters}?",
      answers: ["{letters.size}"],
      choices: ("{letters.size}", nearby.wrong_numbers(letters.size, 1, edit rng)),
    }
    :fill_gap => {
      gap = rng.between(1, letters.size - 1)
      shown = with_gap(letters, gap)
      fitting =
        words_for(word.clue, other => other.size == letters.size and with_gap(other, gap) == shown)
      missing = fitting.map(other => copy other[gap..gap + 1])
      Made {
        prompt: "Fill the gap to make {with_article(word.clue)}: {spaced(shown)}",
        answers: fitting + missing,
        choices: (missing[0], rng.sample(misfits(word.letters, gap), 3)),
      }
    }
    :add_vowels => {
      shown = consonants(letters)
      Made {
        prompt: "Put back the vowels to make {with_article(word.clue)}: {spaced(shown)}",
        answers: words_for(word.clue, other => consonants(other) == shown),
      }
    }
    :unscramble => {
      fitting = words_for(
        word.clue,
        other => other.size == letters.size and other.sorted() == letters.sorted(),
      )
      var shown = copy letters
      while fitting.any(other => other.char_list() == shown) { rng.shuffle(edit shown) }
      Made { prompt: "Unscramble {with_article(word.clue)}: {spaced(shown)}", answers: fitting }
    }
  }
}

// The letters that make no word in this word's gap. Whether a word fits the clue is a matter of
// opinion, so that isn't asked.
fn misfits(word: Str, gap: Size) -> List<Text> {
  others = neighbors.get(word) else panic("neighbors.txt has each word that can have a gap")
  alphabet.chars.map(letter => "{letter}").filter(letter => {
    filled = "{word[..gap]}{letter}{word[gap + 1..]}"
    filled != word and not others.has(filled)
  })
}

fn words_for(clue: Str, fits: fn([Char]) -> Bool) -> List<Text> {
  vocabulary
    .filter(word => word.clue == clue and fits(word.letters.char_list()))
    .map(word => word.letters)
}

fn with_gap(letters: [Char], gap: Size) -> List<Char> {
  var shown = copy letters
  shown[gap] = '_'
  shown
}

fn consonants(letters: [Char]) -> List<Char> { letters.filter(letter => not is_vowel(letter)) }

fn is_vowel(letter: Char) -> Bool { letter.lower_ascii() is 'a' | 'e' | 'i' | 'o' | 'u' }

fn with_article(clue: Str) -> Text {
  if is_vowel(Char(clue[0])) { "an {clue}" } else { "a {clue}" }
}

fn spaced(letters: [Char]) -> Text { letters.map(letter => "{letter}").join(" ") }
