import ./estimate { Estimate, Level, chance }
import ./question { key_of }

// Ada is at level 3, and Uncle at level 8.
fn two_players() -> Family {
  var family = Family {}
  family.add("Ada", :child)
  family.add("Uncle", :champion)
  family
}

fn card(subject: Str, level: Level, suffix: Str = "") -> Question {
  Question(subject, "{subject} {level}{suffix}", ["yes"], level)
}

fn dealt(deck: [Question], family: Family, name: Str, asked: List<Text> = []) -> Text? {
  (try deal(deck, Set.of(asked.map(prompt => key_of(prompt))), family, name, "ART")).0.prompt
}

expect (chance(-fair_gap), chance(fair_gap)) == (59, 79)

test "each player gets a question of their own level" {
  deck = [card("art", 1), card("art", 3), card("art", 5), card("art", 8), card("art", 10)]
  expect dealt(deck, two_players(), "Ada") == "art 3"
  expect dealt(deck, two_players(), "Uncle") == "art 8"
}

test "a player's level depends on the subject" {
  var family = two_players()
  family.players["Ada"].subjects["ART"] = Estimate { points: 200 }
  expect dealt([card("art", 3), card("art", 5)], family, "Ada") == "art 5"
}

test "a question that has proved harder than its label goes to a stronger player" {
  var family = two_players()
  family.questions["art 3"] = Estimate { points: 500 }
  deck = [card("art", 2), card("art", 3), card("art", 7)]
  expect dealt(deck, family, "Ada") == "art 2" and dealt(deck, family, "Uncle") == "art 3"
}

test "the round's subject gives way to fairness" {
  deck = [card("sport", 3), card("sport", 8), card("art", 3)]
  expect dealt(deck, two_players(), "Ada") == "art 3"
  expect dealt(deck, two_players(), "Uncle") == "sport 8"
}

test "a question from a recent game comes back only if nothing else is fair" {
  var family = two_players()
  family.recent = ["art 3"]
  expect dealt([card("art", 3), card("sport", 3)], family, "Ada") == "sport 3"
  expect dealt([card("art", 3), card("sport", 5)], family, "Ada") == "art 3"
}

test "the less used of two fair questions comes first" {
  var family = two_players()
  family.questions["art 3a"] = Estimate { answers: 1 }
  expect dealt([card("art", 3, "a"), card("art", 3, "b")], family, "Ada") == "art 3b"
}

test "with nothing fair left it deals the nearest, and then none" {
  deck = [card("art", 3), card("art", 9), card("sport", 6)]
  expect dealt(deck, two_players(), "Ada", ["art 3"]) == "sport 6"
  expect dealt(deck, two_players(), "Ada", ["art 3", "art 9", "sport 6"]) is none
  expect dealt([], two_players(), "Ada") is none
}

test "of two chances that are equally near 70%, the nearer in level comes before the subject" {
  var family = two_players()
  family.questions["sport 9"] = Estimate { points: 36 }
  expect (chance(300), chance(-136)) == (96, 44)
  expect dealt([card("art", 5), card("sport", 9)], family, "Uncle") == "sport 9"
}

test "a fair question comes before an unfair one whose chance is nearer to 70%" {
  var family = two_players()
  family.questions["sport 3"] = Estimate { points: 60 }
  family.questions["art 3"] = Estimate { points: -61 }
  expect (chance(-60), chance(61)) == (59, 79)
  expect dealt([card("art", 3), card("sport", 3)], family, "Ada") == "sport 3"
}

// `shift` is in tens of points, so that the edges of what's fair come up often.
data Card { level: Level, shift: Shift, wrong_count: WrongCount, is_asked: Bool }
type Shift = Int where -9 <= it <= 9
type WrongCount = Int where 0 <= it <= 3
type Cards = List<Card> where it.size <= 6

// One way of asking one card. `choices` is 0 if it's typed.
data Candidate { prompt: Text, choices: Int, percent: Int, gap: Int }

// Deals as the rules are worded, when no question is recent, used or on the round's subject.
fn slow_deal(cards: [Card], strength: Int, order: [Int]) -> Candidate? {
  var candidates = List<Candidate>()
  for choices in order {
    var in_this_way = List<Candidate>()
    for at, drawn in cards {
      if drawn.is_asked or choices > drawn.wrong_count + 1 { continue }
      lead = strength - 100 * drawn.level - 10 * drawn.shift
      p = F64(chance(lead))
      exact = if choices == 0 { p } else { p + (100.0 - p) / F64(choices) }
      percent = (exact + 0.5).floor().to_int_clamped(0, 99)
      in_this_way.push(Candidate { prompt: "Card {at}", choices, percent, gap: lead.abs() })
    }

    in_this_way.sort_by(one => one.gap)
    fair =
      in_this_way.filter(one => if choices == 0 { one.gap <= 60 } else { 59 <= one.percent <= 79 })
    if fair.first() is some(first) { return first }
    candidates += in_this_way
  }

  candidates.sorted_by(one => (one.percent - 70).abs()).first()
}

test "the deal agrees with a slow one that tries each way in turn" (cards: Cards) {
  (name, strength) = each(("Ada", 300), ("Uncle", 800))
  order = each([0, 4, 3, 2], [4, 3, 2, 0])
  var family = two_players(), deck = List<Question>(), asked = Set<Text>()
  if order[0] != 0 { family.toggle_choices(name) }
  for at, drawn in cards {
    var question = Question("Sport", "Card {at}", ["yes"], drawn.level)
    wrong: List<Text> = ["no", "maybe", "never"]
    if drawn.wrong_count > 0 {
      question = question.with_choices("yes", wrong[..drawn.wrong_count])
    }

    family.questions[question.kind] = Estimate { points: 10 * drawn.shift }
    if drawn.is_asked { asked.add(question.key) }
    deck.push(question)
  }

  expect deal(deck, asked, family, name, "ART")
      .map(((question, way)) => (question.prompt, Int(way.choice_count)))
    == slow_deal(cards, strength, order).map(one => (one.prompt, one.choices))
}

test "among questions that are fair with choices, the round's subject comes before the level" {
  deck = [card("sport", 4), card("art", 5)].map(question => question.with_choices("yes", ["no"]))
  var family = two_players()
  expect dealt(deck, family, "Ada") == "art 5"
  family.recent = ["art 5"]
  expect dealt(deck, family, "Ada") == "sport 4"
}
