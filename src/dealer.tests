import ./estimate { Estimate, Level, chance }
import ./question { key_of }

// Ada is at level 3, and Uncle at level 8.
fn two_players() -> Family {
  var family = Family {}
  family.add("Ada", :child)
  family.add("Uncle", :champion)
  family
}

fn card(subject: Str, level: Level, suffix: Str = "") -> Question {
  Question(subject, "{subject} {level}{suffix}", ["yes"], level)
}

fn dealt(deck: [Question], family: Family, name: Str, asked: List<Text> = []) -> Text? {
  (try deal(deck, Set.of(asked.map(prompt => key_of(prompt))), family, name, "ART")).0.prompt
}

expect (chance(-fair_gap), chance(fair_gap)) == (59, 79)

test "each player gets a question of their own level" {
  deck = [card("art", 1), card("art", 3), card("art", 5), card("art", 8), card("art", 10)]
  expect dealt(deck, two_players(), "Ada") == "art 3"
  expect dealt(deck, two_players(), "Uncle") == "art 8"
}

test "a player's level depends on the subject" {
  var family = two_players()
  family.players["Ada"].subjects["ART"] = Estimate { points: 200 }
  expect dealt([card("art", 3), card("art", 5)], family, "Ada") == "art 5"
}

test "a question that has proved harder than its label goes to a stronger player" {
  var family = two_players()
  family.questions["art 3"] = Estimate { points: 500 }
  deck = [card("art", 2), card("art", 3), card("art", 7)]
  expect dealt(deck, family, "Ada") == "art 2" and dealt(deck, family, "Uncle") == "art 3"
}

test "the round's subject gives way to fairness" {
  deck = [card("sport", 3), card("sport", 8), card("art", 3)]
  expect dealt(deck, two_players(), "Ada") == "art 3"
  expect dealt(deck, two_players(), "Uncle") == "sport 8"
}

test "a question from a recent game comes back only if nothing else is fair" {
  var family = two_players()
  family.recent = ["art 3"]
  expect dealt([card("art", 3), card("sport", 3)], family, "Ada") == "sport 3"
  expect dealt([card("art", 3), card("sport", 5)], family, "Ada") == "art 3"
}

test "the less used of two fair questions comes first" {
  var family = two_players()
  family.questions["art 3a"] = Estimate { answers: 1 }
  expect dealt([card("art", 3, "a"), card("art", 3, "b")], family, "Ada") == "art 3b"
}

test "with nothing fair left it deals the nearest, and then none" {
  deck = [card("art", 3), card("art", 9), card("sport", 6)]
  expect dealt(deck, two_players(), "Ada", ["art 3"]) == "sport 6"
  expect dealt(deck, two_players(), "Ada", ["art 3", "art 9", "sport 6"]) is none
  expect dealt([], two_players(), "Ada") is none
}

test "of two chances that are equally near 70%, the nearer in level comes before the subject" {
  var family = two_players()
  family.questions["sport 9"] = Estimate { points: 36 }
  expect (chance(300), chance(-136)) == (96, 44)
  expect dealt([card("art", 5), card("sport", 9)], family, "Uncle") == "sport 9"
}

test "a fair question comes before an unfair one whose chance is nearer to 70%" {
  var family = two_players()
  family.questions["sport 3"] = Estimate { points: 60 }
  family.questions["art 3"] = Estimate { points: -61 }
  expect (chance(-60), chance(61)) == (59, 79)
  expect dealt([card("art", 3), card("sport", 3)], family, "Ada") == "sport 3"
}
