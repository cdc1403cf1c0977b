import random
import system { FakeDisk }
import ./arithmetic
import ./question { Question }
import ./words

with Fs, Disk, FileInfo, FileControl = FakeDisk.new()

test "a power cut during a save leaves the old record or the new one" {
  var before = Family {}
  before.add("Ada", :child)
  var after = copy before
  after.add("Uncle", :champion)
  io.make_folders("data")
  save("data", before)

  Disk.power_loss_after = each(0..10)
  var is_saved = true
  save("data", after) catch _ { is_saved = false }
  Disk.restart(each(0..10))
  expect load("data") == after or (not is_saved and load("data") == before)
}

test "the players come back in their order" (family: Family) {
  io.make_folders("data")
  save("data", family)
  expect load("data") == family and load("data").players.keys() == family.players.keys()
}

// Estimates are saved under names that the code makes up, so a change to those would lose them.
test "a record that an earlier version saved still means the same" {
  io.make_folders("data")
  saved = `
    {
      "players": {
        "Zoë": {
          "overall": {"points": 390, "answers": 1},
          "subjects": {"SPACE": {"points": 30, "answers": 1}},
          "is_playing": true
        }
      },
      "questions": {
        "which planet is red?": {"points": -15, "answers": 1},
        "ARITHMETIC/next_number": {"points": 20, "answers": 1},
        "WORDS/unscramble_10": {"points": -40, "answers": 1}
      },
      "recent": ["which planet is red?"],
      "openers": ["Zoë"]
    }
    `
  io.save("data/family.json", saved)
  family = load("data")
  question = Question("Space", "Which planet is red?", ["Mars"], 3)
  expect family.player("Zoë").strength(question.subject) == 420
  expect family.difficulty(question) == 285 and family.recent == [question.wording]
  expect family.playing() == ["Zoë"] and family.openers == ["Zoë"]
  expect not family.player("Zoë").prefers_choices

  var rng = random.new(1)
  expect family.difficulty(arithmetic.questions(1, edit rng)[0]) == 120
  expect words.questions(edit rng).any(puzzle => family.difficulty(puzzle) == 960)
}
