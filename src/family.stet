// The players, and all that the quiz remembers about them.
import json { Json }
import unicode
import ./estimate { Estimate, Level, chance, points_per_level }
import ./question { Question }
import ./way { Way }

// About two evenings' worth.
const recent_questions = 100

// A first guess at a new player's level, which their answers soon correct.
pub table Stage | title: Str                | level: Level {
  little        | "Little one (4 to 6)"     | 1
  child         | "Child (7 to 9)"          | 3
  older_child   | "Older child (10 to 13)"  | 4
  teenager      | "Teenager"                | 5
  adult         | "Adult"                   | 6
  champion      | "The one who always wins" | 8
}

pub data Player {
  overall: Estimate,
  // How far each subject is above or below `overall`. So every answer says something about the
  // subjects that the player hasn't met yet.
  subjects: Map<Text, Estimate> = Map(),
  is_playing: Bool = true,
  // They'd rather pick from choices than type.
  prefers_choices: Bool = false,
}

pub data Family {
  // By name, in the order that they joined.
  players: Map<Text, Player> = Map(),
  // How far each kind of question is above or below its rough level.
  questions: Map<Text, Estimate> = Map(),
  // The wordings of the latest questions, oldest first. Their answers are still fresh in everyone's
  // mind.
  recent: List<Text> = [],
  // Each player who has gone first in a game, with the latest at the end.
  openers: List<Text> = [],
}

pub Family is Json { is_saved = true }

claim every family: Family { json.try_decode<Family>(json.encode(family)) == family }

pub table NameProblem | message: Str {
  blank               | "Type a name first."
  taken               | "Someone already has that name."
}

pub fn Family.name_problem(self, name: Str) -> NameProblem? {
  key = unicode.name_key(unicode.trim(name))
  if key.is_empty() { return :blank }
  if @players.any((other, _) => unicode.name_key(other) == key) { :taken } else { none }
}

pub fn Family.add(edit self, name: Str, stage: Stage) {
  claim identical(self, Family { ..old self, players: @players })
  claim if succeeds { @is_in(unicode.trim(name)) }
  claim if succeeds {
    @player(unicode.trim(name)).prefers_choices == (stage is :little)
  }

  // A new player never takes the place of someone who's already there.
  claim every other, player in old @players { identical(@player(other), player) }

  if @name_problem(name) is some(problem) { fail problem }
  @players[unicode.trim(name)] = Player {
    overall: Estimate { points: stage.level * points_per_level },
    prefers_choices: stage is :little,
  }
}

pub fn Family.forget(edit self, name: Str) {
  claim identical(self, Family { ..old self, players: @players, openers: @openers })
  claim not @players.has(name) and not @openers.has(name)

  // Everyone else keeps their record, and their place in the line to go first.
  claim every other: Text {
    other == name or identical(@players.get(other), (old @players).get(other))
  }

  claim @openers == (old @openers).filter(other => other != name)

  @players.retain((other, _) => other != name)
  @openers.retain(other => other != name)
}

pub fn Family.toggle_playing(edit self, name: Str) {
  claim identical(self, Family { ..old self, players: @players })
  claim identical(@player(name), Player {
    ..(old self).player(name),
    is_playing: not (old self).is_in(name),
  })

  claim every other: Text {
    other == name or identical(@players.get(other), (old @players).get(other))
  }

  edit player = @players.get(name) else panic("the name came from the list of players")
  player.is_playing = not player.is_playing
}

pub fn Family.toggle_choices(edit self, name: Str) {
  claim identical(self, Family { ..old self, players: @players })
  claim identical(@player(name), Player {
    ..(old self).player(name),
    prefers_choices: not (old self).player(name).prefers_choices,
  })

  claim every other: Text {
    other == name or identical(@players.get(other), (old @players).get(other))
  }

  edit player = @players.get(name) else panic("the name came from the list of players")
  player.prefers_choices = not player.prefers_choices
}

pub spec fn Family.is_in(self, name: Str) -> Bool {
  @players.get(name) is some(player) and player.is_playing
}

pub fn Family.playing(self) -> List<Text> {
  claim every name: Text {
    result.count_of(name) == if @is_in(name) { 1 } else { 0 }
  }

  @players.keys().filter(name => @player(name).is_playing)
}

// Says that `name` hasn't opened a game since `other` last did. Someone who has never opened one
// has waited longest of all.
pub spec fn has_waited_as_long(openers: [Text], name: Text, other: Text) -> Bool {
  mine = openers.find(name) else return true
  openers.find(other) is some(theirs) and mine <= theirs
}

// Returns the order of play for a new game. It begins with whoever has waited longest to go first.
pub fn Family.take_seats(edit self) -> List<Text> {
  claim identical(self, Family { ..old self, openers: @openers })
  claim every name: Text {
    result.count_of(name) == if @is_in(name) { 1 } else { 0 }
  }

  claim result.size == (old self).playing().size
  claim every other in result { has_waited_as_long(old @openers, result[0], other) }

  // The opener goes to the back of the line, and everyone else keeps their place in it.
  claim @openers
    == if result.first() is some(opener) {
      (old @openers).filter(other => other != opener) + [opener]
    } else {
      old @openers
    }

  names = @playing()
  first = names.find_min_by(name => @openers.find(name) else -1) else return []
  @openers.retain(other => other != names[first])
  @openers.push(names[first])
  names[first..] + names[..first]
}

pub fn Player.strength(self, subject: Str) -> Int {
  @overall.points + @subject_estimate(subject).points
}

fn Player.subject_estimate(self, subject: Str) -> Estimate {
  @subjects.get(subject) else Estimate {}
}

pub fn Family.player(self, name: Str) -> read Player {
  @players.get(name) else panic("nobody is forgotten during a game")
}

pub fn Family.question_estimate(self, question: Question) -> Estimate {
  @questions.get(question.kind) else Estimate {}
}

pub fn Family.difficulty(self, question: Question) -> Int {
  question.level * points_per_level + @question_estimate(question).points
}

// How many points stronger than the question the player is.
pub fn Family.lead(self, name: Str, question: Question) -> Int {
  @player(name).strength(question.subject) - @difficulty(question)
}

// Says that `recent` is `earlier` and then `wordings`, less the oldest beyond a hundred. A list
// that was already longer keeps its size.
pub spec fn is_latest(recent: [Text], earlier: [Text], wordings: [Text]) -> Bool {
  recent == (earlier + wordings).last_items(max(earlier.size, 100))
}

// The table has seen this question, whether or not it was answered.
pub fn Family.add_recent(edit self, question: Question) {
  claim identical(self, Family { ..old self, recent: @recent })
  claim @recent.last() == question.wording and is_latest(@recent, old @recent, [question.wording])

  @recent.push(question.wording)
  if @recent.size > recent_questions { _ = @recent.remove(0) }
}

// Moves the player's estimates and the question's in opposite directions, by how much of a surprise
// the result was for the way that it was asked.
pub fn Family.learn(edit self, name: Str, question: Question, is_right: Bool, way: Way) {
  claim every subject: Text {
    if is_right {
      @player(name).strength(subject) >= (old self).player(name).strength(subject)
    } else {
      @player(name).strength(subject) <= (old self).player(name).strength(subject)
    }
  }

  claim if is_right {
    @difficulty(question) <= (old self).difficulty(question)
  } else {
    @difficulty(question) >= (old self).difficulty(question)
  }

  claim every other: Text {
    other == name or identical(@players.get(other), (old @players).get(other))
  }

  claim every kind: Text {
    kind == question.kind or @questions.get(kind) == (old @questions).get(kind)
  }

  claim identical(self, Family { ..old self, players: @players, questions: @questions })
  claim @is_in(name) == (old self).is_in(name)
  claim @player(name).prefers_choices == (old self).player(name).prefers_choices

  surprise = (if is_right { 100 } else { 0 }) - way.chance(chance(@lead(name, question)))
  @questions[question.kind] = @question_estimate(question).moved(-surprise, :question)

  edit player = @players.get(name) else panic("nobody is forgotten during a game")
  player.overall = player.overall.moved(surprise, :overall)
  player.subjects[question.subject] =
    player.subject_estimate(question.subject).moved(surprise, :subject)
}
