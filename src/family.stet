// The players, and all that the quiz remembers about them.
import unicode

// A first guess at a new player's level, which their answers soon correct.
pub table Stage | title: Str                | level: Int {
  little        | "Little one (4 to 6)"     | 1
  child         | "Child (7 to 9)"          | 3
  older_child   | "Older child (10 to 13)"  | 4
  teenager      | "Teenager"                | 5
  adult         | "Adult"                   | 6
  champion      | "The one who always wins" | 8
}

pub data Player { level: Int, is_playing: Bool = true }

// The players are kept by name, in the order that they joined.
pub data Family { players: Map<Text, Player> = Map() }

pub table NameProblem | message: Str {
  blank               | "Type a name first."
  taken               | "Someone already has that name."
}

pub fn Family.name_problem(self, name: Str) -> NameProblem? {
  key = unicode.name_key(unicode.trim(name))
  if key.is_empty() { return :blank }
  if @players.any((other, _) => unicode.name_key(other) == key) { :taken } else { none }
}

pub fn Family.add(edit self, name: Str, stage: Stage) {
  if @name_problem(name) is some(problem) { fail problem }
  @players[unicode.trim(name)] = Player { level: stage.level }
}

pub fn Family.forget(edit self, name: Str) { @players.retain((other, _) => other != name) }

pub fn Family.toggle_playing(edit self, name: Str) {
  edit player = @players.get(name) else panic("the name came from the list of players")
  player.is_playing = not player.is_playing
}
