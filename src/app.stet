// The state of the interface, and how it starts and ends a game.
import random { Rng }
import ./arithmetic
import ./collection { Collection }
import ./family { Family }
import ./game { Game, Rounds }
import ./words

// What's open on top of the list of players.
pub type Dialog = naming(Text) | choosing_stage(Text) | forgetting(Text)

// What the player has done so far about the question that's waiting.
pub type Input = typing(Text) | picking(choices: List<Text>, selected: Size?)

// Where a game has got to.
pub type Scene = asking(Input) | marked | results

// What's open on top of a game's scene.
pub type Overlay = reviewing(turn: Size) | confirming_finish | confirming_swap

pub data Match {
  game: Game,
  scene: Scene,
  // This puts the choices in order.
  rng: Rng,
  overlay: Overlay? = none,
}

pub data App {
  // During a game, this is the record from before it, and `record` returns the current one.
  family: Family,
  // The questions from the family's files. The state is copied at every key, and they needn't be.
  loaded: Frozen<Collection>,
  uses_generated: Bool,
  rng: Rng,
  rounds: Rounds = 10,
  playing: Match? = none,
  selected_player: Size = 0,
  dialog: Dialog? = none,
  // Why the last key did nothing.
  notice: Text = "",
}

pub fn App.new(take family: Family, take loaded: Collection, take rng: Rng) -> App {
  App { family, uses_generated: loaded.questions.is_empty(), loaded: Frozen.of(loaded), rng }
}

pub fn App.record(self) -> read Family {
  if @playing is some(current) { current.game.family } else { @family }
}

pub fn App.start_game(edit self) {
  claim identical(@family, old @family)

  // A game begins from all that's known so far.
  claim if old @playing is none and @playing is some(current) {
    identical(current.game.family, Family { ..@family, openers: current.game.family.openers })
      and current.game.rounds == @rounds
  }

  // It asks for a game, and unless that's refused, a question is waiting.
  claim Game.new called
  claim if Game.new returned _ {
    @playing is some(current) and current.game.question is not none
  }

  // The family's own questions last exactly as many turns as the lobby counts.
  claim if old @playing is none and not @uses_generated {
    (@playing is not none) == (0 < @family.playing().size * @rounds <= @loaded.questions.size)
  }

  var questions = copy @loaded.questions
  if @uses_generated {
    questions += arithmetic.questions(@family.playing().size * @rounds, edit @rng)
    questions += words.questions(edit @rng)
  }

  var game = Game(@family, questions, @rounds, edit @rng) catch refusal {
    @notice = match refusal {
      :nobody_playing => "Nobody is playing yet."
      :too_few_questions(have, need) =>
        "That takes {need} questions, and you have {have}. Add some, or play fewer rounds."
    }

    return
  }

  game.deal()
  @notice.clear()
  var rng = random.new(@rng.next())
  scene = question_scene(game, edit rng)
  @playing = Match { game, scene, rng }
}

fn question_scene(game: Game, edit rng: Rng) -> Scene {
  if game.way is :typed { return :asking(:typing("")) }
  question = game.question else panic("a question is dealt before it's asked")
  :asking(:picking(choices: question.offer(game.way, edit rng), selected: none))
}

pub fn App.leave_game(edit self) {
  claim @playing is none and identical(@family, (old self).record())

  @family = @record()
  @playing = none
}

pub fn Match.answer(edit self, given: Str) {
  // allow(slow-guard): a pick is looked for among at most four choices.
  @game.answer(given)
  @scene = :marked
}

pub fn Match.swap_question(edit self) {
  @game.swap_question()
  @scene = question_scene(@game, edit @rng)
}

pub fn Match.go_on(edit self) {
  if @game.is_over() {
    @scene = :results
  } else {
    @game.deal()
    @scene = question_scene(@game, edit @rng)
  }
}
