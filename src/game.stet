// One game: whose turn it is, what they're asked, and how they did.
import random { Rng }
import ./dealer
import ./family { Family, has_waited_as_long, is_latest }
import ./marking { Verdict }
import ./question { Question, has_first_of_each, without_repeats }
import ./way { Way }

pub type Rounds = Size where it >= 1

// `seat` is the player's position in the game's `seats`, `given` is what they typed or picked, and
// `verdict` is the program's own mark.
pub data Turn {
  seat: Size,
  question: Question,
  way: Way,
  given: Text,
  verdict: Verdict,
  is_overruled: Bool = false,
}

pub fn Turn.is_right(self) -> Bool {
  claim result == earns_point(self)

  (@verdict is :right) != @is_overruled
}

// A slip, a miss or a pass scores only if the table says so.
spec fn earns_point(turn: Turn) -> Bool {
  match turn.verdict {
    :right => not turn.is_overruled
    :close | :wrong | :passed => turn.is_overruled
  }
}

pub type Game {
  // The players' names, in the order of the first round.
  pub readonly seats: List<Text>,
  pub readonly rounds: Rounds,
  pub readonly finished_rounds: Size = 0,
  // How many players have had their turn in the current round.
  place: Size = 0,
  pub readonly turns: List<Turn> = [],
  // Each question that has been answered or swapped, in order.
  asked: List<Question> = [],
  // The question that's waiting for an answer. It's none between turns.
  pub readonly question: Question? = none,
  // How that question is asked.
  pub readonly way: Way = :typed,
  // The record from before the first turn.
  start: Family,
  // The record, with all that the turns so far have taught it, and the questions that were asked.
  pub readonly family: Family,
  deck: Frozen<List<Question>>,
  // The rounds go through these in order.
  subjects: List<Text>,
}
  claim @place < @seats.size
  claim @turns.size == @finished_rounds * @seats.size + @place
  claim every turn in @turns { turn.seat < @seats.size }
  // Each player who is in has exactly one seat, and nobody else has any.
  claim every name: Text {
    @seats.count_of(name) == if @start.is_in(name) { 1 } else { 0 }
  }
  claim @finished_rounds < @rounds
    or (@finished_rounds == @rounds and @place == 0 and @question is none)
  // Everyone has had one turn in each finished round, and at most one in the current round.
  claim every seat in 0..@seats.size {
    @turns.count(turn => turn.seat == seat)
      == @finished_rounds
        + if place_of(seat, @finished_rounds, @seats.size) < @place { 1 } else { 0 }
  }
  // The program's own mark is always the marking of what was given, and a pick is never close.
  claim every turn in @turns {
    verdict = marking.mark(turn.given, turn.question.answers)
    turn.verdict == if turn.way is not :typed and verdict is :close { :wrong } else { verdict }
  }
  // The estimates follow from the marks as they stand now, however they came to be that way.
  claim record_after(@start, @seats, @turns) is some(learned) and has_estimates_of(@family, learned)
  claim @family.openers == @start.openers
  // A swapped question is as recent as an answered one.
  claim is_latest(@family.recent, @start.recent, @asked.map(card => card.wording))
  claim @turns.size <= @asked.size and every turn in @turns { @asked.has(turn.question) }
  // There's a different question for every turn, besides those that were swapped.
  claim @deck.all_distinct(card => card.key)
    and @deck.size - (@asked.size - @turns.size) >= @seats.size * @rounds
  // Each of the deck's subjects is listed once.
  claim @subjects.all_distinct(subject => subject)
  claim @deck.all(card => @subjects.has(card.subject))
  claim @subjects.all(subject => @deck.any(card => card.subject == subject))
  // No question is asked twice, even if it was swapped.
  claim @asked.all_distinct(card => card.key)
  claim every later in 0..@turns.size {
    every earlier in 0..later { @turns[earlier].question.key != @turns[later].question.key }
  }
  claim if @question is some(dealt) {
    every card in @asked { card.key != dealt.key }
  }
  // The waiting question and its way are the fairest for the player who has to answer it.
  claim if @question is some(dealt) {
    dealer.is_fairest(
      dealt,
      @way,
      @deck,
      keys_of(@asked),
      @family,
      @seats[seat_at(@place, @finished_rounds, @seats.size)],
    )
  }

// When a seat's turn comes in a round, counting from 0.
spec fn place_of(seat: Int, round: Int, seat_count: Int) -> Int {
  first = if seat_count > 0 { round % seat_count } else { 0 }
  if seat >= first { seat - first } else { seat - first + seat_count }
}

// Each round starts one seat further around the table.
fn seat_at(place: Size, round: Size, seat_count: Size) -> Size {
  require place < seat_count
  claim result < seat_count and place_of(result, round, seat_count) == place

  seat = round % seat_count + place
  if seat < seat_count { seat } else { seat - seat_count }
}

fn keys_of(questions: [Question]) -> Set<Text> {
  claim every key: Text {
    result.has(key) == questions.any(question => question.key == key)
  }

  Set.of(questions.map(question => question.key))
}

// Takes the estimates back to the start, and learns from each turn again. An answer changes how
// surprising the later ones were, so a mark can't be undone by itself.
fn relearn(edit family: Family, start: Family, seats: [Text], turns: [Turn]) {
  claim identical(family, Family {
    ..old family,
    players: family.players,
    questions: family.questions,
  })

  claim record_after(start, seats, turns) is some(learned) and has_estimates_of(family, learned)

  family.players = start.players
  family.questions = start.questions
  for done, turn in turns {
    invariant record_after(start, seats, turns[..done]) is some(learned)
      and has_estimates_of(family, learned)

    family.learn(seats[turn.seat], turn.question, turn.is_right(), turn.way)
  }
}

spec fn has_estimates_of(family: Family, other: Family) -> Bool {
  identical(family.players, other.players) and identical(family.questions, other.questions)
}

// The record that has learned from each turn once and in order, for the player who took it. It
// depends on who got the point, and not on whether the program or the table gave it.
spec fn record_after(start: Family, seats: [Text], turns: [Turn]) -> Family? {
  last = turns.last() else return start
  before = try record_after(start, seats, turns[..turns.size - 1])
  taught(before, try seats.get(last.seat), last.question, earns_point(last), last.way)
}

// This is for claims, which can't call a function that edits its argument.
fn taught(family: Family, name: Str, question: Question, is_right: Bool, way: Way) -> Family? {
  var after = copy family
  after.learn(name, question, is_right, way)
  after
}

// A right pick, which may be a guess, never says more for a player than typing the answer would.
pub proof fn a_pick_says_no_more(
  family: Family,
  name: Str,
  question: Question,
  way: Way,
  subject: Str,
) {
  claim if taught(family, name, question, true, way) is some(picked)
      and taught(family, name, question, true, :typed) is some(typed) {
    picked.player(name).strength(subject) <= typed.player(name).strength(subject)
  }
}

pub type Refusal = nobody_playing | too_few_questions(have: Size, need: Int)

// A game doesn't start unless it has a different question for every turn.
pub fn Game.new(take family: Family, questions: [Question], rounds: Rounds, edit rng: Rng) -> Game {
  claim succeeds == (0 < (old family).playing().size * rounds <= without_repeats(questions).size)
  claim if succeeds {
    result.turns.is_empty() and result.asked.is_empty() and result.rounds == rounds
  }

  claim if succeeds { has_first_of_each(result.deck, questions) }

  // It starts from the family's record, in which only the line of openers has changed.
  claim if succeeds {
    identical(result.start, Family { ..old family, openers: result.start.openers })
      and result.start.openers
        == (old family).openers.filter(other => other != result.seats[0]) + [result.seats[0]]
  }

  // The first turn goes to whoever has waited longest for one.
  claim if succeeds {
    result.seat() == 0 and every other in result.seats {
      has_waited_as_long((old family).openers, result.seats[0], other)
    }
  }

  seats = family.take_seats()
  if seats.is_empty() { fail Refusal.nobody_playing }

  var deck = without_repeats(questions)
  need = seats.size * rounds
  if deck.size < need { fail Refusal.too_few_questions(have: deck.size, need: need) }

  // The dealer takes the first of several questions that are equally good.
  rng.shuffle(edit deck)
  var subjects = Set.of(deck.map(question => question.subject)).keys()
  rng.shuffle(edit subjects)
  Game { seats, rounds, start: family, family, deck: Frozen.of(deck), subjects }
}

pub fn Game.is_over(self) -> Bool {
  // A game ends only when everyone has had exactly one turn for each round.
  claim result
    == every seat in 0..@seats.size { @turns.count(turn => turn.seat == seat) == @rounds }

  // The same goes for people, and someone who sat out has had no turn at all.
  claim if result {
    every name: Text {
      @turns.count(turn => @seats[turn.seat] == name)
        == if @start.is_in(name) { @rounds } else { 0 }
    }
  }

  // The seat that's due next is still short of a turn.
  spec next = seat_at(@place, @finished_rounds, @seats.size)
  prove @turns.count(turn => turn.seat == next) == @finished_rounds
  prove every name: Text {
    @turns.count(turn => @seats[turn.seat] == name)
      == if @seats.find(name) is some(seat) { @turns.count(turn => turn.seat == seat) } else { 0 }
  } by {
    turns_by_name(@turns, @seats, name)
  }

  @finished_rounds == @rounds
}

// If a player has at most one seat, their turns are that seat's turns.
proof fn turns_by_name(turns: [Turn], seats: [Text], name: Text) {
  require seats.count_of(name) <= 1, every turn in turns { turn.seat < seats.size }
  claim turns.count(turn => seats[turn.seat] == name)
    == if seats.find(name) is some(seat) { turns.count(turn => turn.seat == seat) } else { 0 }
}

// The seat whose turn it is, or is about to be.
pub fn Game.seat(self) -> Size {
  claim if @place == 0 { result == @finished_rounds % @seats.size }

  seat_at(@place, @finished_rounds, @seats.size)
}

proof fn a_question_is_left(deck: [Question], asked: [Question]) {
  require deck.all_distinct(card => card.key), asked.size < deck.size
  claim any card in deck { not asked.any(question => question.key == card.key) }

  if deck.all(card => asked.any(question => question.key == card.key)) {
    pigeonhole(deck, card => card.key, asked.map(question => question.key))
  }
}

pub fn Game.deal(edit self) {
  require @question is none, not @is_over()
  claim @question is not none
  claim identical(self, Game { ..old self, question: @question, way: @way })

  // The rounds go through the subjects in order, and then start again.
  claim @question is some(dealt)
    and dealer.is_preferred(
      dealt,
      @way,
      @deck,
      keys_of(@asked),
      @family,
      @seats[@seat()],
      @subjects[@turns.size / @seats.size % @subjects.size],
    )

  // The deck never runs out before the game does.
  claim dealer.deal never returned none

  proof a_question_is_left(@deck, @asked)
  subject = @subjects[@finished_rounds % @subjects.size]
  (dealt, way) = dealer.deal(@deck, keys_of(@asked), @family, @seats[@seat()], subject)
    else panic("a game keeps a question for every turn")
  @question = dealt
  @way = way
}

// A swap mustn't use up a question that this turn or a later one will need.
pub fn Game.has_a_spare_question(self) -> Bool {
  turns_left = @seats.size * @rounds - @turns.size
  @deck.size - @asked.size > turns_left
}

// Sets the waiting question aside with no mark, and deals the same player another.
pub fn Game.swap_question(edit self) {
  require @question is not none, @has_a_spare_question()
  claim old @question is some(spoiled)
    and @asked == old @asked + [spoiled]
    and @family.recent.last() == spoiled.wording

  // It's still the same turn, and no score or estimate has changed.
  claim identical(self, Game {
    ..old self,
    asked: @asked,
    question: @question,
    way: @way,
    family: @family,
  })

  claim identical(@family, Family { ..old @family, recent: @family.recent })
  claim every seat in 0..@seats.size { @score(seat) == (old self).score(seat) }

  // The new question is chosen as any other is.
  claim @question is some(dealt)
    and dealer.is_preferred(
      dealt,
      @way,
      @deck,
      keys_of(@asked),
      @family,
      @seats[@seat()],
      @subjects[@turns.size / @seats.size % @subjects.size],
    )

  question = @question else panic("there's a question to swap")
  @question = none
  @asked.push(question)
  @family.add_recent(question)
  @deal()
}

// A blank answer is a pass.
pub fn Game.answer(edit self, given: Str) {
  require @question is some(waiting) and waiting.accepts(@way, given)
  claim identical(@start, old @start) and @seats == old @seats and @rounds == old @rounds
  claim identical(@deck, old @deck) and @subjects == old @subjects
  claim @turns.size == old @turns.size + 1 and @turns[..old @turns.size] == old @turns
  claim @turns.last() is some(turn)
    and turn.question == old @question
    and turn.seat == (old self).seat()
    and turn.way == old @way
    and turn.given == given
    and not turn.is_overruled
    and @asked == old @asked + [turn.question]

  // The record learns this one answer, and its question is the most recent.
  spec name = (old @seats)[(old self).seat()]
  claim @turns.last() is some(turn)
    and taught(old @family, name, turn.question, earns_point(turn), turn.way) is some(learned)
    and identical(@family, Family { ..learned, recent: @family.recent })
    and @family.recent.last() == turn.question.wording
    and is_latest(@family.recent, (old @family).recent, [turn.question.wording])
  claim every subject: Text {
    before = (old @family).player(name).strength(subject)
    after = @family.player(name).strength(subject)
    @turns.last() is some(turn)
      and if earns_point(turn) { after >= before } else { after <= before }
  }

  claim every other: Text {
    other == name or identical(@family.players.get(other), (old @family).players.get(other))
  }

  question = @question else panic("there's a question to answer")
  turn = Turn { seat: @seat(), question, way: @way, given, verdict: question.mark(@way, given) }
  @question = none
  @asked.push(question)
  @family.add_recent(question)
  @family.learn(@seats[turn.seat], question, turn.is_right(), turn.way)

  // Learning this turn gives the estimates that learning all of them again would.
  prove record_after(@start, @seats, @turns) is some(earlier)
    and taught(earlier, name, question, earns_point(turn), turn.way) is some(learned)
    and has_estimates_of(@family, learned)

  @turns.push(turn)
  @place += 1
  if @place == @seats.size {
    @place = 0
    @finished_rounds += 1
  }
}

// Turns a right mark into a wrong one, or the reverse. This is allowed only between turns, so that
// a waiting question is never one that was chosen from a mistaken record.
pub fn Game.overrule(edit self, index: Size) {
  require @question is none, index < @turns.size
  claim identical(self, Game { ..old self, turns: @turns, family: @family })
  claim @turns.size == old @turns.size
    and @turns[index].is_right() != (old @turns)[index].is_right()
  claim @turns[index] == Turn { ..(old @turns)[index], is_overruled: @turns[index].is_overruled }
  claim every other in 0..@turns.size { other == index or @turns[other] == (old @turns)[other] }

  // That player gains or loses exactly one point, and nobody else's score changes.
  claim every seat in 0..@seats.size {
    @score(seat) - (old self).score(seat)
      == if seat != @turns[index].seat { 0 } else if @turns[index].is_right() { 1 } else { -1 }
  }

  @turns[index].is_overruled = not @turns[index].is_overruled
  relearn(edit @family, @start, @seats, @turns)
}

// Ends the game early, but not before everyone has had the same number of turns.
pub fn Game.make_this_the_last_round(edit self) {
  claim identical(self, Game { ..old self, rounds: @rounds }) and @rounds <= old @rounds

  // No round that has begun is dropped, and none is added except a first.
  claim @rounds
    == max(1, (@turns.size + if @question is none { 0 } else { 1 }).ceil_div(@seats.size))

  is_under_way = @place > 0 or @question is not none or @finished_rounds == 0
  @rounds = if is_under_way { @finished_rounds + 1 } else { @finished_rounds }
}

pub fn Game.score(self, seat: Size) -> Size {
  claim result == @turns.count(turn => turn.seat == seat and earns_point(turn))

  @turns.count(turn => turn.seat == seat and turn.is_right())
}

spec fn Game.is_unbeaten(self, seat: Size) -> Bool {
  every other in 0..@seats.size { @score(other) <= @score(seat) }
}

// The names of everyone who has the top score.
pub fn Game.leaders(self) -> List<Text> {
  claim not result.is_empty() and every name in result { @seats.has(name) }
  claim every seat, name in @seats {
    result.count_of(name) == if @is_unbeaten(seat) { 1 } else { 0 }
  }

  scores = List.filled_by(@seats.size, seat => @score(seat))
  prove every a in 0..@seats.size {
    every b in 0..a { @seats[a] != @seats[b] }
  }

  var names = List<Text>()
  for seat, name in @seats {
    invariant every other in 0..@seats.size {
      names.count_of(@seats[other])
        == if other < seat and scores[other] == scores.max() { 1 } else { 0 }
    }

    if scores[seat] == scores.max() { names.push(name) }
  }

  names
}
