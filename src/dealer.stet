// Chooses the question for a turn, and the way to ask it.
import ./estimate { Percent, chance, target_chance }
import ./family { Family }
import ./question { Question }
import ./way { Way }

// A typed question is fair if it's within this many points of the player's strength in its subject.
const fair_gap = 60

// That gives these chances, which are what's fair with choices.
const min_fair_chance = 59
const max_fair_chance = 79

// Says that `dealt` is from the deck, hasn't been asked and can be asked in this way, and that no
// question that's left would be better in any way.
pub spec fn is_fairest(
  dealt: Question,
  way: Way,
  deck: [Question],
  asked: Set<Text>,
  family: Family,
  name: Str,
) -> Bool {
  deck.has(dealt) and not asked.has(dealt.key) and dealt.allows(way) and every other in deck {
    every other_way: Way {
      asked.has(other.key)
        or not other.allows(other_way)
        or not is_better(other, other_way, dealt, way, family, name)
    }
  }
}

// Of two that are fair, the earlier way is better. Of two that aren't, it's the chance that's
// nearer to 70%, then the earlier way, and then the nearer level.
spec fn is_better(
  first: Question,
  first_way: Way,
  second: Question,
  second_way: Way,
  family: Family,
  name: Str,
) -> Bool {
  is_earlier = is_tried_before(first_way, second_way, family, name)
  if is_fair(family, name, second, second_way) {
    return is_fair(family, name, first, first_way) and is_earlier
  }

  if is_fair(family, name, first, first_way) { return true }
  first_miss = percent_from_70(family, name, first, first_way)
  second_miss = percent_from_70(family, name, second, second_way)
  if first_miss != second_miss { return first_miss < second_miss }
  if first_way != second_way { return is_earlier }
  distance(family, name, first) < distance(family, name, second)
}

// More choices come before fewer. Typing is first, or last for a player who'd rather pick.
spec fn is_tried_before(first: Way, second: Way, family: Family, name: Str) -> Bool {
  would_rather_pick = family.players.get(name)?.prefers_choices else false
  match (first, second) {
    (:typed, :typed) => false
    (:typed, _) => not would_rather_pick
    (_, :typed) => would_rather_pick
    else => first.choice_count > second.choice_count
  }
}

// Says that no question that's left, and is as good as `dealt` in this way, comes before it in a
// round on `subject`.
pub spec fn is_preferred(
  dealt: Question,
  way: Way,
  deck: [Question],
  asked: Set<Text>,
  family: Family,
  name: Str,
  subject: Str,
) -> Bool {
  every other in deck {
    asked.has(other.key)
      or not other.allows(way)
      or is_better(dealt, way, other, way, family, name)
      or not comes_before(other, dealt, family, subject)
  }
}

spec fn comes_before(first: Question, second: Question, family: Family, subject: Str) -> Bool {
  if family.recent.has(first.wording) != family.recent.has(second.wording) {
    family.recent.has(second.wording)
  } else if (first.subject == subject) != (second.subject == subject) {
    first.subject == subject
  } else {
    times_used(family, first) < times_used(family, second)
  }
}

spec fn times_used(family: Family, question: Question) -> Int {
  family.questions.get(question.kind)?.answers else 0
}

spec fn is_fair(family: Family, name: Str, question: Question, way: Way) -> Bool {
  if way is :typed {
    distance(family, name, question) <= 60
  } else {
    59 <= way.chance(chance(points_ahead(family, name, question))) <= 79
  }
}

spec fn percent_from_70(family: Family, name: Str, question: Question, way: Way) -> Int {
  percent = way.chance(chance(points_ahead(family, name, question)))
  max(percent - 70, 70 - percent)
}

spec fn distance(family: Family, name: Str, question: Question) -> Int {
  max(points_ahead(family, name, question), -points_ahead(family, name, question))
}

spec fn points_ahead(family: Family, name: Str, question: Question) -> Int {
  player = family.players.get(name) else return 0
  strength = player.overall.points + (player.subjects.get(question.subject)?.points else 0)
  difficulty = 100 * question.level + (family.questions.get(question.kind)?.points else 0)
  strength - difficulty
}

// How well a question suits a player in one way of asking it. The least is the best.
data Rank { is_unfair: Bool, miss: Int, way_order: Int, gap: Int }

Rank is Ordered

// All fair questions count as on the target, and at the player's level.
fn rank(lead: Int, if_typed: Percent, way: Way, prefers_choices: Bool) -> Rank {
  percent = way.chance(if_typed)
  is_unfair = if way is :typed {
    lead.abs() > fair_gap
  } else {
    percent < min_fair_chance or percent > max_fair_chance
  }

  Rank {
    is_unfair,
    miss: if is_unfair { (percent - target_chance).abs() } else { 0 },
    way_order: if prefers_choices and way is :typed { Way.all.size } else { Int(way) },
    gap: if is_unfair { lead.abs() } else { 0 },
  }
}

fn best_way(question: Question, lead: Int, prefers_choices: Bool) -> (Way, Rank) {
  claim question.allows(result.0)
    and result.1 == rank(lead, chance(lead), result.0, prefers_choices)
  claim every way: Way {
    not question.allows(way) or result.1 <= rank(lead, chance(lead), way, prefers_choices)
  }

  if_typed = chance(lead)
  var best = (Way.typed, rank(lead, if_typed, :typed, prefers_choices))
  for way in [Way.four, :three, :two] {
    if not question.allows(way) { continue }
    ranked = rank(lead, if_typed, way, prefers_choices)
    if ranked < best.1 { best = (way, ranked) }
  }

  best
}

// The rank comes first. After that it prefers a question that hasn't come up lately, then one on
// the round's subject, then the least used, and then the nearest. `asked` holds keys.
pub fn deal(
  deck: [Question],
  asked: Set<Text>,
  family: Family,
  name: Str,
  subject: Str,
) -> (Question, Way)? {
  require family.players.has(name)
  claim (result is none) == deck.all(question => asked.has(question.key))
  claim if result is some((dealt, way)) { is_fairest(dealt, way, deck, asked, family, name) }
  claim if result is some((dealt, way)) {
    is_preferred(dealt, way, deck, asked, family, name, subject)
  }

  // Nobody gets an unfair question while a fair one is left, in any way.
  claim if result is some((dealt, way)) and not is_fair(family, name, dealt, way) {
    every other in deck {
      every other_way: Way {
        asked.has(other.key)
          or not other.allows(other_way)
          or not is_fair(family, name, other, other_way)
      }
    }
  }

  recent = Set.of(family.recent)
  prefers_choices = family.player(name).prefers_choices
  best = try deck.min_by(question => {
    lead = family.lead(name, question)
    (
      asked.has(question.key),
      best_way(question, lead, prefers_choices).1,
      recent.has(question.wording),
      question.subject != subject,
      family.question_estimate(question).answers,
      lead.abs(),
    )
  })

  if asked.has(best.key) { return none }
  (best, best_way(best, family.lead(name, best), prefers_choices).0)
}
