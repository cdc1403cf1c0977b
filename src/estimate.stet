// Players and questions are measured on one scale, as in the Rasch model and in Elo ratings. A
// player has the same chance on any question of their own level.

// A question's rough difficulty, or a first guess at a player's strength.
pub type Level = Int where 1 <= it <= 10

pub const points_per_level = 100

// The scale has ends, far beyond any question, so that a streak can't run away.
const max_points = 2000

// Every estimate has reached its smallest step well before this, so counting stops here.
const max_answers = 100

pub type Points = Int where -max_points <= it <= max_points
pub type Answers = Int where 0 <= it <= max_answers
pub type Percent = Int where 1 <= it <= 99

// The chance that the quiz aims to give everyone.
pub const target_chance = 70

// Each level multiplies the odds of a right answer by e^0.8, which is a little over 2.
const log_odds_per_level = 0.8

pub data Estimate { points: Points = 0, answers: Answers = 0 }

// How quickly an estimate moves. Its first guess counts for as much as `head_start` answers. It
// never moves by less than `min_step`, because children grow.
pub table Pace | head_start: Answers | min_step: Points {
  overall      | 2                   | 25
  subject      | 6                   | 30
  question     | 12                  | 10
}

// A step is this many points, divided by the number of answers behind the estimate.
const total_step = 600

// The chance of a right answer from a player who is `lead` points stronger than the question.
pub fn chance(lead: Int) -> Percent {
  target_odds = F64(target_chance) / F64(100 - target_chance)
  odds = target_odds * (log_odds_per_level * F64(lead) / F64(points_per_level)).exp()
  (100.0 - 100.0 / (1.0 + odds)).round().to_int_clamped(1, 99)
}

// `surprise` is how far the result was above what was expected, in percent.
pub fn Estimate.moved(self, surprise: Int, pace: Pace) -> Estimate {
  require -100 <= surprise <= 100
  claim if surprise >= 0 { result.points >= @points }
  claim if surprise <= 0 { result.points <= @points }

  // However settled it is, a surprise moves it, unless it's at the end of the scale.
  claim if surprise >= 10 and @points < max_points { result.points > @points }
  claim if surprise <= -10 and @points > -max_points { result.points < @points }

  step = max(total_step / (pace.head_start + @answers), pace.min_step)
  Estimate {
    points: (@points + step * surprise / 100).clamp(-max_points, max_points),
    answers: min(@answers + 1, max_answers),
  }
}

// Writes points as a level with one decimal, such as 3.5. No child is told that they're below zero.
pub fn level_text(points: Int) -> Text {
  tenths = (points + 5) / 10
  if tenths < 10 { "<1" } else { "{tenths / 10}.{tenths % 10}" }
}
