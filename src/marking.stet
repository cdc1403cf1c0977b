// Compares a typed answer with the right ones.
import unicode
import ./piece { agree }
import ./reading { readings }
import ./slip

// A `close` answer is one slip away from a right one. It doesn't score, since Ireland is one slip
// from Iceland, but the table is invited to overrule it.
pub type Verdict = right | close | wrong | passed

pub fn mark(typed: Str, answers: [Text]) -> Verdict {
  claim (result is :passed) == unicode.trim(typed).is_empty()
  claim if result is not :passed {
    (result is :right) == answers.any(
      answer => readings(answer).any(form => readings(typed).any(given => agree(given, form)))
    )
  }

  if unicode.trim(typed).is_empty() { return :passed }
  if is_match(typed, answers) { return :right }
  if slip.is_one_away(typed, answers) { :close } else { :wrong }
}

pub fn is_match(typed: Str, answers: [Text]) -> Bool {
  claim if answers.has(typed) { result }

  forms = readings(typed)
  answers.any(answer => readings(answer).any(form => forms.any(given => agree(given, form))))
}
