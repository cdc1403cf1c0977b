# Notes

## Open questions
- **Should there be a time limit on an answer?** The spec gives none, so there's none. An adult with
  a pencil and patience can do any sum, so the hardest arithmetic assumes that it's done in the head.
- **What if no question suits a player?** They get the nearest one that's left, and the screen shows
  their real estimated chance. Nobody gets a handicap in points, so a player who is stronger than
  the hardest question keeps an advantage.
- **Should a game that's broken off be resumed?** It isn't. It has no winner, and what was learned
  from its turns is kept.

## Rules that must always hold
1. Everyone gets the same number of turns, and we take it in turns to go first.
2. No question comes up twice in a game.
3. My question is chosen from my record as it stood before my turn, to give me the same chance as
   everyone else.
4. When we overrule a mark, the score and the estimates end up as if it had been marked that way in
   the first place.
5. A right answer never makes me look weaker, a wrong one never makes me look stronger, and nobody
   else's answer changes my estimates.
6. The quiz remembers us next time, and never wipes a record that it can't read.
