# Notes

## Open questions
- **Should there be a time limit on an answer?** The spec gives none, so there's none. An adult with
  a pencil and patience can do any sum, so the hardest arithmetic assumes that it's done in the head.
- **What if no question suits a player?** They get the nearest one that's left, and the screen shows
  their real estimated chance. Nobody gets a handicap in points, so a player who is stronger than
  the hardest question keeps an advantage: a made-up uncle at level 12 won nine games in ten. The
  alternative is a handicap, or a warning that he needs harder questions.
- **Should "nearest" go by level or by chance?** It goes by level. With only easy and medium
  questions left, a child at level 3.6 gets a 43% chance, though the easy one's 89% is nearer to 70%.
  Going by chance would lean toward easier questions whenever none is fair.
- **Should a new player have a warm-up?** They don't, so a first game tends to go to whoever's
  starting level was furthest below the truth. A made-up uncle at level 9 who started as "Adult" won
  about eight first games in ten. It takes a game or two to even out.
- **Should a game that's broken off be resumed?** It isn't. It has no winner, and what was learned
  from its turns is kept.
- **May overruling your mark move my estimates?** Rules 4 and 5 disagree if I've since answered a
  generated question of the same kind, as your mark changes how hard mine is thought to have been.
  And if I'm given a point, my later answers are less of a surprise, so my level in a subject can
  end up lower. Rule 4 wins, since it's the spec's. In made-up games neither moved a level by more
  than a quarter. The alternative is to correct that one turn, and leave what later ones taught.
- **Is a question just its wording?** It is. So "How do you say cat?" under both French and Spanish is
  one question, and the second is left out with no warning, though the lobby counts it. And "7 × 8"
  and "8 × 7" are two, so one game can have both. The alternatives are to compare subjects or answers
  as well, and to make each sum only one way around.

## Rules that must always hold
1. Everyone gets the same number of turns, and we take it in turns to go first.
2. No question comes up twice in a game.
3. My question is chosen from my record as it stood before my turn, to give me the same chance as
   everyone else.
4. When we overrule a mark, the score and the estimates end up as if it had been marked that way in
   the first place.
5. A right answer never makes me look weaker, a wrong one never makes me look stronger, and nobody
   else's answer changes my estimates.
6. The quiz remembers us next time, and never wipes a record that it can't read.

## Other rules
- A right answer scores one point at any level. A pass counts as wrong. A tie is a shared win.
- A game has ten rounds unless that's changed, and doesn't start without a question for every turn.
- Each game is opened by whoever at the table has waited longest to open one.
- Someone who has never opened a game, or was forgotten since, has waited longest of all.
- Each round has a subject, and they all have a round before any comes back. Among fair questions,
  one that isn't among the last 100 asked comes first, then one on the round's subject, then the
  least used.
- Case, accents, spaces, most punctuation and a leading "a", "an" or "the" don't matter in an answer.
  Numbers up to 99 may be spelled out in English.
- A minus sign or a decimal point does matter, and two numbers aren't one unless the second has
  three digits, as in "1 000". A comma between digits may be a decimal point or a separator.
- A spelling slip is marked wrong, since Ireland is one slip from Iceland, but the table is told that
  it was close.
- Enter with nothing typed does nothing.
- Any mark, even a pass, can be overruled and overruled back, until the table leaves the results.
  Questions that were dealt in the meantime stand.
- Questions that differ only in case or spacing are one question, and the first that's loaded is
  used. But a space between two words or two numbers counts, so "1 1/2" isn't "11/2".
- Rewording a question, even from "2+2" to "2 + 2", forgets what was learned about it. Changing its
  difficulty shifts that.
- Generated questions of one kind, such as the harder times tables, share one estimate.
- A word puzzle accepts any word on its list that fits. The table can allow others. No word on the
  list answers two of a game's puzzles.
- A file of questions with a mistake in it stops the quiz from starting, and the line is named.
- Two players can't have names that differ only in case.
- The record is saved at every change. If that fails, the game goes on with a warning, and the save
  is tried again. Only one quiz can use a record at a time.
