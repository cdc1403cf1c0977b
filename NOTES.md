# Notes

## Rules that must always hold
1. Everyone gets the same number of turns, and we take it in turns to go first.
2. No question comes up twice in a game, in the same way or another, even if it was swapped, and
   neither does a made-up sum turned around.
3. My question is chosen from my record as it stood before my turn, to give me the same chance as
   everyone else.
4. When we overrule a mark, the score and the estimates end up as if it had been marked that way in
   the first place, however each question was asked.
5. As it's given, a right answer never makes me look weaker, a wrong one never makes me look
   stronger, and nobody else's answer changes my estimates. Overruling a mark goes by rule 4.
6. The quiz remembers us next time, and never wipes a record that it can't read.
7. The lobby's count of our own questions is the number that a game can deal.
8. If any unasked question is fair for me in some way, I get a fair one. Otherwise none, in any way,
   would have given me a chance nearer to 70% than the one I get.
9. Exactly one of my choices is right, no two are the same, and neither its place in the list nor a
   made-up number's size gives it away.
10. A swap changes nobody's score, and no estimate of a player or a question. The question that I
    get instead is chosen for me by the same rules as any other.
11. Leaving out or adding a minus sign that counts makes my answer wrong.
12. Zeros, small digits and fractions never make a number match one of another value. So `log28` is
    wrong for `log₂8`, and `log2 8` is right.

## Other rules
- A right answer scores one point at any level. A pass counts as wrong. A tie is a shared win.
- There's no time limit on an answer.
- There's no handicap in points, and no warm-up for a new player.
- A game that's broken off isn't resumed. It has no winner, and what it taught is kept.
- A game has ten rounds unless that's changed, and doesn't start without a question for every turn.
- Each game is opened by whoever at the table has waited longest to open one.
- Someone who has never opened a game, or was forgotten since, has waited longest of all.
- Each round has a subject, and they all have a round before any comes back. Among fair questions,
  one that isn't among the last 100 asked comes first, then one on the round's subject, then the
  least used.
- A question is typed, or has four, three or two choices, as far as its wrong answers allow. The
  choices are its first answer and its first wrong answers. A right pick scores one point too.
- If the chance shown for typing would be p%, then with n choices it's p + (100 − p) / n, rounded
  with halves up, and at most 99. That's fair from 59 to 79. Typing is fair within 0.6 of a level.
- The deal uses the first way in which any unasked question is fair: typed, four, three, two. For a
  player who'd rather pick, it's four, three, two, typed. Only a new Little one starts like that.
- With no fair question left, nearness to 70% goes by the chance as the screen shows it. A tie goes
  to the earlier way, then the nearest in level, and after that as among fair questions.
- The estimates move by how surprising the result was at the chance for the way that it was asked.
- Case, accents, spaces, most punctuation and a leading "a", "an" or "the" don't matter in an answer.
  Numbers up to 99 may be spelled out in English.
- A decimal point does matter, and two numbers aren't one unless the second has three digits, as in
  "1 000". After a decimal, that takes a space alone, as in "3.141 592". A comma between digits may
  be a decimal point or a separator, so "1,10" matches "1,1", and "1, 10" doesn't.
- Every zero counts in what isn't a decimal, such as "1.1.2000" or "No.50", and in what may be
  thousands, such as the 000 of "1.000,5".
- Raised digits never match lowered ones, or part of a fraction. "10⁻³" matches "10^-3". A dash
  before a raised digit always counts. Otherwise a small digit or a fraction beside a dash is a
  digit.
- Each dash that may be a hyphen is read by itself. A missing or extra dash is never a close slip.
  In an answer that's nothing but punctuation, such as Morse code, all of it counts.
- A spelling slip is marked wrong, since Ireland is one slip from Iceland, but the table is told that
  it was close. A wrong pick is never close.
- Enter with nothing typed or selected does nothing, and neither does typing at a list of choices.
- No choice is selected at first. Down then selects the first and Up the last, and both stop at the
  ends. If the choices are too long to fit, each has one row, and the selected one opens out.
- The keys at the foot name Down until a choice is selected, and then Enter.
- The mark and the review show what was picked, and from how many choices.
- We can swap as often as we like, so long as that leaves an unasked question for this turn and each
  later one. A game never loses a round for a swap. Finishing early frees the questions of the
  rounds that are dropped.
- A swapped question gets no mark, its answer isn't shown, and it doesn't count as used. It goes
  among the last 100 asked at once, and overruling a mark leaves that list as it is.
- Backing out of a swap leaves what was typed or selected. After a swap, the new question starts
  from its top, with nothing typed or selected.
- Any mark, even a pass, can be overruled and overruled back, until the table leaves the results.
  Questions that were dealt in the meantime stand.
- Overruling a mark also changes what the later turns taught. So it can move the level of someone
  who has since had a generated question of the same kind, and a point that I'm given can leave my
  level in a subject a little lower.
- Questions that differ only in case or spacing are one question, and the first that's loaded is
  used, whatever their subjects or answers. But a space between two words or two numbers counts, so
  "1 1/2" isn't "11/2". Only the first one's wrong answers are used.
- If a repeat has any answer that the question in use wouldn't mark right, the lobby says how many
  such rows there are, and the file and line of the first. A long path loses its outer folders. The
  game can still start, and other repeats get no notice.
- The first ignored column is named by its file and heading, or its number if the heading is blank.
  A heading of more than 72 characters is cut short. A cell of only spaces counts as empty.
- A game has a made-up addition or multiplication only one way around, which may be either. Our own
  questions go by wording alone, so our "7 × 8" isn't "8 × 7", whether that's ours or made up.
- Rewording a question, even from "2+2" to "2 + 2", forgets what was learned about it. Changing its
  difficulty shifts that.
- Generated questions of one kind, such as the harder times tables, share one estimate.
- A word puzzle accepts any word on its list that fits. The table can allow others. No word on the
  list answers two of a game's puzzles.
- A made-up number's choices are from a run of four, none negative, so an answer of 1 or 2 can't be
  the largest of four. The run goes in tens for a long multiplication, so that the last digit is no
  help, and otherwise in ones.
- A gap's choices are letters, of which one fits. Puzzles other than gaps and counting are always
  typed.
- A row is a mistake, even if it's a repeat, if it has more than three wrong answers, a blank one
  among them, one that it would mark right, or two that marking treats as the same.
- A file of questions with a mistake in it stops the quiz from starting, and the line is named. If
  it isn't UTF-8, that's the line of the first bad character, and we're told to save it again.
- Two players can't have names that differ only in case.
- The record is saved at every change. If that fails, the game goes on with a warning, and the save
  is tried again. Only one quiz can use a record at a time.
