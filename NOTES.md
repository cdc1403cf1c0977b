# Notes

## Rules that must always hold
1. Everyone gets the same number of turns, and we take it in turns to go first.
2. No question comes up twice in a game, in the same way or another, even if it was swapped, and
   neither does a made-up sum turned around.
3. My question is chosen from my record as it stood before my turn, to give me the same chance as
   everyone else.
4. When we overrule a mark, the score and the estimates end up as if it had been marked that way in
   the first place, however each question was asked.
5. As it's given, a right answer never makes me look weaker, a wrong one never makes me look
   stronger, and nobody else's answer changes my estimates. Overruling a mark goes by rule 4.
6. The quiz remembers us next time, and never wipes a record that it can't read.
7. The lobby's count of our own questions is the number that a game can deal.
8. If any unasked question is fair for me in some way, I get a fair one. Otherwise none, in any way,
   would have given me a chance nearer to 70% than the one I get.
9. Exactly one of my choices is right, no two are the same, and neither its place in the list nor a
   made-up number's size gives it away.
10. A swap changes nobody's score, and no estimate of a player or a question. The question that I
    get instead is chosen for me by the same rules as any other.
11. Leaving out or adding a minus sign that counts makes my answer wrong.
12. Zeros, small digits and fractions never make a number match one of another value.

## Other rules
These are the ones that neither SPEC.md nor README.md gives.

### Players and games
- Two players can't have names that differ only in case, and a name can't be blank.
- Someone who has never opened a game, or was forgotten since, has waited longest of all.
- An answer has no time limit.
- A game that's broken off isn't resumed. It has no winner, and what it taught is kept.
- The record is saved at every change. If that fails, the game goes on with a warning, and the save
  is tried again. Only one quiz can use a record at a time.

### At a question
- Enter with nothing typed or selected does nothing, and neither does typing at a list of choices.
- No choice is selected at first. Down then selects the first and Up the last, and both stop at the
  ends. The keys at the foot name Down until a choice is selected, and then Enter.
- If the choices are too long to fit, each has one row, and the selected one opens out.
- The mark and the review show what was picked, and from how many choices. A wrong pick is never
  close.
- A swapped question's answer isn't shown, and it doesn't count as used. The new one starts from its
  top, with nothing typed or selected, but backing out of a swap leaves those as they were.
- Finishing early frees the questions of the rounds that are dropped, for swapping.

### Estimates
- Overruling a mark also changes what the later turns taught. So it can move the level of someone
  who has since had a made-up question of the same kind, and a point that I'm given can leave my
  level in a subject a little lower.
- Rewording a question, even from "2+2" to "2 + 2", forgets what was learned about it. Changing its
  difficulty shifts that.
- Made-up questions of one kind, such as the harder times tables, share one estimate.

### Marking
- Each dash that may be a hyphen is read by itself. A small digit or a fraction beside one is a
  digit, except that a dash before a raised digit always counts. A missing or extra dash is never a
  close slip.
- In an answer that's nothing but punctuation, such as Morse code, all of it counts.
- A decimal point does matter, and two numbers aren't one unless the second has three digits, as in
  "1 000". After a decimal, that takes a space alone, as in "3.141 592".
- Every zero counts in what isn't a decimal, such as "1.1.2000" or "No.50", and in what may be
  thousands, such as the 000 of "1.000,5".
- Raised digits never match lowered ones, or part of a fraction. "10⁻³" matches "10^-3", and "log₂8"
  matches "log2 8".

### Our own files
- Questions that differ only in case or spacing are repeats, whatever their subjects or answers, and
  only the first one's wrong answers are used. But a space between two words or two numbers counts,
  so "1 1/2" isn't "11/2". It goes by wording alone, so our "7 × 8" isn't a repeat of "8 × 7",
  whether that's ours or made up.
- A row is a mistake, even if it's a repeat, if it has more than three wrong answers, a blank one
  among them, one that it would mark right, or two that marking treats as the same.
- If a file isn't UTF-8, the line of its first bad character is named, and we're told to save it
  again.
- A notice names a left-out row by its file and line, and an ignored column by its file and heading,
  or its number if the heading is blank. A long path loses its outer folders, and a heading of more
  than 72 characters is cut short. A cell of only spaces counts as empty.

### Made-up questions
- A game has an addition or a multiplication only one way around, which may be either.
- A word puzzle accepts any word on its list that fits. No word on the list answers two of a game's
  puzzles.
- A number's choices are from a run of four, none negative, so an answer of 1 or 2 can't be the
  largest of four. The run goes in tens for a long multiplication, so that the last digit is no
  help, and otherwise in ones.
- A gap's choices are letters, of which one fits. Puzzles other than gaps and counting are always
  typed.
