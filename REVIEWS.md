# Reviews

## 2027-01-07, at 74a0d99
I played the built quiz in a terminal, and called the marking and the game directly. I tried:
- swaps at both kinds of question, backing out, and with none to spare; finishing early; 14 players;
  very long names, questions and choices; and the script's files of 100,000 questions
- 48,000 random keys, with swaps, overruling, pastes and resizing down to one cell, with no panic
- about 80 pairs of answers, and 22 odd CSV files, such as ones cut short or with stray quotes
- a record that's cut short, from a later version, behind a link, moved or removed while in use, or
  opened by two quizzes

I found two bugs, both in marking. Each example is a file of one row, under the header
`subject,difficulty,question,answer,wrong`, played by a new Teenager for one round.

### Bugs
**1. A minus sign is often ignored, so a wrong answer scores.** NOTES.md says that a minus sign does
matter, so each of these is wrong. The quiz says "✓ Right!", and raises her level from 5.0 to 6.2.

| Row | Typed |
|-|-|
| `Maths,5,Simplify 2x - 3x,-x,` | `x` |
| `Maths,5,You have £5 and spend £8. What is your balance?,-£3,` | `£3` |
| `Maths,5,What is the derivative of cos x?,-sin x,` | `sin x` |
| `Maths,5,Write three minus x,3 - x,` | `3x` |
| `Science,5,Which blood type is the universal donor?,O-,` | `O` |
| `Maths,5,What is 8 - 3?,5,` | `-five` |

It also refuses a sound file. `Maths,5,What is the derivative of cos x?,-sin x,sin x|cos x|-cos x`
should load with four choices. The quiz exits with 1, and says "line 2: one of the wrong answers
would be marked right".

**2. A space beside a minus sign can cost a point.** For `Maths,5,Simplify 5x - 3 - 3x,2x - 3,` she
types `2x -3`. That's right, since NOTES.md says that spaces don't matter, and `2x-3` and `2x- 3` are
both accepted. The quiz says "✗ Not this time.", and lowers her level from 5.0 to 2.2.

### For the owner to decide
- **Should a swapped question stay out of the next game?** It follows the rules, but it can still be
  the first to come up, which the ticket wanted to avoid. Swap France in the ticket's case 1, quit
  and start again. France is asked first, though the boot is fair and unanswered, because typing
  comes before choices whatever is recent. And when all of the fair questions are recent, the
  swapped one counts as less used than those that were answered. I had a Child and an Adult play
  games of five rounds on the sample, and swap once in a last turn, 200 times. A question swapped in
  their first game was back in the next one once. From their third it was back 40 times, and from
  their thirteenth, 118.
- **Should a number be spelled out inside a longer answer?** NOTES.md says that numbers up to 99 may
  be spelled out, but that works only for a whole answer. `Apollo eleven` is wrong for `Apollo 11`,
  and `minus five` for `-5`. The table can overrule those.
- **Should the "A" of a key or a blood type count as an article?** `minor` scores for `A minor`, and
  `positive` for `A positive`.

I also tried two gaps that NOTES.md names, and neither does much harm. A swap with no question to
spare is refused clearly. In 100 made-up games, overruling a mark moved the other player's level by
at most 0.23.

## 2027-01-07, at ca92860
The code hasn't changed, so the two bugs above are still there. I looked elsewhere, mostly by playing
the built quiz in a terminal. I tried:
- made-up puzzles, by swapping through 274 games, and reading the gaps in words of four or five letters
- about 100 more pairs of answers, with other scripts, fractions and decimals, and 30 more CSV files,
  such as ones with tabs, spare columns or control characters
- stray keys in each dialog, forgetting every player, and overruling at the results
- 25 command lines, with links, pipes and odd paths, and nine odd records
- signals, a closed terminal, and a save that fails and then works again
- a game of 800 turns with 20,000 saved estimates, in which a turn took about 0.05 s
- a made-up family's first 30 games, on the made-up questions, the sample and both

I found one bug.

### Bugs
**1. A made-up gap can offer two right choices, and picking one of them loses the point.** Start with
no file, add a Child, press `c` and play. Sooner or later she gets one of these:

| Question | Choices | She picks | The quiz's answer |
|-|-|-|-|
| `Fill the gap to make a part of the body: W _ I S T` | F, A, R, L | A, for WAIST | WRIST, or R |
| `Fill the gap to make an animal: L _ O N` | U, I, M, O | O, for LOON | LION, or I |

A waist is a part of the body, and a loon is a bird. NOTES.md says that exactly one choice is right
(rule 9), and that one of a gap's letters fits. So that letter shouldn't be offered, or else should
score. The quiz says "✗ Not this time.", and lowers her level in WORDS from 3.0 to "<1".

It's rare, and the table can overrule it. To see it, I started games of one round, each from an empty
record, and swapped until the questions had no choices. In three runs, WAIST came up in the 71st, 93rd
and 110th game.

### For the owner to decide
- **Is the sample big enough to play on its own?** It follows the rules, but the same uncle wins again
  if the family remembers the answers. I had four players, of true levels 1, 3, 6 and 9, play 30 games
  of ten rounds, 12 times over. In games 2 to 10, 29% to 50% of a player's questions had been asked
  in the game before. With no memory, each won 21% to 31% of those games. If they all remembered the
  last game's answers, the strongest won 55% and the youngest 10%, and after that 60% and 1%. Mixing
  in made-up questions with `g` kept everyone's share at 19% to 30%. Nothing tells the family that
  they need more questions.
- **Should an answer be right in the form that a keyboard can type?** `H2O` is wrong for `H₂O`, `1/2`
  for `½`, and `x^2` for `x²`. So are `.5` for `0.5`, and `3.5` for `3.50`.
- **Should choices be allowed to differ only in case or punctuation?** NOTES.md rules that out, so the
  answer `its` with the wrong answer `it's` stops the quiz from starting, as does `Co` with `CO`. A
  question about grammar or chemical symbols may need just those choices.
- **Should the quiz say when it ignores a column?** If the heading is `wrong answers`, the question is
  always typed, with no notice. Cells under a blank heading are dropped without notice too.
- **Should a Macintosh CSV load?** One whose lines end in CR alone is refused with "a CR isn't followed
  by an LF", which doesn't tell a family to save it again.
