# Reviews

## 2027-01-07, at 74a0d99
I played the built quiz in a terminal, and called the marking and the game directly. I tried:
- swaps at both kinds of question, backing out, and with none to spare; finishing early; 14 players;
  very long names, questions and choices; and the script's files of 100,000 questions
- 48,000 random keys, with swaps, overruling, pastes and resizing down to one cell, with no panic
- about 80 pairs of answers, and 22 odd CSV files, such as ones cut short or with stray quotes
- a record that's cut short, from a later version, behind a link, moved or removed while in use, or
  opened by two quizzes

I found two bugs, both in marking. Each example is a file of one row, under the header
`subject,difficulty,question,answer,wrong`, played by a new Teenager for one round.

### Bugs
**1. A minus sign is often ignored, so a wrong answer scores.** NOTES.md says that a minus sign does
matter, so each of these is wrong. The quiz says "✓ Right!", and raises her level from 5.0 to 6.2.

| Row | Typed |
|-|-|
| `Maths,5,Simplify 2x - 3x,-x,` | `x` |
| `Maths,5,You have £5 and spend £8. What is your balance?,-£3,` | `£3` |
| `Maths,5,What is the derivative of cos x?,-sin x,` | `sin x` |
| `Maths,5,Write three minus x,3 - x,` | `3x` |
| `Science,5,Which blood type is the universal donor?,O-,` | `O` |
| `Maths,5,What is 8 - 3?,5,` | `-five` |

It also refuses a sound file. `Maths,5,What is the derivative of cos x?,-sin x,sin x|cos x|-cos x`
should load with four choices. The quiz exits with 1, and says "line 2: one of the wrong answers
would be marked right".

**2. A space beside a minus sign can cost a point.** For `Maths,5,Simplify 5x - 3 - 3x,2x - 3,` she
types `2x -3`. That's right, since NOTES.md says that spaces don't matter, and `2x-3` and `2x- 3` are
both accepted. The quiz says "✗ Not this time.", and lowers her level from 5.0 to 2.2.

### For the owner to decide
- **Should a swapped question stay out of the next game?** It follows the rules, but it can still be
  the first to come up, which the ticket wanted to avoid. Swap France in the ticket's case 1, quit
  and start again. France is asked first, though the boot is fair and unanswered, because typing
  comes before choices whatever is recent. And when all of the fair questions are recent, the
  swapped one counts as less used than those that were answered. I had a Child and an Adult play
  games of five rounds on the sample, and swap once in a last turn, 200 times. A question swapped in
  their first game was back in the next one once. From their third it was back 40 times, and from
  their thirteenth, 118.
- **Should a number be spelled out inside a longer answer?** NOTES.md says that numbers up to 99 may
  be spelled out, but that works only for a whole answer. `Apollo eleven` is wrong for `Apollo 11`,
  and `minus five` for `-5`. The table can overrule those.
- **Should the "A" of a key or a blood type count as an article?** `minor` scores for `A minor`, and
  `positive` for `A positive`.

I also tried two gaps that NOTES.md names, and neither does much harm. A swap with no question to
spare is refused clearly. In 100 made-up games, overruling a mark moved the other player's level by
at most 0.23.
