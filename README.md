# A Fair Family Quiz
A quiz for one keyboard, in which the same uncle doesn't always win. It keeps an estimate of each
player's level in each subject, and of each question's difficulty, and deals everyone questions that
they have about a 70% chance of getting right. When no question would be fair to type, it offers
four, three or two answers to pick from.

    stet build -o tmp/quiz
    tmp/quiz                          # made-up arithmetic and word questions
    tmp/quiz questions/family.csv     # the sample, or any number of your own files
    tmp/quiz --data tmp/cousins       # a separate record, for another family

It needs a terminal of about 80 by 24. The players are remembered in
`~/.local/share/family-quiz/family.json`, or under `XDG_DATA_HOME` if that's set.

| When | Keys |
|-|-|
| Between games | `a` adds a player, Space sits one out, `c` says that one would rather pick than type, `f` forgets one, `+` and `-` set the rounds, `g` mixes made-up questions in with yours, Enter plays and `q` quits |
| At a question | Type the answer and Enter, or Tab to pass. Up and Down scroll a long one |
| At a question with choices | Up and Down select, Enter picks, and Tab passes. Left and Right scroll a long question, and the selected choice if it's long |
| At a spoiled question, of either kind | Ctrl-N and then `y` swap it for another, or Esc keeps it |
| After a mark | Enter goes on, `o` overrules the mark, and `r` lists the game's marks, so that you can overrule an earlier one, even after the last round |
| In a list | Up and Down select a player or a mark, and Left and Right scroll its details |
| During a game | Esc makes this round the last, and Ctrl-C quits at once |

A new Little one would rather pick, and so is offered choices whenever those are fair.

In a made-up gap, such as `C _ T`, no wrong letter makes an everyday English word, whether or not it
would fit the clue. The list of words is kept by hand, so a rare word may slip through. The table
can overrule that mark.

Swap a question if someone blurts out the answer, say. It gets no mark and teaches the quiz nothing,
but it counts as recently asked. A swap is refused if there wouldn't be a question for every turn.

Nobody gets a handicap or a warm-up, so start your strongest player as "The one who always wins". A
player who is above the hardest question keeps an advantage, and needs harder questions.

## Your own questions
Save a spreadsheet as CSV in UTF-8, with these columns. A difficulty is 1 (for a five-year-old) to
10 (for an expert), or `easy`, `medium` or `hard`, which are 2, 5 and 8. It only has to be roughly
right. Put `|` between answers that are all correct.

    subject,difficulty,question,answer,wrong
    Animals,1,Which animal says moo?,cow,pig|duck|sheep
    Stories,hard,Who wrote Madame Bovary?,Gustave Flaubert|Flaubert,

The column `wrong` is optional. It has up to three wrong answers, which are offered beside the first
right one. Put the most believable first, since a shorter list leaves out the last. A question with
none is always typed.

Any other column is ignored. If there's anything in it, the lobby counts such columns and names the
first, in case its heading is a mistake. The game can still start.

A question that's there twice counts once, and the first is used. If that leaves out a different
answer, the lobby counts such rows and names the first, so that you can reword it.

## How answers are marked
Case, accents, spaces and most punctuation don't matter.

Nobody can always tell a minus from a hyphen, so there's one rule. A dash between two letters, or a
letter and a digit, with no space beside it, can be read as a minus or as nothing. Every other dash
counts. So `Spiderman` is right for `Spider-Man`, and `x` is wrong for `-x`. **Put spaces around a
minus sign that must count:** `3x` is right for `3-x`, but wrong for `3 - x`. A player can space it
in any way.

These match, whichever is typed and whichever is in the file:

| What | Such as | But not |
|-|-|-|
| A decimal with or without a lone zero before its point, or zeros at its end | `.5` and `0.50` | A whole number's zeros, as in `007`, or those among three digits after a comma, as in `2,500` |
| Lowered digits and plain ones | `H₂O` and `H2O` | After a plain digit, as in `101₂` |
| A fraction, and its digits with a slash | `1½` and `1 1/2` | `11/2` |
| Raised digits, and `^` with those digits. After a letter, the plain digits too | `x²`, and `x^2` or `x2` | `10²` and `102` |

The marking has these limits, and the table can overrule any mark:
- A number can be spelled out only as a whole answer. `eleven` is right for `11`, but `Apollo eleven`
  is wrong for `Apollo 11`.
- A leading "A" is always an article, so `minor` scores for `A minor` unless the file says `A-minor`.
- Choices can't differ only in case, or in punctuation that marking ignores, as `Co` and `CO` or
  `its` and `it's` do. A file with those is refused.

## What's proved
These are about the game and the record. That the keys do what they should, and that the screens
show the right choices, counts and scores, is only tested. A proof says nothing about a crash, and
the quiz isn't proved never to crash.

- **Turns.** Each player who is in has exactly one seat, and nobody else has one. A game ends only
  when each of them has had one turn for every round, even if it's cut short, and each round starts
  one seat further around the table.
- **Going first.** A game is opened by whoever at the table has waited longest to open one, who then
  goes to the back of that line. A forgotten player leaves the line. Adding, forgetting or sitting
  out a player, or changing whether they'd rather pick, changes nobody else's record.
- **Starting.** A game starts exactly when someone is in and there's a different question for every
  turn. It starts from the family's record, and its questions never run out, even after swaps.
- **No repeats.** No two turns of a game have the same question. Of two that count as the same, the
  first is used. Telling that two wordings differ only in case or spacing is only tested. So are
  loading the files in order, using each word in one puzzle, and making each sum only one way around.
- **Your own questions.** If anyone is in, a game of just those starts exactly when there's one for
  every turn. A repeat is listed as left out exactly when it has an answer that the question in use
  neither has nor would mark right. Naming its file and line is only tested.
- **Choosing a question.** If any unasked question is fair for you, you get a fair one.
  - Typing is fair within 0.6 of your level in the subject. Choices are fair at an estimated chance
    of 59% to 79%. With n choices, a chance of p% becomes p + (100 − p) / n, rounded, and at most 99.
  - The way of asking is settled first. It's the first in which any question is fair, of typing and
    then four, three and two choices. Typing is last if you'd rather pick.
  - If nothing is fair, you get the chance that's nearest to 70%. A tie goes to the earlier way, and
    then to the nearer level.
  - Of the questions that are equally good in that way, one that isn't recent comes first, then one
    on the round's subject, then the least used. So a recent question can come before a fresh one
    that's fair only in a later way.
  - Every subject has a round before any has another.
  - Turning a difference in level into p is only tested, and so is counting a question's uses.
- **Choices.** In each list, exactly one would be marked right, and no two are the same. A list is
  the right choice and the first wrong ones, in some order. That a gap's wrong letters make no
  everyday word is only tested, on a sample of English.
- **Marks and scores.** The quiz marks what was typed or picked, and it's right only if it matches an
  answer once both are tidied. A pick is never "close". A slip, a miss or a pass scores only if it's
  overruled. A score is the number of that player's right marks, and the winners are exactly the
  players whom nobody has outscored. Telling a slip from a miss is only tested. So is what counts as
  a match: the tidying of case, accents and punctuation, that a minus sign counts, and that a number
  matches only one of the same value.
- **The estimates.** They start from the family's record, and learn from each turn once and in order,
  for the player who took it, by the mark as it now stands. A question is chosen from the estimates
  as they stand before its turn.
- **Swapping** leaves the turn with the same player, and changes no mark, score, estimate or count
  of uses. The new question is chosen by the same rules as any other. The swapped one doesn't come
  back in that game, though it can in the next. The recent questions are the last 100 that were
  answered or swapped, whatever is overruled. That a swap is allowed whenever there's a question to
  spare is only tested.
- **Overruling** changes that one mark, moves that player's score by one point and nobody else's,
  and leaves the estimates as if the same turns had been marked that way in the first place.
- **Learning.** A right answer never lowers any of the player's levels or makes the question look
  harder, and a wrong one never does the reverse. Other players' estimates stay as they were. A
  right pick never raises a level more than typing the answer would have. That the estimates move at
  all, how far, and that a pick raises them less, is only tested. This is about an answer as it's
  given: NOTES.md says how overruling one can move another player's estimates.
- **Saving.** Nothing is saved until the quiz has read the record, or found that there's none. A
  change counts as saved only once a file has been written that reads back as the same record. That
  each change is saved, that it goes to the file that was read, and that a second quiz is locked
  out, is only tested.

## What's only tested
Fairness itself is tested on a made-up family, whose true levels the quiz isn't told. From their
third game on, each of the four gets 65% to 75% right and wins 15% to 35% of the games. A first game
tends to go to whoever was underestimated most. The same bounds hold with questions that are graded
only easy, medium or hard, when two of the four would rather pick, and everyone guesses at choices.

The screens are tested by playing generated games by the keys, with swaps, and comparing each line
of the questions, marks, scoreboard, review and results with a scorekeeper's notes. Those games have
up to four players and three rounds, and larger ones have only examples.

Also only tested are the chance that's shown, generated questions, reading CSV, the notice of an
ignored column, the list of players, reading an earlier version's record, and saving through a full
disk or a power cut. So is that neither its place in the list nor a made-up number's size gives the
right choice away, that sound wrong answers are accepted, and that long choices can be read.

## What's checked as it runs
Each call checks that a question is dealt only between turns of an unfinished game, that it's
answered or swapped only while it's waiting, that a swap has a question to spare, that a pick is one
of its choices, and that a mark is overruled only between turns. Made-up wrong answers go through
the same check as a file's, as they're made.

## The code
| In src/ | What it has |
|-|-|
| estimate, way, family | The scale, the ways of asking, the record, and how an answer changes it |
| dealer, game, marking, numeral | Choosing a question, taking turns, swapping and overruling, and marking an answer |
| question, pack, collection, arithmetic, words, nearby | Questions, and where they come from |
| words.txt, neighbors.txt | The puzzles' words, and the other words that their gaps could make |
| app, view, lobby, play, choices, scrolling, styles | The screens and their keys |
| main, storage | The command line, the terminal and the saved record |
