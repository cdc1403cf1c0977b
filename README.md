# A Fair Family Quiz
This is a quiz for a family that shares one keyboard, in which the same uncle doesn't always win. It
estimates each player's level in each subject, and deals everyone questions that they have about a
70% chance of getting right. When no question would be fair to type, it offers four, three or two
answers to pick from. It remembers the players from one evening to the next.

## A first game
You need Stet, and a terminal of about 80 by 24. From this folder, build the quiz, write a file with
one question, and start it with a record of its own:

    stet build -o tmp/quiz
    echo 'subject,difficulty,question,answer' > tmp/first.csv
    echo 'Space,3,Which planet is red?,Mars' >> tmp/first.csv
    tmp/quiz --data tmp/first tmp/first.csv

The quiz opens in the lobby, which lists the players.

1. Press `a`, type `Ada` and press Enter. Then press `2`, to start her as a Child.
2. Press `-` nine times, so that the game has one round, and press Enter to play.
3. The quiz asks "Which planet is red?" Type `mars` and press Enter.

The mark has these lines:

    ✓ Right! A point to Ada.
    Which planet is red?
    Ada said: mars
    The answer: Mars
    Ada is now level 4.2 in SPACE.

Press Enter to see the results, Esc to go back to the lobby, and `q` to quit.

## Playing
You can play with made-up questions, with the sample, or with any number of your own files.

    tmp/quiz                          # made-up arithmetic and word questions
    tmp/quiz questions/family.csv     # the sample

**The sample is too small to play for long on its own.** Its questions soon come back, and if the
family remembers the answers, the strongest player tends to win again. Press `g` in the lobby to mix
in made-up questions, which keeps it fair.

Nobody gets a handicap or a warm-up, so start your strongest player as "The one who always wins". A
player who is above the hardest question keeps an advantage, and needs harder questions.

| When | Keys |
|-|-|
| In the lobby | `a` adds a player, Space sits one out, `c` says that one would rather pick than type, and `f` forgets one. `+` (or `=`) and `-` set the rounds, `g` mixes made-up questions in with yours, Enter plays and `q` quits. |
| At a question | Type the answer and press Enter, or press Tab to pass. Up and Down scroll a long question. |
| At a question with choices | Up and Down select, Enter picks, and Tab passes. Left and Right scroll a long question, and the selected choice if it's long. |
| At a spoiled question | Ctrl-N and then `y` swap it for another, or Esc keeps it. |
| After a mark | Enter goes on, and `o` overrules the mark. `r` lists the game's marks, so that you can overrule an earlier one, even after the last round. |
| In a list | Up and Down select a player or a mark, and Left and Right scroll its details. |
| During a game | Esc and then `y` make this round the last, and Ctrl-C quits at once. |

The players' record is `family.json`, in the folder that you name with `--data`. Without that, the
folder is `family-quiz` under `XDG_DATA_HOME`, or else under `LOCALAPPDATA`, or else under
`~/.local/share`. Another family can have a folder of its own.

## How the quiz works
**Turns.** A game has ten rounds unless you change that, and it starts only if there's a different
question for every turn. Whoever has waited longest to open a game goes first, and each round starts
one seat further around the table. A right answer scores one point at any level, whether it's typed
or picked. A pass counts as wrong, and a tie is a shared win.

**Choosing a question.** If any unasked question is fair for you, you get a fair one.
- Typing is fair if the question is within 0.6 of your level in its subject.
- Choices are fair if your chance is 59% to 79%. With n choices, a chance of p% becomes
  p + (100 − p) / n, rounded with halves up, and at most 99.
- The way of asking is settled first. It's the first in which any question is fair, of typing and
  then four, three and two choices. Typing is last if you'd rather pick, and only a Little one
  starts like that.
- If nothing is fair, you get the chance that's nearest to 70%, as the screen shows it. A tie goes
  to the earlier way, and then to the nearer level.
- Of the questions that are equally good in that way, one that isn't recent comes first, then one on
  the round's subject, and then the least used. So a recent question can come before a fresh one
  that's fair only in a later way.
- The recent questions are the last 100 that were answered or swapped. Every subject has a round
  before any has another.

**Learning.** Each answer moves the player's levels one way and the question's difficulty the other,
by how surprising the result was for the way that it was asked. So a right pick, which may be a
guess, says less than typing the answer would.

**Overruling.** The table can overrule any mark, even a pass, and can change its mind until it
leaves the results. The score and the estimates become what they'd have been with that mark in the
first place. Questions that were dealt in the meantime stand.

**Swapping.** Swap a question if someone blurts out the answer, say. The same player gets another,
and the swapped one gets no mark and teaches the quiz nothing. It counts as recent, and it can't
come back until the next game. You can swap as often as you like, so long as that leaves a question
for every turn.

**Made-up gaps.** In a puzzle such as `C _ T`, no wrong letter that's offered makes an everyday
English word, whether or not it would fit the clue. The list of words is kept by hand, so a rare
word may slip through, and the table can overrule that mark.

## Your own questions
Save a spreadsheet as CSV in UTF-8, with these columns. A difficulty is 1 (for a five-year-old) to
10 (for an expert), or `easy`, `medium` or `hard`, which are 2, 5 and 8. It only has to be roughly
right. Put `|` between answers that are all correct.

    subject,difficulty,question,answer,wrong
    Animals,1,Which animal says moo?,cow,pig|duck|sheep
    Stories,hard,Who wrote Madame Bovary?,Gustave Flaubert|Flaubert,

The column `wrong` is optional. It has up to three wrong answers, which are offered beside the first
right one. Put the most believable first, since a shorter list leaves out the last. A question with
none is always typed.

A mistake in a file stops the quiz from starting, and the quiz names the line. Two other things only
get a notice in the lobby, and the game can still start:
- Any other column is ignored. If there's anything in it, the lobby counts such columns and names
  the first, in case its heading is a mistake.
- A question that's there twice counts once, and the first is used. If the repeat has an answer that
  the first wouldn't mark right, the lobby counts such rows as left out. It names the first, so that
  you can reword it.

## How answers are marked
Case, accents, spaces, most punctuation and a leading "a", "an" or "the" don't matter. A spelling
slip is wrong, since Ireland is one slip from Iceland, but the table is told that it was close.

Nobody can always tell a minus from a hyphen, so there's one rule. A dash between two letters, or a
letter and a digit, with no space beside it, can be read as a minus or as nothing. Every other dash
counts. So `Spiderman` is right for `Spider-Man`, and `x` is wrong for `-x`. **Put spaces around a
minus sign that must count:** `3x` is right for `3-x`, but wrong for `3 - x`. A player can space it
in any way.

These match, whichever is typed and whichever is in the file:

| What | Such as | But not |
|-|-|-|
| A whole number up to 99, and its name in English | `11` and `eleven` | Inside a longer answer, as in `Apollo 11` and `Apollo eleven` |
| A decimal with or without a lone zero before its point, or zeros at its end | `.5` and `0.50` | A whole number's zeros, as in `007`, or those among three digits after a comma, as in `2,500` |
| Lowered digits and plain ones | `H₂O` and `H2O` | After a plain digit, as in `101₂`, or run into the next number, as in `log₂8` and `log28` |
| A fraction, and its digits with a slash | `1½` and `1 1/2` | `11/2` |
| Raised digits, and `^` with those digits. After a letter, the plain digits too | `x²`, and `x^2` or `x2` | `10²` and `102` |

The marking has these limits, and the table can overrule any mark:
- A leading "a" with a space after it is always an article. So `minor` scores for `A minor`, and
  `-b` for `a - b`. Neither scores if the file says `A-minor` or `a-b`.
- `x-2` is right for `x²`, since its dash may be a hyphen, though `x - 2` is wrong.
- A dash beside an apostrophe counts. So `jack-o-lantern` is right for `jack-o'-lantern`, but
  `jack o lantern` is wrong.
- A fraction doesn't match its decimal, so `0.5` is wrong for `½`.

A file is refused if the marking can't tell a question's choices apart:
- Choices can't differ only in case or in punctuation that's ignored, as `Co` and `CO` or `its` and
  `it's` do.
- A comma between digits may be a decimal point, so `(1,1)` and `(1,10)` count as the same. Write
  them with a space after the comma, as `(1, 1)` and `(1, 10)`, and the file loads.

## What's proved
These hold for every game. The proofs say nothing about a crash.

- Everyone who is in gets one turn in each round, and the players take it in turns to go first.
- A game starts exactly when someone is in and there's a question for every turn. Its questions
  never run out, and none comes up twice, even after swaps.
- Each question and its way of asking are chosen by the rules above, from the record before the
  turn.
- Of two questions that count as the same, the first is used. A repeat is listed as left out exactly
  when it has an answer that the first neither has nor would mark right.
- Exactly one choice in a list would be marked right, and no two are the same.
- An answer is marked right only if it matches once both are tidied. A score is the number of right
  marks, and the winners are the players whom nobody has outscored.
- The estimates learn from each turn once, by its mark as it now stands. Overruling moves one
  player's score by one point, and a swap changes no score or estimate.
- As it's given, a right answer never lowers a player's level, a wrong one never raises it, and
  neither changes anyone else's. A right pick never raises it more than typing would.
- Adding, forgetting or sitting out a player changes nobody else's record.
- Nothing is saved until the quiz has read the record, or found that there's none. A change counts
  as saved only once a file has been written that reads back as the same record.

## What's only tested
- Fairness itself is tested on a made-up family of four, whose true levels the quiz isn't told. From
  their third game on, each gets 65% to 75% right and wins 15% to 35% of the games, with choices or
  without. A first game tends to go to whoever was underestimated most.
- The keys and screens are tested by examples, and against a scorekeeper's notes in generated games
  of up to four players and three rounds.
- The marking is tested for what counts as a match or a slip, with its rules on dashes and numbers.
- The estimates are tested for how far they move, how a level becomes a chance, and how a question's
  uses are counted.
- Loading is tested for reading the CSV files in order, telling which questions are the same, and
  the lobby's notices.
- Made-up questions are tested to be sound, and not to repeat a word or turn a sum around.
- Choices are tested not to give the answer away by their place or their size.
- Swapping is tested to be allowed whenever there's a question to spare.
- Saving is tested to happen at each change and in the right file, to survive a full disk or a power
  cut, to read an earlier version's record, and to lock out a second quiz.

A few rules are checked on every call instead. A question is dealt or a mark overruled only between
turns, and a question is answered or swapped only while it's waiting. A swap needs a question to
spare, a pick has to be one of the choices, and made-up wrong answers get the same check as a
file's.

## The code
`stet prove` proves the claims, and `stet test --scripts` runs the tests. NOTES.md has the rules
that must always hold, and the smaller ones that aren't given here.

| In src/ | What it has |
|-|-|
| estimate, way, family | The scale, the ways of asking, the record, and how an answer changes it |
| dealer, game | Choosing a question, taking turns, swapping and overruling |
| marking, slip | The verdict on an answer, and whether a wrong one is close |
| reading, scanner, piece | Tidying an answer into pieces, and comparing those |
| numeral, spelled | The rules on numbers in digits, and the names of numbers |
| question, pack, collection | Questions, reading a file of them, and gathering the files |
| arithmetic, words, nearby | Made-up questions and their wrong answers |
| words.txt, neighbors.txt | The puzzles' words, and the other words that their gaps could make |
| app, view, lobby, play, choices, scrolling, styles | The screens and their keys |
| main, storage | The command line, the terminal and the saved record |

A module's tests are beside it, in a `.tests` file of the same name. These are the others:

| Tests | What they have |
|-|-|
| dashes, numbers | The marking of dashes and of numbers |
| fairness, screens, swap | The made-up family, the scorekeeper, and swapping by the keys |
| loading, notices, saving | The whole program, on the simulated machine of main.tests |
| driver, keyboard, fixtures | Helpers that run the screens, name the keys, and supply files and rows |
| test/run.py | The built program on a real terminal, with files of 100,000 questions |
