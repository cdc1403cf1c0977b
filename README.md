# A Fair Family Quiz
A quiz for one keyboard, in which the same uncle doesn't always win. It keeps an estimate of each
player's level in each subject, and of each question's difficulty, and deals everyone questions that
they have about a 70% chance of getting right.

    stet build -o tmp/quiz
    tmp/quiz                          # made-up arithmetic and word questions
    tmp/quiz questions/family.csv     # the sample, or any number of your own files
    tmp/quiz --data tmp/cousins       # a separate record, for another family

It needs a terminal of about 80 by 24. The players are remembered in
`~/.local/share/family-quiz/family.json`, or under `XDG_DATA_HOME` if that's set.

| When | Keys |
|-|-|
| Between games | `a` adds a player, Space sits one out, `f` forgets one, `+` and `-` set the rounds, `g` mixes made-up questions in with yours, Enter plays and `q` quits |
| At a question | Type the answer and Enter, or Tab to pass. Up and Down scroll a long one |
| After a mark | Enter goes on, `o` overrules the mark, and `r` lists the game's marks, so that you can overrule an earlier one, even after the last round |
| During a game | Esc makes this round the last, and Ctrl-C quits at once |

## Your own questions
Save a spreadsheet as CSV in UTF-8, with these columns. A difficulty is 1 (for a five-year-old) to
10 (for an expert), or `easy`, `medium` or `hard`, which are 2, 5 and 8. It only has to be roughly
right. Put `|` between answers that are all correct.

    subject,difficulty,question,answer
    Animals,1,Which animal says moo?,cow
    Stories,hard,Who wrote Madame Bovary?,Gustave Flaubert|Flaubert

## What's proved
- A game ends only when every seat has had the same number of turns, and each round starts one seat
  further around the table.
- No two turns of a game have the same question. Telling that two wordings differ only in case or
  spacing is only tested.
- The question that's waiting is within 0.6 of a level of that player's estimate in its subject, if
  any unasked question in the game is, and otherwise it's the nearest. Those estimates come only
  from the record at the start of the game and the turns before this one.
- Overruling changes that one mark, moves that player's score by one point and nobody else's, and
  leaves the estimates as a replay of the game's marks would. That the replay learns from each turn
  once, and in order, is only tested.
- Learning from a right answer never lowers any of the player's levels or makes the question look
  harder, and from a wrong one never does the reverse. Other players' estimates stay as they were.
  How far the estimates move is only tested.
- The record's JSON reads back as the same record.

## What's only tested
Fairness itself is tested on a made-up family, whose true levels the quiz isn't told. From their
third game on, each of the four gets 65% to 75% right and wins 15% to 35% of the games. A first game
tends to go to whoever was underestimated most.

Also only tested are marking, generated questions, reading CSV, who sits where and who opens each
game, naming the winner, the screens, and saving through a full disk or a power cut. That the
questions don't run out is checked when a game starts, and that a mark is overruled only between
turns is checked on every call.

## The code
| In src/ | What it has |
|-|-|
| estimate, family | The scale, the record, and how an answer changes it |
| dealer, game, marking | Choosing a question, taking turns and overruling, and marking an answer |
| question, pack, arithmetic, words | Questions, and where they come from |
| app, view, lobby, play, styles | The screens and their keys |
| main, storage | The command line, the terminal and the saved record |
