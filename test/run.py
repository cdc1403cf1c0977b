#!/usr/bin/env python3
"""Plays the built program, $PROGRAM, on a pseudo-terminal, with a very large file of questions."""
import fcntl
import json
import os
import pty
import re
import select
import struct
import subprocess
import termios


class Quiz:
    def __init__(self, *arguments):
        self.keyboard, terminal = pty.openpty()
        fcntl.ioctl(terminal, termios.TIOCSWINSZ, struct.pack("4H", 24, 80, 0, 0))
        command = [os.environ["PROGRAM"], "--data", "data", *arguments]
        self.process = subprocess.Popen(command, stdin=terminal, stdout=terminal)
        os.close(terminal)
        self.lobby = self.press("", "A Fair Family Quiz.*quit").group()

    def press(self, keys, pattern):
        """Types the keys, and returns the match once the program has drawn the pattern."""
        os.write(self.keyboard, keys.encode())
        drawn = b""
        while not (match := re.search(pattern, drawn.decode(errors="replace"), re.DOTALL)):
            assert select.select([self.keyboard], [], [], 60)[0], (pattern, drawn)
            drawn += os.read(self.keyboard, 65536)
        return match

    def end(self, keys):
        os.write(self.keyboard, keys.encode())
        try:
            while os.read(self.keyboard, 65536):
                pass
        except OSError:
            pass  # On Linux, this is how a read says that the program has closed the terminal.
        return self.process.wait()


with open("large.csv", "w") as file:
    file.write("subject,difficulty,question,answer\n")
    for number in range(100_000):
        file.write(f"Subject {number % 7},{number % 10 + 1},Type {number}!,{number}\n")

# Ada is always right, and Uncle never is.
quiz = Quiz("large.csv")
quiz.press("aAda\r2aUncle\r6", "Uncle")
turns = []
for _ in range(20):
    name, number = quiz.press("\r", r"(Ada|Uncle), your turn.*Type (\d+)!").groups()
    turns.append((name, number))
    if name == "Ada":
        quiz.press(f"{number}\r", "A point to Ada")
    else:
        quiz.press("no idea\r", "Not this time")

quiz.press("\r", "Ada wins!")
assert quiz.end("\x03") == 130
assert [name for name, _ in turns] == ["Ada", "Uncle", "Uncle", "Ada"] * 5, turns
assert len({number for _, number in turns}) == 20, turns

with open("data/family.json") as file:
    players = json.load(file)["players"]
assert players["Ada"]["overall"]["points"] > players["Uncle"]["overall"]["points"], players

assert Quiz().end("q") == 0
quiz = Quiz()
quiz.press("\r", "Uncle, your turn")
assert quiz.end("\x03") == 130

# Every question is there again, in a deep folder, and all but the first has another answer.
folder = "deep/" * 40
os.makedirs(folder)
with open(folder + "again.csv", "w") as file:
    file.write("subject,difficulty,question,answer\n")
    for number in range(100_000):
        file.write(f"Again,5,TYPE {number}!,{2 * number}\n")

quiz = Quiz("large.csv", folder + "again.csv")
for words in ["100,000 of your own", "99,999 rows were left out", "deep/again.csv, line 3,"]:
    assert words in quiz.lobby, quiz.lobby
quiz.press("\r", "your turn")
assert quiz.end("\x03") == 130

# Every question has choices that differ only by a minus sign, a zero or a small digit, and the
# first has 10,000 hyphens. Only the last row has anything in the spare column.
with open("signs.csv", "w", encoding="utf-8") as file:
    file.write("subject,difficulty,question,answer,wrong,Spare notes\n")
    chain = "x-" * 10_000
    file.write(f"Maths,5,Which chain?,{chain}x,{chain}y|{chain}-x,\n")
    for number in range(1, 100_000):
        wrong = f"{number}.5 x²|-{number}.05 x²|-{number}.5 x₂"
        note = "checked" if number == 99_999 else ""
        file.write(f"Maths,5,Sign {number}!,-{number}.50 x²,{wrong},{note}\n")

quiz = Quiz("signs.csv")
for words in ["100,000 of your own", "1 column was ignored", 'signs.csv, column "Spare notes"']:
    assert words in quiz.lobby, quiz.lobby
assert quiz.end("q") == 0

# Every question has wrong answers, and Tot would rather pick. She swaps a question in each turn,
# and always picks the right answer to the next.
with open("choices.csv", "w") as file:
    file.write("subject,difficulty,question,answer,wrong\n")
    for number in range(100_000):
        wrong = f"no {number}|not {number}|never {number}"
        file.write(f"Subject {number % 7},{number % 10 + 1},Pick {number}!,yes {number},{wrong}\n")

quiz = Quiz("choices.csv")
quiz.press(" \x1b[B aTot\r1", "Tot")
for _ in range(10):
    quiz.press("\r", r"Tot, your turn.*your chance")
    quiz.press("\x0e", "Swap this question")
    # Ctrl-L draws the whole screen again, and not just what has changed.
    listed = quiz.press("y\x0c", r"Tot, your turn.*(?:○.*){4}your chance").group()
    quiz.press("\x1b[B" * listed.split("yes")[0].count("○") + "\r", "A point to Tot")

quiz.press("\r", "Tot wins!")
assert quiz.end("\x03") == 130

with open("data/family.json") as file:
    record = json.load(file)
picks = [wording for wording in record["recent"] if wording.startswith("pick")]
assert len(set(picks)) == 20, picks
assert [wording for wording in record["questions"] if wording in picks] == picks[1::2], record
