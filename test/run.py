#!/usr/bin/env python3
"""Plays the built program, $PROGRAM, on a pseudo-terminal, with very large files of questions.

Each scene has a folder of its own, so it starts with an empty record.
"""
import fcntl
import json
import os
import pty
import re
import select
import struct
import subprocess
import termios

DOWN = "\x1b[B"
CTRL_C = "\x03"
CTRL_L = "\x0c"
CTRL_N = "\x0e"

# The keys that choose where a new player starts.
LITTLE_ONE, CHILD, CHAMPION = "1", "2", "6"

HEADER = "subject,difficulty,question,answer"
SIZE = 100_000


class Quiz:
    def __init__(self, *arguments):
        self.keyboard, terminal = pty.openpty()
        fcntl.ioctl(terminal, termios.TIOCSWINSZ, struct.pack("4H", 24, 80, 0, 0))
        command = [os.environ["PROGRAM"], "--data", "data", *arguments]
        self.process = subprocess.Popen(command, stdin=terminal, stdout=terminal)
        os.close(terminal)
        self.lobby = self.press("", "A Fair Family Quiz.*quit").group()

    def press(self, keys, pattern):
        """Types the keys, and returns the match once the program has drawn the pattern."""
        os.write(self.keyboard, keys.encode())
        drawn = b""
        while not (match := re.search(pattern, drawn.decode(errors="replace"), re.DOTALL)):
            assert select.select([self.keyboard], [], [], 60)[0], (pattern, drawn)
            drawn += os.read(self.keyboard, 65536)
        return match

    def add_player(self, name, stage):
        self.press(f"a{name}\r{stage}", name)

    def end(self, keys):
        os.write(self.keyboard, keys.encode())
        try:
            while os.read(self.keyboard, 65536):
                pass
        except OSError:
            pass  # On Linux, this is how a read says that the program has closed the terminal.
        return self.process.wait()


def write_csv(path, header, rows):
    with open(path, "w", encoding="utf-8") as file:
        file.writelines(f"{line}\n" for line in [header, *rows])


def write_typed_questions(path):
    rows = (f"Subject {n % 7},{n % 10 + 1},Type {n}!,{n}" for n in range(SIZE))
    write_csv(path, HEADER, rows)


def saved_record():
    with open("data/family.json") as file:
        return json.load(file)


def a_game_is_played_and_remembered():
    """Ada is always right, and Uncle never is. He opens the next game, after two restarts."""
    write_typed_questions("large.csv")
    quiz = Quiz("large.csv")
    quiz.add_player("Ada", CHILD)
    quiz.add_player("Uncle", CHAMPION)
    turns = []
    for _ in range(20):
        name, number = quiz.press("\r", r"(Ada|Uncle), your turn.*Type (\d+)!").groups()
        turns.append((name, number))
        if name == "Ada":
            quiz.press(f"{number}\r", "A point to Ada")
        else:
            quiz.press("no idea\r", "Not this time")

    quiz.press("\r", "Ada wins!")
    assert quiz.end(CTRL_C) == 130
    assert [name for name, _ in turns] == ["Ada", "Uncle", "Uncle", "Ada"] * 5, turns
    assert len({number for _, number in turns}) == 20, turns

    players = saved_record()["players"]
    assert players["Ada"]["overall"]["points"] > players["Uncle"]["overall"]["points"], players

    assert Quiz().end("q") == 0
    quiz = Quiz()
    quiz.press("\r", "Uncle, your turn")
    assert quiz.end(CTRL_C) == 130


def repeats_are_left_out():
    """Every question is there again, in a deep folder, and all but the first has another answer."""
    write_typed_questions("large.csv")
    folder = "deep/" * 40
    os.makedirs(folder)
    write_csv(folder + "again.csv", HEADER, (f"Again,5,TYPE {n}!,{2 * n}" for n in range(SIZE)))

    quiz = Quiz("large.csv", folder + "again.csv")
    for words in ["100,000 of your own", "99,999 rows were left out", "deep/again.csv, line 3,"]:
        assert words in quiz.lobby, quiz.lobby
    quiz.add_player("Ada", CHILD)
    quiz.press("\r", "your turn")
    assert quiz.end(CTRL_C) == 130


def choices_that_barely_differ_are_loaded():
    """They differ only by a minus sign, a zero or a small digit, and the first question's have
    10,000 hyphens. Only the last row has anything in the spare column."""
    chain = "x-" * 10_000
    rows = [f"Maths,5,Which chain?,{chain}x,{chain}y|{chain}-x,"]
    for n in range(1, SIZE):
        note = "checked" if n == SIZE - 1 else ""
        rows.append(f"Maths,5,Sign {n}!,-{n}.50 x²,{n}.5 x²|-{n}.05 x²|-{n}.5 x₂,{note}")
    write_csv("signs.csv", HEADER + ",wrong,Spare notes", rows)

    quiz = Quiz("signs.csv")
    for words in ["100,000 of your own", "1 column was ignored", 'signs.csv, column "Spare notes"']:
        assert words in quiz.lobby, quiz.lobby
    assert quiz.end("q") == 0


def a_little_one_swaps_and_picks():
    """Tot swaps a question in each turn, and always picks the right answer to the next."""
    rows = (
        f"Subject {n % 7},{n % 10 + 1},Pick {n}!,yes {n},no {n}|not {n}|never {n}"
        for n in range(SIZE)
    )
    write_csv("choices.csv", HEADER + ",wrong", rows)

    quiz = Quiz("choices.csv")
    quiz.add_player("Tot", LITTLE_ONE)
    for _ in range(10):
        quiz.press("\r", r"Tot, your turn.*your chance")
        quiz.press(CTRL_N, "Swap this question")
        # Ctrl-L draws the whole screen again, and not just what has changed.
        listed = quiz.press("y" + CTRL_L, r"Tot, your turn.*(?:○.*){4}your chance").group()
        quiz.press(DOWN * listed.split("yes")[0].count("○") + "\r", "A point to Tot")

    quiz.press("\r", "Tot wins!")
    assert quiz.end(CTRL_C) == 130

    # All twenty are recent, but only the ten that were answered have estimates.
    record = saved_record()
    assert len(set(record["recent"])) == 20, record
    assert list(record["questions"]) == record["recent"][1::2], record


top = os.getcwd()
for scene in [
    a_game_is_played_and_remembered,
    repeats_are_left_out,
    choices_that_barely_differ_are_loaded,
    a_little_one_swaps_and_picks,
]:
    own_folder = os.path.join(top, scene.__name__)
    os.mkdir(own_folder)
    os.chdir(own_folder)
    scene()
