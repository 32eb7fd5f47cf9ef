#!/usr/bin/env python3
"""Has the built program, $PROGRAM, find precedents for 10,000 lines in a large history, and compares
a sample with a plain search. The history has few words, so a line shares some with most of it.
An argument raises the number of rows."""
import collections
import csv
import datetime
import os
import random
import subprocess
import sys
import time

ROWS = int(sys.argv[1]) if len(sys.argv) > 1 else 100_000
LINES = 10_000
COMPARED = 40
LIMIT = 10
CODES = {"tshirt": "6109.10", "sweater": "6110.20", "socks": "6115.95", "scarf": "6117.10"}
RETIRED = CODES["scarf"]
DETAILS = [["mens", "womens"], ["cotton", "wool", "silk"], ["navy", "red", "grey", "white", "black"]]
rng = random.Random(1)

Row = collections.namedtuple("Row", "number date description code words")


def new_row(number):
    """One code in 20 is picked at random, so some approvals are overruled or disputed."""
    goods = rng.choice(list(CODES))
    words = [rng.choice(choices) for choices in DETAILS if rng.random() < 0.8] + ["knitted", goods]
    if rng.random() < 0.9:
        words.append(f"p{rng.randrange(10 * ROWS)}")
    code = CODES[rng.choice(list(CODES)) if rng.random() < 0.05 else goods]
    date = datetime.date(2026, 1, 1) + datetime.timedelta(number * 50 // ROWS)
    return Row(number, date, " ".join(words), code, frozenset(words))


rows = [new_row(number) for number in range(ROWS)]
lines = [(rng.choice(rows) if at % 2 else new_row(0)).description for at in range(LINES)]
with open("codes.csv", "w") as file:
    print("code", *(code for code in CODES.values() if code != RETIRED), sep="\n", file=file)
with open("history.csv", "w") as file:
    file.write("date,description,code\n")
    file.writelines(f"{row.date},{row.description},{row.code}\n" for row in rows)


def suggest(*options):
    started = time.monotonic()
    printed = subprocess.run(
        [os.environ["PROGRAM"], "--history", "history.csv", "--codes", "codes.csv", "suggest", *options],
        input="\n".join(lines), stdout=subprocess.PIPE, encoding="utf-8-sig", check=True,
    ).stdout
    return list(csv.reader(printed.splitlines()))[1:], time.monotonic() - started


without, seconds_without = suggest("--csv")
answers, seconds = suggest("--csv", "--precedents", str(LIMIT))
print(f"{seconds_without:.1f} s without precedents, and {seconds:.1f} s with them")
assert seconds - seconds_without < 60 * ROWS / 100_000
assert len(answers) == LINES and [answer[:8] for answer in answers] == without

# The rows are in order of date. Each description keeps the first row for each code of its last day.
last_days = {row.words: row.date for row in rows}
standing = collections.defaultdict(dict)
for row in rows:
    if row.date == last_days[row.words]:
        standing[row.words].setdefault(row.code, row)
recoded = collections.defaultdict(list)
for row in rows:
    if row.code not in standing[row.words]:
        recoded[row.words].append(row)
counts = collections.Counter(word for words in standing for word in words)


def was_note(words):
    former = max(recoded[words], key=lambda row: (row.date, -row.number))
    return f"was {'retired code' if former.code == RETIRED else former.code} on {former.date}"


def plain_cells(words, suggested):
    # Only part numbers are ever new here.
    weights = {word: (len(standing) // counts[word]).bit_length() for word in words if counts[word]}
    total = sum(weights.values())
    shared = {own: sum(weights[word] for word in own & words) for own in standing}
    close = [row for own in standing if 3 * shared[own] >= 2 * total for row in standing[own].values()]
    close.sort(key=lambda row: (-shared[row.words], len(row.words - words), -row.date.toordinal(), row.number))
    cells = []
    for row in close[:LIMIT]:
        notes = ["same" if row.words == words else "similar"]
        if words - row.words:
            notes.append("lacks: " + ", ".join(sorted(words - row.words)))
        if len(standing[row.words]) > 1:
            notes.append("disputed")
        if row.code != RETIRED and not row.code.startswith(suggested):
            notes.append("against the suggestion")
        if row.words in recoded:
            notes.append(was_note(row.words))
        code = "retired code" if row.code == RETIRED else f"'{row.code}"
        cells += [code, str(row.date), row.description, "; ".join(notes)]
    return cells + [""] * (4 * LIMIT - len(cells))


for at, (line, answer) in enumerate(zip(lines, answers)):
    words = frozenset(line.split())
    if words in last_days:
        assert answer[9] == str(last_days[words]) and answer[11].startswith("same"), answer
    if at < COMPARED:
        assert answer[8:] == plain_cells(words, answer[1].lstrip("'")), answer

# Few precedents have a former code, so that note is checked on all of them.
noted = 0
for answer in answers:
    for description, notes in zip(answer[10::4], answer[11::4]):
        own = frozenset(description.split())
        assert notes.endswith(was_note(own)) if own in recoded else "was" not in notes, answer
        noted += own in recoded
assert noted > 0
