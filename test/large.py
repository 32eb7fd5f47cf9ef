#!/usr/bin/env python3
"""Trains the built program, $PROGRAM, on a large and noisy history, and scores what it suggests for
shipments that it has never seen. An argument raises the number of rows."""
import collections
import csv
import datetime
import itertools
import os
import random
import subprocess
import sys

ROWS = int(sys.argv[1]) if len(sys.argv) > 1 else 100_000
FRESH_ROWS = 10_000
DEPTHS = range(2, 11, 2)
rng = random.Random(1)


def word(number):
    return "".join(chr(ord("a") + int(digit)) for digit in f"{number:04}")


def grow(prefix, clues):
    """Yields each code below a prefix, with the words that point to each of its branches."""
    if len(prefix) == 10:
        yield prefix, clues
        return
    for pair in range(1, 1 + (40 if not prefix else rng.randint(1, 6))):
        own_words = [word(rng.randrange(8_000)) for _ in range(2)]
        yield from grow(f"{prefix}{pair:02}", clues + [own_words])


products = list(grow("", []))
current = {code for code, _ in products if rng.random() > 0.03}
rng.shuffle(products)
popularity = list(itertools.accumulate(1 / rank for rank in range(5, len(products) + 5)))


def shipment():
    """A description leaves out some clues and has some noise, and one code in 100 is a slip."""
    code, clues = rng.choices(products, cum_weights=popularity)[0]
    words = [rng.choice(choices) for choices in clues if rng.random() < 0.8]
    words += [word(9_000 + rng.randrange(200)), f"p{rng.randrange(10**6)}"]
    return " ".join(words), rng.choice(products)[0] if rng.random() < 0.01 else code


with open("codes.csv", "w") as file:
    file.write("code\n" + "\n".join(sorted(current)))
with open("history.csv", "w") as file:
    file.write("date,description,code\n")
    for _ in range(ROWS):
        date = datetime.date(2022, 1, 1) + datetime.timedelta(rng.randrange(1_800))
        print(date, *shipment(), sep=",", file=file)

fresh = [shipment() for _ in range(FRESH_ROWS)]
printed = subprocess.run(
    [os.environ["PROGRAM"], "suggest", "--csv", "--history", "history.csv", "--codes", "codes.csv"],
    input="\n".join(description for description, _ in fresh),
    stdout=subprocess.PIPE, encoding="utf-8-sig", check=True,
).stdout
answers = list(csv.DictReader(printed.splitlines()))
assert [answer["description"] for answer in answers] == [description for description, _ in fresh]

prefixes = {code[:digits] for code in current for digits in DEPTHS}
reached, right = collections.Counter(), collections.Counter()
for answer, (_, approved) in zip(answers, fresh):
    suggested = answer["code"].lstrip("'").replace(".", "")
    assert not suggested or suggested in prefixes, answer
    for digits in range(2, len(suggested) + 1, 2):
        reached[digits] += 1
        right[digits] += approved.startswith(suggested[:digits])

for digits in DEPTHS:
    print(f"{digits} digits: {reached[digits]} suggested, {right[digits]} right")
    assert right[digits] >= 0.95 * reached[digits]

# Suggesting nothing would be accurate too.
assert reached[2] >= 0.8 * FRESH_ROWS and reached[10] >= 0.3 * FRESH_ROWS
