# tariff

`tariff` suggests tariff codes for an importer's goods. It learns from the descriptions and codes that
your specialists have approved, and tests itself on your latest shipments. It then suggests a code only
as deep as a description supports. A specialist still has the last word.

## Suggesting a code

Build the program, and try it on the made-up data in examples/.

    $ stet build -o tariff
    $ ./tariff suggest --history examples/history.csv --codes examples/codes.csv "navy T-shirt"
    navy T-shirt
      Suggestion    6109     98.6%  T-shirts and vests
      Tipped by     61       99.3%  tshirt
                    6109     98.6%  tshirt
      Alternatives  6109.90  51.9%  T-shirts of other materials
                    6109.10  46.6%  T-shirts of cotton
                    6115      0.5%  Socks and hosiery
      Stops there, as no word sets the likeliest branch apart from the next.

A suggestion takes steps of two digits, first to a *chapter* (61), then to a *heading* (6109), and so
on. Each step shows its confidence and the words that tipped it. This one stops early because nothing
names the material, whereas "navy cotton T-shirt" gets 6109.10. If you give no descriptions, `suggest`
reads one from each line of standard input.

| Option | What it is |
|-|-|
| `--history FILE` | your shipments, as UTF-8 CSV with the columns `date` (as 2026-03-31), `description` and `code` |
| `--codes FILE` | the current list, as UTF-8 CSV with the column `code`, and perhaps `title` |
| `--accuracy N` | the percentage that each depth has to get right in testing, 95 by default |
| `--min-examples N` | the fewest training examples that a chosen branch may have, 5 by default |
| `--test-from DATE` | the first day to test with. By default the last quarter of the examples is tested |
| `--csv` | for `suggest`: print a row for each description, for a spreadsheet |
| `--precedents N` | for `suggest`: show up to N close past approvals for each description, from 1 to 10 |

The program saves nothing, and learns afresh on each run. It exits with 1 for a mistake in the data,
such as a code of more than 16 digits. It exits with 2 for a wrong or repeated option, a file that
can't be read or output that can't be written.

## Seeing how well it does

    $ ./tariff report --history examples/history.csv --codes examples/codes.csv
    Shipments:
    373  trained on, from before 2026-06-01
    125  tested with, from that date on
     40  left out as repeats of a description and its code

    Digits  Tried  Threshold  Passed   Right  Coverage
         2    125   95.0000%     125  100.0%    100.0%
         4    125   94.1782%     125  100.0%    100.0%
         6    119   84.6025%     114  100.0%     91.2%

    Suggestions can go as deep as 6 digits.
    A depth needs 20 tests to pass, with 95% right.

An *example* is a description with its code. It counts once however often it's shipped, and has the
date of its first shipment. The earlier examples train a naive Bayes word model at each branch, and the
later ones are the tests, which set the confidence that each depth needs.

*Tried* counts the tests that the model could take to that depth, and *Passed* those that met the
threshold. *Right* is a share of those that passed, and *Coverage* is their share of all the tests.

A branch is *withheld* if at least 5 tests would be tried on it, and fewer than half of those are
right. Its tests aren't counted as tried, and the report ends with a line such as
`Withheld: 6110 was right in only 0 of its 5 tests.`

## Why a suggestion stops

A suggestion stops above a branch that's retired, has too few examples, is withheld or falls short of
its threshold. These rules about words stop it too, and NOTES.md has their fine points.

- A step needs a word that tips it, unless training has no other branch there. It's then marked
  "(the only branch used)". So if all your socks were cotton, "socks" gets the code for cotton ones.
- A word that training never had may be a brand, or may name new goods. Beside one, the chapter needs
  two tipping words, or two known words if training has only one chapter. So "leather shoes" gets no
  suggestion. Below the chapter, such a word stops a step to the only branch used if the list has
  others, so "silk ankle socks" stops at 6115.
- A word is *foreign* to a heading if no training example there has it, and more than half of those
  that have it are under one other heading. It stops any step below the heading where the list has
  several branches, so "organic wool T-shirt" stops at 6109.

A word with a digit from 0 to 9, such as the part number XK-200, doesn't set off either of the last two.

## Finding precedents

    $ ./tariff suggest --history examples/history.csv --codes examples/codes.csv \
        --precedents 2 "cashmere cardigan"
    cashmere cardigan
      Suggestion    6110     99.2%  Sweaters and pullovers
      Tipped by     61       99.3%  cardigan, cashmere
                    6110     99.2%  cardigan, cashmere
      Alternatives  6110.20  13.4%  Sweaters of cotton
                    6110.11   8.8%  Sweaters of wool
                    6110.30   7.8%  Sweaters of man-made fibres
      Stops there, as the likeliest branch, 6110.12, has only 3 examples.
      Precedent: 6110.12, 2025-10-15, "kids' red cashmere cardigan" (similar)
      Precedent: 6110.12, 2025-06-06, "cashmere sweater" (similar; lacks: cardigan)

A precedent is a record and not a suggestion, so it's shown even if its branch is rare or withheld. The
whole history is searched, and a description's latest shipment overrules its earlier ones. Rare words
weigh most, a precedent has to share at least two thirds of your description's weight, and the closest
comes first. With `--csv`, each row ends with `precedent_1_code`, `precedent_1_date`,
`precedent_1_description` and `precedent_1_notes`, and so on up to N.

| It says | When |
|-|-|
| `same` or `similar` | its description has just the same words as yours, or doesn't |
| `lacks:` | it doesn't have these words of yours |
| `disputed` | its description has several codes on its last day, and each is a precedent |
| `against the suggestion` | it shows a code, with or without `under`, and neither that nor the suggestion begins the other |
| `was 6302.60 on 2026-03-01` | this is its description's latest shipment with a code that it doesn't have on its last day |
| `under 7323.93`, in place of a code | the code goes on below 7323.93, which is listed and has no listed code below it |
| `retired code`, in place of a code | the code is any other that doesn't begin one in the current list |

## Limits

**It only knows goods like yours.**
- A new brand is an unknown word, so "Acme cotton socks" stops at 6115, and "Acme handbag" gets only
  alternatives. A brand that's mostly used on one heading can be foreign to another.
- Unfamiliar goods with two telling words, such as "men's wool coat", can get a wrong code, even if
  you've shipped them once. Any tipping word will do, as when "ankle" tips socks to cotton.
- A foreign word only counts below the heading, so "plastic hex bolt" gets steel bolts' heading, 7318.
- "The only branch used" overlooks test shipments, and approvals of a shorter code.

**It reads words, and not their meaning.**
- Order and bare numbers are ignored. So "tuna in oil" and "tuna oil" are one description, as are two
  blends of the same fibres, or "0.55 kW" and "55 kW". But "towel PO-101" and "towel PO-102" are two.
- A precedent may be for other goods, and different goods with the same words overrule each other.
  That's why overruled codes are still learned and tested.
- "non-leather" is a word of its own, but "faux leather" reads as leather.
- A word of up to three letters that's hyphenated to a number, as in "hat-42", reads as a part number.
- "(.55kW)" reads as "55kW", since a leading dot only stays at the start or after a space.

**It trusts your data.**
- A future date is accepted, and overrules earlier approvals.
- A mistake that was later corrected still counts as a test, and can withhold the right code.
- A history whose every description was recoded in the test period has nothing to train on.
- Two codes in one cell can be read as one code, and lines of input that end in a lone CR are one
  description.

**The report can be hopeful.** It scores the same tests that set the thresholds, which matters if there
are few. Its accuracy is for a whole depth, so one branch may do much worse.

## Time and memory

These figures depend on the machine, and the last three rows are from one run each. Precedents are
slowest if most descriptions share words.

| The job | 100,000 different shipments | A million |
|-|-|-|
| Learning short descriptions and a few thousand codes | 1 or 2 s | 10 to 30 s and 1.3 GB, or 1.8 GB with codes of 16 digits |
| Adding precedents for 10,000 lines to that | 2 to 9 s more | 20 to 120 s more, and about 2 GB in all |
| `report` on a whole tariff (18,624 codes of 10 digits), with nine words to a description | 5 s | 68 s and 2.3 GB |
| `suggest` on that tariff, with ten precedents for each of 10,000 lines | 11 s | 112 s and 3.2 GB |
| `report` on about 2,800 codes, with 80 words to a description | 76 s and 1.3 GB (4 s for 10,000) | not measured |

## What's proved

The proofs begin with the examples, the rows and the list as they were read, and end with the suggestion
and its precedents before they're printed. They cover every history and description, in runs that don't
crash or hang. They show that these rules are kept, and not that a suggested code is right.

**Learning**
- The examples from the first test day on are the tests, and every other one is trained on unless its
  description is tested. So no description is on both sides, and every test is later than all training.
- By default, at least twice as many examples come before the first test day as after it. That day's
  own examples are tests too, so a busy day can still leave little to train on.
- Learning is only refused if the examples have fewer than two dates, or one side is empty.
- Each branch counts exactly the training examples under it and their words, and competes just if it
  has one.

**Thresholds**
- Each test takes the steps that a suggestion would, and branches are withheld just as described above.
- A depth's threshold is above 50%, and at least 20 tests pass it, or enough to allow one miss if that's
  more (100 for 99%). A depth only goes without a threshold if none would do.
- If any suggestion goes to a depth, then so do those for at least 20 tests, and they meet `--accuracy`.
  That leaves out any that go on below a short approved code.

**Suggestions**
- Every suggestion and alternative begins a code in the list, and has enough training examples. A
  description with no known word gets neither.
- Each step adds two digits, isn't withheld, meets its threshold and keeps the rules about words, here
  and in NOTES.md. Those rules say exactly which words tip a step and which are foreign.
- A suggestion never stops early. It steps to the branch that's ranked first whenever all of that allows.

**Precedents**
- Every precedent is a row of the history, and no later shipment has its description. If a description
  with words was shipped before, its latest approval comes first.
- The precedents are exactly the closest ones, by the weights and the order in NOTES.md.
- `disputed`, `was`, `under` and `retired code` apply just when the table above says. Any code that a
  precedent or its `was` note has begins one in the list.

## What's only tested

- Reading the files and options, splitting descriptions into words, merging shipments into examples and
  printing, including the report's figures, are only tested.
- The confidences, the ranking and the choice among the thresholds that would do are compared with plain
  versions. That a probability is from 0 to 1 is checked on every call.
- Tests cover which alternatives are shown, their order and that of the tipping words, the reason that's
  given for stopping, and that a quarter of the examples is tested by default.
- They also cover a precedent's other notes, that asking for precedents changes no suggestion or
  refusal, and that the program doesn't crash or hang.
- How often it makes a suggestion, and how often that's right, are measured on a generated history. It
  hasn't been tried on a real importer's data.

`stet prove` checks the proofs, and `stet test --scripts` runs the tests. Each module's tests are beside
it in src/, those of the whole command are in src/end_to_end/, and test/ tries the built program.
