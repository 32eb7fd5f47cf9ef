# tariff

Learns from an importer's past classifications, and suggests a tariff code only to the depth that
a description supports. It has a naive Bayes word model at every branch of the tariff tree, and a
confidence threshold for each depth, set by testing on later shipments than it trained on.

## Running it

Build it with `stet build -o tariff`. The data in examples/ is made up.

    $ ./tariff suggest --history examples/history.csv --codes examples/codes.csv "navy T-shirt"
    navy T-shirt
      Suggestion    6109     98.6%  T-shirts and vests
      Tipped by     61       99.3%  tshirt
                    6109     98.6%  tshirt
      Alternatives  6109.90  51.9%  T-shirts of other materials
                    6109.10  46.6%  T-shirts of cotton
                    6115      0.5%  Socks and hosiery
      Stops there, as no word sets the likeliest branch apart from the next.

"navy cotton T-shirt" gets 6109.10. With no descriptions, `suggest` reads one from each line of
standard input, and `--csv` prints a row for each, for a spreadsheet.

    $ ./tariff report --history examples/history.csv --codes examples/codes.csv
    Shipments:
    373  trained on, from before 2026-06-01
    125  tested with, from that date on
     40  left out as repeats of a description and its code

    Digits  Tried  Threshold  Passed   Right  Coverage
         2    125   95.0000%     125  100.0%    100.0%
         4    125   94.1782%     125  100.0%    100.0%
         6    119   84.6025%     114  100.0%     91.2%

    Suggestions can go as deep as 6 digits.
    A depth needs 20 tests to pass, with 95% right.

*Tried* counts the tests that the model could take to that depth, and *Passed* those that met the
threshold. *Right* is a share of those that passed, and *Coverage* is their share of all the tests.

| Option | What it is |
|-|-|
| `--history FILE` | UTF-8 CSV with the columns `date` (as 2026-03-31), `description` and `code` |
| `--codes FILE` | the current list: UTF-8 CSV with the column `code`, and perhaps `title` |
| `--accuracy N` | the percentage that each depth has to get right in testing, 95 by default |
| `--min-examples N` | the fewest training examples that a chosen branch may have, 5 by default |
| `--test-from DATE` | the first day to test with. By default the last quarter of the examples is tested |

It exits with 1 for a mistake in the data, and with 2 for a wrong option or a file that can't be
read. It saves nothing and learns afresh on each run, so it's never behind the list. That takes about
a second for 100,000 different shipments, or 11 seconds and 1.3 GB for a million.

The thresholds are chosen on the tests that the report scores, so with few tests its figures are
hopeful.

## Unknown words

It only knows goods like those in the history, and can't tell whether an unknown word is a brand or
the goods. So if a description has an unknown word with no digit in it, the step to the chapter needs
two different tipping words, or two different known words if training has only one chapter. That's
why "leather shoes" gets no suggestion. A part number such as XK200 doesn't set the rule off, and a
test shipment that the rule stops isn't counted as tried.

The rule has a limit both ways. A new brand beside a single telling word, as in "Acme handbag", gets
only alternatives. And unfamiliar goods with two telling words, such as "men's wool coat", can still
get a wrong code, so a specialist still has the last word.

## What's proved

- Every suggestion and alternative begins a code in the list, and has at least the minimum number
  of training examples under it.
- No description's words are in both training and testing, and every test example is dated later
  than every training example. A word counts as known only if a training example has it.
- A description with no word from the training examples gets no suggestion and no alternatives.
- If a description has a word with no digit that no training example has, any suggestion's chapter
  rests on two different words of the description that training examples do have. Both are among
  that step's tipping words, unless the model has only one chapter. Which words tip is only tested.
- Each step of a suggestion meets its depth's threshold. Among the test outcomes that were recorded
  for that depth, at least 20 meet the threshold, and at least the required share of those is right.

## What's only tested

- Reading the files, splitting a description into words, and printing.
- The probabilities and the choice of threshold, which are compared with plain versions.
- The tipping words, the order of the alternatives, and recording each test as right or wrong.
- That thresholds are set on the same decisions that suggestions are made by. One function makes both.
- That it suggests anything at all, and is accurate on new shipments. test/large.py scores it on a
  generated history of 100,000. It hasn't been tried on a real importer's data.
