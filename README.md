# tariff

Learns from an importer's past classifications, and suggests a tariff code only to the depth that
a description supports. It has a naive Bayes word model at every branch of the tariff tree, and a
confidence threshold for each depth, set by testing on later shipments than it trained on.

## Running it

Build it with `stet build -o tariff`. The data in examples/ is made up.

    $ ./tariff suggest --history examples/history.csv --codes examples/codes.csv "navy T-shirt"
    navy T-shirt
      Suggestion    6109     98.6%  T-shirts and vests
      Tipped by     61       99.3%  tshirt
                    6109     98.6%  tshirt
      Alternatives  6109.90  51.9%  T-shirts of other materials
                    6109.10  46.6%  T-shirts of cotton
                    6115      0.5%  Socks and hosiery
      Stops there, as no word sets the likeliest branch apart from the next.

"navy cotton T-shirt" gets 6109.10. With no descriptions, `suggest` reads one from each line of
standard input, and `--csv` prints a row for each, for a spreadsheet.

    $ ./tariff report --history examples/history.csv --codes examples/codes.csv
    Shipments:
    373  trained on, from before 2026-06-01
    125  tested with, from that date on
     40  left out as repeats of a description and its code

    Digits  Tried  Threshold  Passed   Right  Coverage
         2    125   95.0000%     125  100.0%    100.0%
         4    125   94.1782%     125  100.0%    100.0%
         6    119   84.6025%     114  100.0%     91.2%

    Suggestions can go as deep as 6 digits.
    A depth needs 20 tests to pass, with 95% right.

*Tried* counts the tests that the model could take to that depth, and *Passed* those that met the
threshold. *Right* is a share of those that passed, and *Coverage* is their share of all the tests.

A branch is *withheld* if at least 5 tests would be tried on it, and fewer than half of those are
right. Suggestions stop above it, its tests aren't counted as tried, and the report ends with a line
such as `Withheld: 6110 was right in only 0 of its 5 tests.`

| Option | What it is |
|-|-|
| `--history FILE` | UTF-8 CSV with the columns `date` (as 2026-03-31), `description` and `code` |
| `--codes FILE` | the current list: UTF-8 CSV with the column `code`, and perhaps `title` |
| `--accuracy N` | the percentage that each depth has to get right in testing, 95 by default |
| `--min-examples N` | the fewest training examples that a chosen branch may have, 5 by default |
| `--test-from DATE` | the first day to test with. By default the last quarter of the examples is tested |
| `--precedents N` | for `suggest`: show up to N close past approvals for each description, from 1 to 10 |

An option that's given twice is a wrong option, even with the same value. A code has 16 digits at most,
and a longer one in either file is a mistake.

It exits with 1 for a mistake in the data, and with 2 for a wrong option, a file that can't be read
or output that can't be written. It saves nothing and learns afresh on each run, so it's never behind
the list. The time that takes depends on the machine, the number of codes and the descriptions' length.
- With short descriptions and a few thousand codes, it's a second or two for 100,000 different shipments,
  or 10 to 30 seconds and 1.3 GB for a million, or 1.8 GB if their codes have 16 digits.
- With a whole tariff (18,624 codes of 10 digits) and nine words to a description, `report` took 5 seconds
  for 100,000 shipments, and 68 seconds and 2.3 GB for a million. With ten precedents for each of 10,000
  lines, `suggest` took 11 seconds, and 112 seconds and 3.2 GB.
- With 80 words to a description and about 2,800 codes, `report` took 4 seconds for 10,000 shipments, and
  76 seconds and 1.3 GB for 100,000.

The times for a whole tariff and for long descriptions are from REVIEWS.md, with one run of each.

The thresholds are chosen on the tests that the report scores, so with few tests its figures are
hopeful.

## Precedents

`suggest --precedents N` ends each answer with up to N close past approvals, or with `No precedent.`

    $ ./tariff suggest --history examples/history.csv --codes examples/codes.csv \
        --precedents 2 "cashmere cardigan"
    cashmere cardigan
      Suggestion    6110     99.2%  Sweaters and pullovers
      Tipped by     61       99.3%  cardigan, cashmere
                    6110     99.2%  cardigan, cashmere
      Alternatives  6110.20  13.4%  Sweaters of cotton
                    6110.11   8.8%  Sweaters of wool
                    6110.30   7.8%  Sweaters of man-made fibres
      Stops there, as the likeliest branch, 6110.12, has only 3 examples.
      Precedent: 6110.12, 2025-10-15, "kids' red cashmere cardigan" (similar)
      Precedent: 6110.12, 2025-06-06, "cashmere sweater" (similar; lacks: cardigan)

**Closeness is by words alone, so a similar precedent may be for other goods.** A precedent is a
record, and isn't a suggestion, so it's shown even if its branch is rare or withheld.

The whole history is searched, including the test shipments. A description's latest shipment
overrules its earlier ones. Rare words weigh most, and a precedent has to share at least two thirds
of your description's weight. The closest comes first. NOTES.md gives the weights and the order.

| It says | When |
|-|-|
| `same` or `similar` | its description has just the same words as yours, or doesn't |
| `lacks:` | it doesn't have these words of yours |
| `disputed` | its description has several codes on its last day, and each is a precedent |
| `against the suggestion` | it shows a code, with or without `under`, and neither that nor the suggestion begins the other |
| `was 6302.60 on 2026-03-01` | its description was once shipped with a code that it doesn't have on its last day, and this is the latest such shipment |
| `under 7323.93`, in place of its code or the one after `was` | that code goes on below 7323.93, which is listed and has no listed code below it |
| `retired code`, in either place | that code is any other that doesn't begin one in the current list |

With `--csv`, each row ends with `precedent_1_code`, `precedent_1_date`, `precedent_1_description`
and `precedent_1_notes`, and so on up to N. Unused ones are empty.

With 100,000 different shipments, precedents for 10,000 lines add 2 to 9 seconds. With a million,
they add 20 to 120 seconds, and the run takes about 2 GB. It's slowest if most descriptions share words.

## Unknown words

It only knows goods like those in the history, and can't tell whether an unknown word is a brand or
the goods. So if a description has an unknown word with no digit in it, the step to the chapter needs
two different tipping words, or two different known words if training has only one chapter. That's
why "leather shoes" gets no suggestion. A part number such as XK-200 doesn't set the rule off, and a
test shipment that the rule stops isn't counted as tried.

A step that's marked "(the only branch used)" rests on the training examples, and on no word. If all their
socks were cotton, "socks" gets the code for cotton ones. But below the chapter, if the list has
other branches, an unknown word with no digit stops that step. So "silk ankle socks" stops at 6115.

## Foreign words

A word with no digit from 0 to 9 is *foreign* to a heading (four digits) if no training example under
that heading has it, and more than half of those that have it are under one other heading. It stops any
step below that heading where the list has several branches. So "organic wool T-shirt" stops at 6109, as
`6109 has never been used with: wool`. The reason lists all such words, sorted. A test shipment that one
stops isn't counted as tried at that depth.

## Limits

A specialist still has the last word.
- A new brand can stop a step as "silk" does, so "Acme cotton socks" stops at 6115. Beside a single
  telling word, as in "Acme handbag", it gets only alternatives.
- Unfamiliar goods with two telling words, such as "men's wool coat", can get a wrong code.
- Only a foreign word, below the heading, outweighs tipping words. So "plastic hex bolt" gets steel
  bolts, as far as their heading, 7318. And a single example of new goods doesn't protect them from a
  wrong code.
- A brand that's mostly used on one heading can be foreign to another.
- "The only branch used" sees only training examples that go that deep. So it overlooks test shipments,
  and approvals of a shorter code.
- "non-leather" is a word of its own, but "faux leather" reads as leather.
- A blend's percentages aren't read, so "80% cotton 20% polyester" is the same description as
  "20% cotton 80% polyester".
- "0.55kW" and "55kW" are different words, but "0.55 kW" and "55 kW", with spaces, are one description.
  Different goods with the same words overrule each other as precedents, which is why overruled codes
  are still learned and tested.
- A word of up to three letters that's hyphenated to a number, as in "hat-42", reads as a part number.

## What's proved

The proofs begin with the history and the list as they were read, and end with the suggestion and its
precedents before they're printed. They cover every history and description, but only runs that don't
crash or hang. They show that the rules below are kept, and not that a suggested code is right.

Two descriptions count as the same if they have the same words, ignoring order, bare numbers and filler
such as "in". So "tuna in oil" and "tuna oil" are one description, while "towel PO-101" and
"towel PO-102" are two. An *example* is a description with its code. It counts once, and has the date
of its first shipment. Finding the words and merging shipments into examples are only tested.

**Learning**
- The examples from the first test day on are the tests. Every other one is trained on, once, unless
  its description is tested.
- Learning is only refused if the examples have fewer than two dates, or there's nothing to train on
  or nothing to test with.
- Without `--test-from`, at least twice as many examples come before the first test day as after it.
  That day's own examples are tests too, so a busy day can still leave little to train on.
- No description is in both training and testing, and every test example is dated later than every
  training example.
- Each branch has counted exactly the training examples under it, and exactly their words. So a word
  is known if and only if a training example has it.
- The branches that compete at a fork are just those directly below it that have a training example.

**Thresholds**
- Each test takes the steps that a suggestion would, and is right at a depth just if its approved code
  begins with the branch that it steps to. It counts once at each depth, unless its suggestion stops on
  the way, has already reached the whole of its approved code, or would step to a withheld branch.
- A branch is withheld just if at least 5 tests would be tried on it and fewer than half of those are
  right.
- A depth's threshold is above 50%, at least 20 tests pass it (or enough to allow one miss, if that's
  more), and those meet `--accuracy`. A depth only goes without one if no threshold would do.
- If any suggestion goes to a depth, then so do the suggestions for at least 20 tests, and those meet
  `--accuracy`. That leaves out any that go on below a short approved code. The accuracy is for the
  whole depth, so one branch may do much worse.

**Suggestions**
- Every suggestion and alternative begins a code in the list, and has at least the minimum number
  of training examples under it.
- The steps begin with a chapter, and each adds two digits to the one before. Each meets the
  threshold that was set for its number of digits.
- No suggestion is a withheld branch, or a code below one.
- A suggestion never stops early. It steps to the branch that's ranked first whenever that is
  current, has enough examples, meets the rules about words here and in NOTES.md, isn't withheld and
  passes its threshold. The ranking and the confidences are only tested.
- A word of the description tips a step just if the chosen branch has had it, and either:
  - the model makes it at least twice as likely there as in the runner-up, or
  - the runner-up never had it, at least `--min-examples` of the chosen branch's examples do, and it's
    at least twice as common there as in the competing branches together.
- A description with no word from the training examples gets no suggestion and no alternatives.
- If a description has a word with no digit that no training example has, any suggestion's chapter
  rests on two different words of the description that training examples do have. Both are among
  that step's tipping words, unless training has only one chapter.
- Beside such a word, each step below the chapter either has a tipping word, or goes to the only
  branch that the list has there. Any tipping word will do, even one that has no bearing on the code,
  as when "ankle" tips socks to cotton.
- If a description has a word that's foreign to its suggestion's heading, each step below that heading
  goes to the only branch that the list has there. No other word is taken for a foreign one.

**Precedents**
- Every precedent has the date and description of a row of the history, and no later shipment has its
  description.
- If a description with words was shipped before, its latest approval comes first.
- A precedent has its row's code if that begins a code in the list. If the row's code goes on below a
  branch at which the list ends, it's under that branch. Otherwise it has none. So any code that it has
  begins one in the list.
- The approvals that are searched are just the first row for each code of a description's last day,
  leaving out rows with no words. One is disputed just if that day has another code for it.
- The precedents are the first N of those that share at least two thirds of the weight, or all of them
  if there are fewer, with the weights and the order in NOTES.md. So a `was` note can't change them.
- A precedent has a `was` note just if its description was once shipped with a code that it doesn't
  have on its last day. The note is for the latest such row, or the file's first of several that day.
  It has that row's date, and has its code by the same rule as a precedent does.

## What's only tested

- Reading the files and options, with the limit of 16 digits and the refusal of a repeated option, and
  merging repeated shipments.
- Splitting a description into words, which includes folding case, keeping measurements whole, and
  joining part numbers and "non-".
- Printing, which includes the report's figures and its lines for withheld branches.
- A precedent's notes, apart from `disputed` and `was`, and that asking for precedents changes no
  suggestion or refusal. test/precedents.py times them on a generated history of 100,000.
- The probabilities, the ranking, and which of the thresholds that would do is chosen. These are
  compared with plain versions. That a probability is from 0 to 1 is checked on every call.
- Which alternatives are shown, their order and that of the tipping words, the reason that's given
  for stopping, and that the tests are a quarter of the examples by default.
- That it doesn't crash or hang.
- How often it makes a suggestion, and its accuracy on new shipments. test/large.py scores it on a
  generated history of 100,000. It hasn't been tried on a real importer's data.
