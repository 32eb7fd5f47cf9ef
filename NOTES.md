# Notes

## Open questions
None.

## Rules that must always hold
1. I'm never offered a code, or an alternative, that doesn't begin a code in my current list.
2. No description is in both training and testing.
3. Every test shipment is later than every training shipment.
4. A description with no known words gets no suggestion.
5. A branch with too few examples is never chosen.
6. A suggestion only goes as deep as testing showed to be accurate enough.
7. If my description has an unknown word that isn't a part number, I never get a suggestion whose
   chapter rests on one word.
8. Thresholds are set on the same decisions that my suggestions are made by.
9. I'm never suggested a withheld branch, or a code below one.
10. If my description has an unknown word that isn't a part number, no step below the chapter picks
    one of several listed branches just because it's the only one that I've used.
11. Every precedent is a real row of my history, and no later shipment has its description.
12. If I've shipped my description before, its latest approval is my first precedent.
13. A precedent never shows a code that doesn't begin a code in my current list.
14. A precedent has a `was` note just if its description was once shipped with a code that it doesn't
    have on its last day, and the note's date is the latest on which that happened.
15. That note never changes a suggestion, which precedents I get, or their order.
16. If my description has a word that's foreign to its heading, no step below that heading picks one
    of several listed branches.

## Other rules
- Descriptions are identical if they have the same words, whatever their case, order, repeats or
  punctuation outside numbers. Bare numbers and English filler such as "of" aren't words. "T-shirt" and
  "men's" are one word each, with any kind of apostrophe, but "T shirt" is two. ™ and ® count as
  punctuation. Plurals are different words from their singulars. İ, I, ı and i are all the letter i.
- A whole run of letters and digits, in pieces joined by single hyphens, is one word without the
  hyphens if some piece has a digit from 0 to 9 and each piece without one has three letters at most.
  So "XK-200" is "xk200", but "shoes-42", "XK-200-navy" and "XK 200" split, and "10-20" is no word.
- A dot, comma or slash between two digits from 0 to 9 stays in its word, as written, so "0,55kW" and
  "0.55kW" differ. So does a dot before such a digit, at the start or after any kind of space, as in
  ".55kW" but not "(.55kW)". "½HP" is "1/2hp", "1½HP" and "1-1/2HP" are "11/2hp", "XK-1.5" is "xk1.5",
  and a bare "0.55" is no word.
- The word "non" with a hyphen joins the next piece, as the T of "T-shirt" does. So "non-woven" is
  "nonwoven", but "non leather" and "canon-lens" are two words each.
- An example is a description with its code. It counts once however often it's shipped, and has the
  date of its first shipment. A row with no words is left out.
- If a description is approved with a new code in the test period, it's tested and not trained on.
- Test shipments are never learned, so the model that suggests is exactly the one that was tested.
- A day is never divided between training and testing. A history with nothing on one side is refused.
- By default, the day on which the last quarter begins is tested. It's trained on if it's the first
  day, or if fewer than twice as many examples come before it as after it.
- A code is pairs of digits, 16 digits at most, with any dots or spaces, but its first dot can't
  split a pair. A bad code or date refuses the whole file.
- Other columns and blank rows are ignored. Semicolons, tabs or bars may separate the cells.
- A retired or rare branch still competes. If it leads, the suggestion stops above it, and doesn't
  go to the runner-up. It's never an alternative.
- A step needs a tipping word, which is one that makes its branch twice as likely as the runner-up.
  A word also tips if the runner-up never had it, at least `--min-examples` of the leader's examples
  have it, and its share of those is at least twice its share in the fork's other branches together.
  An example whose code ends at the fork is in none of its branches.
- Tipping words of both kinds are ordered by how much likelier they make the leader than the runner-up.
- If only one branch was ever used, it's taken without such a word. But if the list has others, a
  known word that was never seen in that branch stops the suggestion. Below the chapter, so does an
  unknown word with no digit. The reason lists both kinds together, sorted.
- A description with more unknown words than known ones gets no suggestion, only alternatives.
  Unknown words with a digit from 0 to 9, such as part numbers, don't count.
- At each depth, before its threshold is chosen, a branch is withheld if at least 5 tests would be
  tried on it, and fewer than half of those are right. They aren't tried, at that depth or deeper.
- A suggestion stops above a withheld branch, and doesn't go to the runner-up. The branch can still
  be an alternative.
- The report ends with the withheld branches, in tariff order. A depth where no test is tried has no
  row, even if that's because its branches were withheld.
- In judging whether a word is foreign, an example whose code is just a chapter counts among those
  that have the word, and is under no heading. Rare and retired headings count like any other.
- The last reasons to be judged are, in order, that a chapter rests on one word, that a word is
  foreign, that a branch is withheld, and the two about thresholds.
- A confidence is in the whole prefix. There are up to 3 alternatives, each of 0.1% or more, and up
  to 3 tipping words for each step.
- A threshold is above 50%. The highest that would do is always allowed, even if the last test to pass
  it was wrong. From there it's lowered only past tests that meet the accuracy on their own. If every
  test passes it, it's no higher than the accuracy.
- A depth needs 20 tests to pass, or enough to allow one miss if that's more (100 for 99%). Nothing
  goes to or past a depth that has no threshold.
- A test whose approved code is short doesn't judge suggestions that go on below that code.
- In CSV output, a cell that a spreadsheet would run, or a code that it would alter, begins with '.
- `--precedents` never changes a suggestion, or which histories are refused.
- Of several rows with a description's last day and the same code, the file's first is the precedent.
- Each code of a disputed description takes one of the N places. It's still marked as disputed if the
  other codes are retired or don't fit. A short code and a longer one below it are different codes.
- If the history has D different descriptions and n of them have a word, the word weighs 1, plus 1
  for each time that n can be doubled without passing D. A word in none weighs as if n were 1, or
  nothing if it has a digit from 0 to 9. A description that weighs nothing has no precedent.
- Precedents are ordered by the most shared weight, then the fewest words that my description doesn't
  have, then the later date, then the earlier row. A retired code keeps its place.
- Disputes and former codes compare whole codes, and not what's shown. So two precedents, or one and its
  `was` note, can both read `under 7323.93`. In CSV, such a cell has no '.
- A precedent's description is as written, without surrounding spaces. Its control characters are
  replaced in a paragraph. In CSV they're kept, as they are in the `description` column.
- A `was` note is about the precedent's own description, even if that's only similar to mine. Of several
  former codes on the note's day, it gives the file's first. A short code and a longer one below it are
  different codes here too. A retired one isn't passed over for an older one that's current.
