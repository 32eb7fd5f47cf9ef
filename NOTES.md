# Notes

## Open questions
None.

## Rules that must always hold
1. No suggestion, alternative or precedent shows a code that doesn't begin a code in my current list.
2. Every test shipment is later than every training shipment, and no description is in both.
3. A description with no known words gets no suggestion.
4. I'm never suggested a branch that has too few examples or is withheld, or a code below one.
5. A suggestion only goes as deep as testing showed to be accurate enough, and the thresholds are set
   on the same decisions that my suggestions are made by.
6. If my description has an unknown word that isn't a part number, its chapter never rests on one word,
   and no step below the chapter picks one of several listed branches just because it's the only branch
   used.
7. If my description has a word that's foreign to its heading, no step below that heading picks one
   of several listed branches.
8. Every precedent is a real row of my history, and no later shipment has its description. If I've
   shipped my description before, its latest approval is my first precedent.
9. A precedent has a `was` note just if its description was once shipped with a code that it doesn't
   have on its last day, and the note's date is the latest on which that happened.
10. Asking for precedents never changes a suggestion or which histories are refused, and a `was` note
    never changes which precedents I get or their order.

## Other rules

### Files
- A code is pairs of digits with any dots or spaces, but its first dot can't split a pair. A bad code or
  date refuses the whole file.
- Other columns and blank rows are ignored, and a shipment with no words is left out. Semicolons, tabs
  or bars may separate the cells.
- In CSV output, a cell that a spreadsheet would run, or a bare code that it would alter, begins with '.
  So `under 7323.93` doesn't. Unused precedent columns are empty.

### Words
- Case, repeats, punctuation outside numbers and English filler such as "of" don't make a different
  description, but a plural does. "men's" is one word, with any kind of apostrophe. ™ and ® count as
  punctuation. İ, I, ı and i are all the letter i.
- A single letter from a to z, or "non", joins the piece after its hyphen. So "T-shirt" and "non-woven"
  are one word each, but "T shirt", "non leather" and "canon-lens" are two.
- A whole run of letters and digits, in pieces joined by single hyphens, is one word without the
  hyphens if some piece has a digit from 0 to 9 and each piece without one has three letters at most.
  So "XK-200" is "xk200", but "shoes-42", "XK-200-navy" and "XK 200" split, and "10-20" is no word.
- A dot, comma or slash between two digits from 0 to 9 stays in its word, as written, so "0,55kW" and
  "0.55kW" differ. "½HP" is "1/2hp", "1½HP" and "1-1/2HP" are "11/2hp", and "XK-1.5" is "xk1.5". The
  space before a leading dot, as in "motor .55kW", may be of any kind.

### Training and testing
- Test shipments are never learned, so the model that suggests is exactly the one that was tested.
- A day is never divided between training and testing. By default, the day on which the last quarter
  begins is tested. It's trained on if it's the first day, or if fewer than twice as many examples come
  before it as after it. A history with nothing on one side is refused.
- A test is right at a depth if its approved code begins with the branch that it steps to.
- A depth's failing branches are found before its threshold is chosen, and the report lists them in
  tariff order. A depth where no test is tried has no row.
- The highest threshold that would do is always allowed, even if the last test to pass it was wrong.
  From there it's lowered only past tests that meet the accuracy on their own. If every test passes it,
  it's no higher than the accuracy. Nothing goes to or past a depth that has no threshold.

### Suggestions
- A branch that can't be suggested still competes. If it leads, the suggestion doesn't go to the
  runner-up. A withheld branch can still be an alternative.
- A word tips a step if the leader has had it, and it makes the leader at least twice as likely as the
  runner-up. It also tips if the runner-up never had it, at least `--min-examples` of the leader's
  examples have it, and its share of those is at least twice its share in the fork's other branches
  together. An example whose code ends at the fork is in none of its branches.
- If the list has other branches, a known word that the only branch used never had stops the step to it.
  The reason lists any unknown words that stop it too, all sorted.
- A description with more unknown words than known ones gets no suggestion, only alternatives.
  Unknown words with a digit from 0 to 9 don't count.
- In judging whether a word is foreign, an example whose code is just a chapter counts among those
  that have the word, and is under no heading. The reason lists all the foreign words, sorted.
- The last reasons to be judged are, in order, that a chapter rests on one word, that a word is
  foreign, that a branch is withheld, and the two about thresholds.
- A confidence is in the whole prefix. There are up to 3 alternatives, each of 0.1% or more. Each step
  shows up to 3 tipping words, ordered by how much likelier they make the leader than the runner-up.

### Precedents
- If the history has D different descriptions and n of them have a word, the word weighs 1, plus 1
  for each time that n can be doubled without passing D. A word in none weighs as if n were 1, or
  nothing if it has a digit from 0 to 9. A description that weighs nothing has no precedent, and a
  paragraph with none ends with `No precedent.`
- Precedents are ordered by the most shared weight, then the fewest words that my description doesn't
  have, then the later date, then the earlier row, whether or not their codes are retired.
- Of several rows with a description's last day and the same code, the file's first is the precedent.
- Each code of a disputed description takes one of the N places. It's still marked as disputed if the
  other codes are retired or don't fit.
- Disputes and former codes compare whole codes, and not what's shown. So a short code differs from a
  longer one below it, and two precedents, or one and its `was` note, can both read `under 7323.93`.
- A `was` note is about the precedent's own description, even if that's only similar to mine. Of several
  former codes on the note's day, it gives the file's first. A retired one isn't passed over for an
  older one that's current.
- A precedent's description is as written, without surrounding spaces. Its control characters are
  replaced in a paragraph, and kept in CSV.
