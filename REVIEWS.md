# Reviews

## 2027-01-08, at 13766ab

I ran the built program on odd files (separators, quotes, byte-order marks, bad dates, cut short),
odd text, each option's limits, and histories with rare, short and changed codes. On 1,500 random
histories, 36,900 answers had the same precedents and notes as a plain version of the tickets' rules,
and the same suggestions as without `--precedents`. Nothing crashed.

"The samples" below are examples/history.csv and examples/codes.csv, with any new code added to the list.

### Bugs

**1. One more correct shipment turns a careful answer into a confident wrong code.** Add the row
`2025-03-01,wool socks,6115.94` to the samples, and ask for "silk ankle socks".
- Right: it stops at 6115, as it does without that row. SPEC.md suggests only to the depth that the
  description supports, and nothing here says cotton. The ticket in 2f38898 called 6115.95 a fault for
  this very description.
- Got: 6115.95, socks of cotton, at 98.5%, tipped by "ankle", with no alternatives. "nylon ankle socks"
  gets it at 98.6%, without even an unknown word as a warning. Seven rows such as "red wool socks" do
  the same.
- It happens to chapters too. "large leather shoes" rightly gets nothing on the samples. Add
  `2025-03-01,leather shoes,6403.99`, and it gets 4202.21, handbags, at 96.2%, with the chapter tipped
  by "large". The ticket in bbaa986 was about shoes getting that code.

These answers keep to the rules about words in NOTES.md, so mending them will change a rule.

**2. A threshold is lowered past a test that was wrong.** This is minor, as it needs a history with
barely enough tests. With the sample list, use this history:

| Date | Descriptions | Code |
|-|-|-|
| 2025-01-01 | "socks p0" to "socks p39", with "soft" added to the first 3 | 61 |
| 2025-01-01 | "handbag h0" to "handbag h9", with "soft" added to the first 4 | 42 |
| 2026-01-01 | "socks t0" to "socks t18", and "soft t99" | 61 |

- Right: "soft" gets no suggestion. NOTES.md says that a threshold "is lowered only past tests that meet
  the accuracy on their own". The only test below 99.5% is "soft t99", and the model got it wrong.
- Got: a threshold of 54.3264%, and "soft" is suggested 42 at 54.3%. With one more test of socks, the
  threshold is 99.5139%.

README.md also says that a depth has a threshold if any would do. Here the two rules can't both hold.

### For the owner to decide

Each of these follows README.md or NOTES.md, but could hurt a user. I saw each one.

1. **Should other goods with the same words overrule an approval?** Ship "tuna in oil" as 1604.14, and
   later "tuna oil" as 1504.20. The only precedent for "tuna in oil" is then
   `1504.20, 2025-04-01, "tuna oil" (same; was 1604.14 on 2025-03-01)`, which reads as if a right entry
   needed correcting. The same goes for "80% cotton 20% polyester T-shirt" and the reverse blend.
2. **Should a short approved code count against going deeper?** Add 15 tea towels approved as just 6302,
   and 5 terry ones as 6302.60. Plain "tea towel", one of the 15, gets 6302.60 at 99.9%.
3. **Should overruled codes still be learned?** Add 14 tea towels as 6302.60, and approve them all again
   as 6302.91 before the tests begin. The two codes tie at 49.9%. If they're approved again as just 6302,
   the overruled 6302.60 is suggested at 99.9%.
4. **Should an order number make a new description?** Two products, shipped 80 times each with numbers
   as in "tea towel PO-420", count as 120 training examples and 40 tests, and the report says 100% right.
   One product with five order numbers also meets `--min-examples`.
5. **Is a code below a listed one retired?** With 7323.93 in the list, a precedent approved as 7323.93.00
   reads `retired code`. So a list that's shallower than the history hides the precedents' codes.
6. **Should a date in the future be refused?** An approval mistyped as 2062-03-01 overrules the one from
   2026-04-01, which becomes its `was` note.
7. **Are README.md's limits still acceptable?** On the samples, "faux leather handbag" gets handbags of
   leather at 99.0%, as does "non–leather handbag" with an en dash. "cotton-free T-shirt" gets cotton at
   98.8%, "men's wool coat" gets sweaters at 97.2%, and "leather hat-42" gets handbags at 94.6%.
   "socks silk100%" gets cotton at 95.3%, since "silk100" reads as a part number.

### Size

README.md's figures are low for a whole tariff. With 18,624 codes of 10 digits and nine words to a
description, `report` took 5 s for 100,000 shipments, and 68 s and 2.3 GB for a million. With ten
precedents for each of 10,000 lines, `suggest` took 11 s, and 112 s and 3.2 GB. That's one run of each.

## 2027-01-08, a second review, at f0f0688

I looked where the review above didn't: measurements, other alphabets, known words on other goods, corrected
approvals, standard input, pipes, links, a full disk, formulas in the CSV, and very long descriptions.
On 1,500 random histories, 60,000 answers had the same code and alternatives as a plain version of the
rules, apart from the order of one tie. The reports had the same counts at each depth and the same withheld
branches. Shuffling and doubling the rows changed no answer. Nothing crashed.

"The samples" are as above. The code hasn't changed, so that review's bugs and questions are still open.

### Bugs

**1. "0.55kW" is taken for "55kW", and gets its code with no warning.** Add ten rows to the samples, dated
2025-03-01: "red AC motor 55kW" as 8501.52 and "red AC motor 250W" as 8501.51, and the same in green, navy,
black and white. 8501.51 is for motors of up to 750 W. Ask for "AC motor 0.55kW".
- Right: it stops at 8501, as "AC motor 550W" does, since no motor of that power was ever shipped. NOTES.md
  lets bare numbers go, but this is part of a measurement, and the two differ a hundredfold.
- Got: 8501.52 at 96.2%, tipped by "55kw", with no unknown words.
- It overrules approvals too. Add just `2025-03-01,AC motor 0.55kW,8501.51` and
  `2025-04-01,AC motor 55kW,8501.52`. The first one's own approval is gone, against rule 12, and its only
  precedent is `8501.52, 2025-04-01, "AC motor 55kW" (same; was 8501.51 on 2025-03-01)`. "1,500W" and
  "500W" do the same.

**2. A description that says wool gets the code for cotton, with no warning.** On the samples as they are,
ask for "organic wool T-shirt".
- Right: 6109, or 6109.90. SPEC.md suggests only what the description supports. The history knows "wool",
  and never has it under 6109.10. "wool ankle socks" rightly stops at 6115 for that reason.
- Got: 6109.10, T-shirts of cotton, at 97.9%, tipped by "organic", with no unknown words.
- "wool jersey T-shirt" gets the same at 97.3%. It happens to chapters too: "plastic hex bolt" gets 7318.15,
  bolts of iron or steel, at 96.3%.

This is akin to the first review's bug 1, but needs no added row and no rare branch, so try a fix on both.
These answers also keep to NOTES.md's rules about words, so mending them will change a rule.

**3. A capital İ makes a different description.** This is minor, as it needs Turkish text. Add
`2025-03-01,pamuklu tişört,6109.10` to the samples, and ask for "PAMUKLU TİŞÖRT" with `--precedents 3`.
- Right: that row, marked `same`. NOTES.md says that descriptions are identical "whatever their case".
- Got: `No precedent.` If the capitals are also shipped on 2026-09-01, one spelling is trained on and the
  other is tested, which SPEC.md rules out.

### For the owner to decide

I saw each of these. None breaks a written rule, but each could hurt a user.

1. **Should a mistake that was corrected still withhold the right code?** Add "tea towel T0" to "tea towel T9"
   as 6302.91 on 2025-03-01. Enter the first five as 6302.60 on 2026-09-01, and as 6302.91 again on
   2026-10-01. The corrections are left out as repeats, so the answer for T0 stops at 6302, as "6302.91 was
   right in only 0 of its 5 tests". Its precedent shows that 6302.91 is the code that stands.
2. **Should recoding every product stop the program?** Add each row of the samples again on 2027-01-04, with
   ".00" after its code. The history is refused, as "it has nothing to train on". An earlier or later
   `--test-from` doesn't help, and there are no precedents either.
3. **Should "the only branch used" overlook recent shipments?** Add 40 different wool socks as 6115.94 on
   2026-09-01, so that most socks are wool. "red socks" still gets cotton at 97.5%, "(the only branch used)",
   and "wool socks" is told that "only 6115.95 has been used here". Nothing is withheld, and the report says
   100% right. README.md says that such a step "rests on the history", but it's just the training part.
4. **Should these be refused?** Each exits with 0 and no warning.
   - `--history a.csv --history b.csv` learns from b.csv alone.
   - Lines of standard input that end in a lone CR are one description. "wool sweater", "navy cotton jersey
     T-shirt" and "organic cotton tee" get one answer, 6109.10 at 99.9%. A history with those endings is refused.
   - Two codes in a cell, `6109.10 6115.95`, are read as one code, and its precedent says `retired code`.

### Size

README.md's times are for short descriptions. With 80 words to each and about 2,800 codes, `report` took 4 s
for 10,000 shipments, and 76 s and 1.3 GB for 100,000. That's one run of each.
