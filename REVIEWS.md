# Reviews

## 2027-01-08, at 13766ab

I ran the built program on odd files (separators, quotes, byte-order marks, bad dates, cut short),
odd text, each option's limits, and histories with rare, short and changed codes. On 1,500 random
histories, 36,900 answers had the same precedents and notes as a plain version of the tickets' rules,
and the same suggestions as without `--precedents`. Nothing crashed.

"The samples" below are examples/history.csv and examples/codes.csv, with any new code added to the list.

### Bugs

**1. One more correct shipment turns a careful answer into a confident wrong code.** Add the row
`2025-03-01,wool socks,6115.94` to the samples, and ask for "silk ankle socks".
- Right: it stops at 6115, as it does without that row. SPEC.md suggests only to the depth that the
  description supports, and nothing here says cotton. The ticket in 2f38898 called 6115.95 a fault for
  this very description.
- Got: 6115.95, socks of cotton, at 98.5%, tipped by "ankle", with no alternatives. "nylon ankle socks"
  gets it at 98.6%, without even an unknown word as a warning. Seven rows such as "red wool socks" do
  the same.
- It happens to chapters too. "large leather shoes" rightly gets nothing on the samples. Add
  `2025-03-01,leather shoes,6403.99`, and it gets 4202.21, handbags, at 96.2%, with the chapter tipped
  by "large". The ticket in bbaa986 was about shoes getting that code.

These answers keep to the rules about words in NOTES.md, so mending them will change a rule.

**2. A threshold is lowered past a test that was wrong.** This is minor, as it needs a history with
barely enough tests. With the sample list, use this history:

| Date | Descriptions | Code |
|-|-|-|
| 2025-01-01 | "socks p0" to "socks p39", with "soft" added to the first 3 | 61 |
| 2025-01-01 | "handbag h0" to "handbag h9", with "soft" added to the first 4 | 42 |
| 2026-01-01 | "socks t0" to "socks t18", and "soft t99" | 61 |

- Right: "soft" gets no suggestion. NOTES.md says that a threshold "is lowered only past tests that meet
  the accuracy on their own". The only test below 99.5% is "soft t99", and the model got it wrong.
- Got: a threshold of 54.3264%, and "soft" is suggested 42 at 54.3%. With one more test of socks, the
  threshold is 99.5139%.

README.md also says that a depth has a threshold if any would do. Here the two rules can't both hold.

### For the owner to decide

Each of these follows README.md or NOTES.md, but could hurt a user. I saw each one.

1. **Should other goods with the same words overrule an approval?** Ship "tuna in oil" as 1604.14, and
   later "tuna oil" as 1504.20. The only precedent for "tuna in oil" is then
   `1504.20, 2025-04-01, "tuna oil" (same; was 1604.14 on 2025-03-01)`, which reads as if a right entry
   needed correcting. The same goes for "80% cotton 20% polyester T-shirt" and the reverse blend.
2. **Should a short approved code count against going deeper?** Add 15 tea towels approved as just 6302,
   and 5 terry ones as 6302.60. Plain "tea towel", one of the 15, gets 6302.60 at 99.9%.
3. **Should overruled codes still be learned?** Add 14 tea towels as 6302.60, and approve them all again
   as 6302.91 before the tests begin. The two codes tie at 49.9%. If they're approved again as just 6302,
   the overruled 6302.60 is suggested at 99.9%.
4. **Should an order number make a new description?** Two products, shipped 80 times each with numbers
   as in "tea towel PO-420", count as 120 training examples and 40 tests, and the report says 100% right.
   One product with five order numbers also meets `--min-examples`.
5. **Is a code below a listed one retired?** With 7323.93 in the list, a precedent approved as 7323.93.00
   reads `retired code`. So a list that's shallower than the history hides the precedents' codes.
6. **Should a date in the future be refused?** An approval mistyped as 2062-03-01 overrules the one from
   2026-04-01, which becomes its `was` note.
7. **Are README.md's limits still acceptable?** On the samples, "faux leather handbag" gets handbags of
   leather at 99.0%, as does "non–leather handbag" with an en dash. "cotton-free T-shirt" gets cotton at
   98.8%, "men's wool coat" gets sweaters at 97.2%, and "leather hat-42" gets handbags at 94.6%.
   "socks silk100%" gets cotton at 95.3%, since "silk100" reads as a part number.

### Size

README.md's figures are low for a whole tariff. With 18,624 codes of 10 digits and nine words to a
description, `report` took 5 s for 100,000 shipments, and 68 s and 2.3 GB for a million. With ten
precedents for each of 10,000 lines, `suggest` took 11 s, and 112 s and 3.2 GB. That's one run of each.
