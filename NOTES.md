# Notes

## Open questions
- **Should the test shipments be learned once the thresholds are set?** The spec says that no
  description is in both training and testing, so they aren't: the model that suggests is exactly
  the one that was tested. The price is that the newest products teach it nothing until newer ones
  take their place.
- **How sure is "trustworthy", and how few is "too few"?** The spec gives no numbers. The defaults
  are 95% right in testing and 5 examples, and both are options.

## Rules that must always hold
1. I'm never offered a code, or an alternative, that doesn't begin a code in my current list.
2. No description is in both training and testing.
3. Every test shipment is later than every training shipment.
4. A description with no known words gets no suggestion.
5. A branch with too few examples is never chosen.
6. A suggestion only goes as deep as testing showed to be accurate enough.
