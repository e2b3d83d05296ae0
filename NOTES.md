# Notes

## Open questions

- **How dear may a repair be?** With enough swaps almost any figures can be made to agree. So a day
  may be set aside for review at a price, and a repair is proposed only if it's cheaper than that.
- **What does a split do to a price that doesn't divide?** The spec gives no rounding, so there's
  none unless the split declares it.
- **Are missing issues declared, or noticed?** Both. A declared one isn't checked across. An
  undeclared gap may be a holiday or a loss, so no repair is ever based on it.

## Rules that must always hold

1. My transcription is never changed or lost.
2. Every close that I'm given lies between that day's low and high.
3. In a run, every close that I'm given is the previous close, adjusted for declared splits, plus
   the day's change.
4. I'm given the cheapest repair, made only of confusions from my table. Figures that already agree
   are left alone.
5. If two repairs are equally cheap, or none fits, I'm asked. The program doesn't guess.
6. A decimal price is exactly the printed fraction.
7. A declared split or a missing issue is never "repaired" as if it were a misreading.
