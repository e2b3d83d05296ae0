# Notes

## Rules that must always hold

1. My transcription is never changed or lost.
2. Every close that I'm given lies between that day's low and high.
3. In a run, every close that I'm given is exactly the previous close, adjusted for declared splits and
   dividends, plus the day's change. Only a gap or a day without prices can end a run. A split can't.
4. I'm given the cheapest repair, made only of confusions from my table. A run that already agrees
   is left alone.
5. If two repairs are equally cheap, or none fits, I'm asked. The program doesn't guess.
6. A decimal price is exactly the printed fraction.
7. What really happened is never "repaired" as if it were a misreading. That covers a missing issue, a
   declared split or dividend, whether I give its rounding or leave that blank, and a marked day for which
   I've declared no dividend. So a true transcription never has a row repaired, even with any of its changes
   blanked, and every high, low and close that I'm given is the page's. These are the exceptions:
   - The page has a misprint, or a figure in another notation, such as `6/16`.
   - I've declared something wrongly, left out a split, or left out a dividend that isn't marked.
   - A day is marked, and I've declared only some of the dividends since the line before. Any declared
     dividend accounts for the mark, even one with a wrong amount.
   - After a dividend of whole eighths, the paper rounded in a way that can't be declared, such as to a
     quarter.
   - A weekend issue is lost, I haven't declared it, and the table has no line on that day of the week
     within 364 days of it.
8. With `nearest`, a change is never checked against one eighth or sixteenth when another is nearer to
   the exact figure.
9. I'm never given a repaired high or low that's further from its close than both a fifth of that close
   and 1.

## Other rules

- A fraction is in halves, quarters, eighths or sixteenths, in lowest terms, so `6/8` is a misreading.
  A price is above zero and under a billion, and has no leading zero.
- A change with no sign is a rise. `0`, `unch`, `unch.`, `…` and two to four dots mean no change.
- Spaces around a cell are ignored, and a run of spaces counts as one, except in a confusion's `scanned`
  and `printed`, and inside a share's name. So `Acme  Steel`, with two, is a different share from `Acme Steel`.
- Tabs and line breaks are ignored, or refused, wherever spaces are.
- Confusions in a cell don't overlap, and one isn't applied to another's result. Two spellings of the
  same value aren't a tie.
- A tie takes into review only the days on which the repairs differ.
- A repair that isn't trusted is left out of repairs.csv. It doesn't alter which repair is cheapest, any
  `change_from`, or any other row. A high or low is measured from the close that its row would be given.
- A row that's in review for another reason keeps that reason, even if its repair wouldn't be trusted.
- On the day after a change in doubt, a blank change or a sign for no change reads as the figure 0, so
  it goes to review rather than be repaired to another.
- If a day is declared both `missing` and `no trading`, it's missing. A declaration has no effect on a
  share that has a line for that day.
- If a split or a dividend with no declared rounding leaves the close between sixteenths, the figures
  don't agree, even if a later one would bring it back.
- A previous close that a dividend, once rounded, leaves at zero or less fits nothing.
- With `nearest`, each dividend or split that leaves the close exactly halfway may have gone either way,
  whichever way the others went. Neither way costs anything.
- A dividend's decimal amount has only digits and a point, and may have leading zeros.
- `change_from` doesn't repeat a word for steps of one kind in a row: `previous close less 0.25 and 0.5`.
- A mark may have spaces around it, and costs nothing. Any `x` that doesn't begin a change is a character
  like the rest, which a confusion may replace.
- A repaired or suggested change is written without its mark, which stays in the transcribed cell.
- review.txt gives an implied dividend only with `no dividend is declared`, so not across an undeclared gap.
- A gap for a share that isn't in the table gets a warning, as a split or a dividend does.
- A bad date, a blank share, a row with the wrong number of cells, or two lines, two splits or two
  dividends for one share and date refuses the whole run, and the message gives the line.
- An option that's given twice refuses the run, so each kind of declaration goes in one file.
- A quoted cell may have several lines. But if such a row's cells also hold enough commas for another
  row, the run is refused, since that's how two ditto marks (`"`) hide the lines between them.
- review.txt shows at most 48 bytes of a cell, and then `…`. prices.csv has all of it.
