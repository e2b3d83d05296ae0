import ./calendar { Gap }
import ./columns { Cells, Column }

type Step = Int where -3 <= it <= 3
type Event = ordinary | reverse_split | lost_issue | holiday

// With these, nearly any figure has other readings that are only a little dearer.
fn every_digit_confused() -> List<Confusion> {
  var confusions = List<Confusion>()
  for scanned in 0..10 {
    for printed in 0..10 {
      confusions.push(Confusion { scanned: "{scanned}", printed: "{printed}", cost: 1 })
    }
  }

  confusions
}

test "a true transcription is left alone, whatever happens to the share" (
  days: [(Event, Step); 8],
) {
  var rules = Rules { confusions: every_digit_confused(), max_swaps: 1, review_cost: 4 }
  var rows = List<Row>(), expected = List<Cells<Int>>(), close = 100
  for at, (event, change) in days {
    date = time.Date.from_day_number(at)
    match event {
      :ordinary => {}
      :reverse_split => {
        rules.splits.get_or_insert("A", [])
          .push(Split { date, new_shares: 1, old_shares: 2, rounding: :exact })
        close *= 2
      }
      :lost_issue => {
        rules.gaps.push(Gap { date, share: none, reason: :missing })
        close += change
        continue
      }
      :holiday => continue
    }

    close += change
    values = Cells<Int> { high: close + 1, low: close, close, change }
    cells = columns.cells_by(column => figures.printed(values.get(column), column.notation))
    rows.push(Row { line: at, date, cells })
    expected.push(values)
  }

  history = of_shares([Share { name: "A", rows }], rules)[0]
  expect history.verdicts == expected.map(values => {
    verdicts.Verdict.settled(columns.cells_by(column => Reading {
      value: values.get(column),
      cost: 0,
    }))
  })
}
