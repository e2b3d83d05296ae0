// The four figures on each line of a market table.
import ./figures { Notation }

pub table Column | notation: Notation {
  high           | :price
  low            | :price
  close          | :price
  change         | :change
}

pub data Cells<T> { high: T, low: T, close: T, change: T }

pub fn Cells.get(self, column: Column) -> read T {
  match column {
    :high => @high
    :low => @low
    :close => @close
    :change => @change
  }
}

pub fn cells_by<T: Owned, E>(cell: fn(Column) -> T fails E) -> Cells<T> {
  Cells { high: cell(:high), low: cell(:low), close: cell(:close), change: cell(:change) }
}
