import test_tabs { BrowserTab, css }

// The manager's total, the custodian's, the difference, and what is and isn't explained.
pub fn sums(tab: BrowserTab) -> List<Text> { tab.texts(css(".sums dd")) }

// A table's rows, with a bar between cells.
pub fn rows(tab: BrowserTab, table: Str) -> List<Text> {
  width = tab.count(css("{table} thead th"))
  cells = tab.texts(css("{table} tbody tr > *"))
  cells.chunks(width).map(row => row.join(" | "))
}
