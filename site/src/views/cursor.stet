// The calendar is one stop for the Tab key, and the arrow keys move around inside it. Its rows
// alternate between households and sales.
import ../desk

var wanted = (0, 0)

live last_row = desk.chain.sale_count() * 2
live last_column = desk.chain.calendar().size - 1
live cell = (@wanted.0.clamp(0, @last_row), @wanted.1.clamp(0, @last_column))

pub fn id(row: Int, column: Int) -> HtmlName { "cell-{row}-{column}" }

pub fn tab_index(row: Int, column: Int) -> Int {
  if @cell == (row, column) { 0 } else { -1 }
}

pub fn put(row: Int, column: Int) { @wanted = (row, column) }

pub fn press(key: KeyEvent) {
  if key.alt or key.ctrl or key.meta { return }
  (row, column) = @cell
  match key.key {
    "ArrowUp" => put(row - 1, column)
    "ArrowDown" => put(row + 1, column)
    "ArrowLeft" => put(row, column - 1)
    "ArrowRight" => put(row, column + 1)
    "Home" => put(row, 0)
    "End" => put(row, @last_column)
    else => return
  }

  key.prevent_default()
  Window.focus(id(@cell.0, @cell.1))
}
