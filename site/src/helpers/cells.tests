// For working on the cells of a page of the usual size. Furrows are numbered from 1, from the top
// of the sheet, so they're the page's own numbers until it rolls.
import test_tabs { BrowserTab, TestColor }
import ./tabs { field_canvas, steer_from_corner }

// The pixel where a cell meets the ground.
pub fn pixel(furrow: Int, column: Int) -> (F64, F64) {
  (F64(39 + 10 * column), F64(8 + 38 * furrow))
}

pub fn click_cell(tab: BrowserTab, furrow: Int, column: Int) {
  (x, y) = pixel(furrow, column)
  tab.point_at(field_canvas, x, y)
  tab.pointer_down()
  tab.pointer_up()
}

pub fn has_stone(tab: BrowserTab, furrow: Int, column: Int) -> Bool {
  (x, y) = pixel(furrow, column)
  tab.color_at(field_canvas, x - 5.0, y - 3.0) == TestColor { r: 0x79, g: 0xae, b: 0xe6, a: 255 }
}

// Moves the crosshair to a cell's letter.
pub fn steer_to(tab: BrowserTab, furrow: Int, column: Int) {
  steer_from_corner(tab, column, 2 * furrow - 1)
}
