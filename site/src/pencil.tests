// The words that are pencilled in ahead of the ox.
import test_tabs { wait }
import ./helpers/pixels { is_pencilled }
import ./helpers/replica { KnownSeed, Replica }
import ./parish { Seeds }
import ./rules/field { Field }
import ./rules/ox { Sown }

with test_tabs, Seeds = KnownSeed {}

// What the ox goes on to plough on this sheet, if it's left alone.
fn words_to_come(field: Field) -> List<Sown> {
  var ox = copy field.ox, words = List<Sown>()
  while ox.plough.row < field.village.top + field.sheet.rows {
    if ox.stride() is some(sown) { words.push(sown) }
  }

  words
}

test "after each of five rolls, the words to come are pencilled down to the last row" {
  set_time_limit(120s)
  is_disturbed = each(false, true)
  var page = Replica.open(390, 800)
  if is_disturbed {
    _ = page.dictate("and a hen ".repeat(20))
    page.tab.click("Drop a stone")
    _ = page.field.drop_stone(page.field.cell_ahead())

    // The words slide to their new places.
    wait(2s)
  }

  page.tab.click("Hurry")
  for rolls in 1..=5 {
    while page.field.village.top < rolls { page.next_frame() }

    // The new row glides into view.
    page.next_frame()
    words = words_to_come(page.field)
    expect words.any(sown => sown.start.row == page.field.last_row())
    for sown in words { expect is_pencilled(page, sown) }
  }
}
