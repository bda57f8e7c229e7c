test "each lesson doubles the tray, and fits in 80 columns" {
  lesson = each(1..=6)
  page = pages[lesson - 1]
  expect page.coins == 1 << lesson
  example = working.of_turning(Tray(page.coins, page.heads), page.secret)
  expect "{page.text}\n{example}".lines().all(line => line.char_count() <= 80)
}

test "the first example is a tray that already spells its secret" {
  expect Tray(pages[0].coins, pages[0].heads).spells() == pages[0].secret
}
