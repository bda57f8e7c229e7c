test "replies" {
  expect parse(:coin, " 70 ") == :answer(70)
  expect parse(:coin, "None") == :no_coin
  expect parse(:name, "Green cat") == :answer(34)
  expect parse(:name, "34") fails :not_a_name
  expect parse(:number, each("", "-1", "none", "red ant", "9".repeat(30))) fails :not_a_number
  expect is_quit(each("q", " QUIT")) and not is_quit("")
  expect parse(:number, "?") == :show_me
}
