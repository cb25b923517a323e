test "the report notes every task left undone, and every head astray" {
  var game = Game(1), page = Page()
  _ = game.play(:let_in)
  _ = game.play(:show_out)
  write(edit page, game)
  expect page.lines.count(line => line.starts_with("    ITEM: ")) == 11 + 5
  expect page.lines.has("  TOTAL, out of 100...........   0")
  expect page.lines[page.lines.size - 1].starts_with("CONDEMNED.")
}
