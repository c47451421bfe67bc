test "replacing what a line says keeps every byte around it" {
  before = each("", " \t", "\u{feff}", "\u{a0}\u{200b} ")
  said = each("a | b | 1", "É\u{ad}  c#|b |#chat| 0.\u{200b}7")
  after = each("", "\r", " \t", "  # a | b | 1 \r", "\u{3000}## é", "\u{200b} \u{200b}# a # b")
  expect replace_content("{before}{said}{after}", "new") == "{before}new{after}"
}
