import ./parser

test "a busy kind is tried only on the first line that it shares with each other kind" {
  stated = parser.parse("""
    exclusive A, C
    exclusive B, D
    exclusive A, D
    exclusive B, A
    exclusive A, B
    exclusive B, C
    category A
    category B
    category C
    category D
    """)
  [a, b, c, d] = stated.categories() else panic("there are four")
  lines = ExclusiveLines.new(stated)
  expect lines.to_try(a, [a]).is_empty() and lines.to_try(a, [b, a, d]) == [3, 4]
  expect lines.to_try(c, [c]) == [1, 6]
}
