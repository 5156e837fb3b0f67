test "a bad range isn't a query" {
  expect parse("{each("RECORD", "FLOODS")} weir {each("2 1", "-1", "x", "4294967296", "1 2 3")}")
    is none
}
