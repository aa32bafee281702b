test "the symbols always divide the total between them, and each has a share" (
  runs: List<(Symbol, u8)>,
) {
  var odds = Odds.new()
  for (repeated, count) in runs {
    for _ in 0..=count { odds.learn(repeated) }

    expect odds.start(0) == 0 and odds.end(15) == total
    for symbol in 0..16 {
      expect odds.start(symbol) < odds.end(symbol)
      expect odds.owner(u16(odds.start(symbol))) == symbol
      expect odds.owner(u16(odds.end(symbol) - 1)) == symbol
    }
  }
}

test "a symbol that always comes up gets nearly every share" {
  symbol = each(0, 7, 15)
  var odds = Odds.new()
  for _ in 0..3000 { odds.learn(symbol) }
  expect odds.end(symbol) - odds.start(symbol) > total * 99 / 100
}
