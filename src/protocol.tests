test "whatever follows a command, a refusal is one printable line" (arguments: List<u8>) {
  command = each("", "COMPUTER a ", "GROUP g ", "COUNTER c ", "PLAN 2030-01-07 1 ", "COMMIT ")
  _ = parse_line(concat([command, arguments])) catch rejection {
    expect rejection.reply().bytes.all(byte => byte is ' '..='~')
  }
}

test "a word that's missing, extra or misspelled is refused, and never guessed at" {
  line = each(
    "FINDING app:tax",
    "FINDING app:tax compat",
    "FINDING app:tax not compatible",
    "FINDING app:tax compatible maybe",
    "FINDING app: compatible",
    "COMPUTER a app:tax,app:pay",
    "GROUP tax",
    "GROUP tax a,b",
    "COUNTER front 1",
    "COUNTER front a b",
    "COUNTER front -1 a",
    "REMOVE GROUP tax pay",
    "FREEZE x 2030-01-07",
    "FREEZE x 2030-01-07 a",
    "FREEZE x 2030-01-07 2030-01-15",
    "FREEZE x 2030-01-07 2029-12-31",
    "FREEZE 2030-01-07 2030-01-14",
    "REMOVE FREEZE",
    "PIN a",
    "PIN a 2030-01-08",
    "PIN a b 2030-01-07",
    "UNPIN",
    "PINS a",
    "PLAN 2030-01-07 521 1",
    "PLAN 2030-01-07 1 0",
    "COMMIT",
    "COMMIT 2030-01-08",
    "COMMIT ALL 2030-01-07",
    "COMMIT TESTED ALL",
    "COMMIT ALL TEST",
    "COMMIT 2030-01-08 TESTED",
    "WITHDRAW WAVE",
    "WITHDRAW COMPUTER a b",
  )
  expect parse_line(line) fails Rejection { reason: :bad, .. }
}
