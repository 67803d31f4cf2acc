test "whatever follows a command, a refusal is one printable line" (arguments: List<u8>) {
  command = each("", "COMPUTER a ", "GROUP g ", "COUNTER c ", "PLAN 2030-01-07 1 ", "COMMIT ")
  _ = parse(concat([command, arguments])) catch rejection {
    expect rejection.reply().bytes.all(byte => byte is ' '..='~')
  }
}
