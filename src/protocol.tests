test "a malformed argument is refused" {
  line: Text = each(
    "OPEN",
    "OPEN b app r1",
    "OPEN b app r1 60 more",
    "OPEN b app r1 60 ",
    "OPEN  app r1 60",
    "OPEN b app r1 0",
    "OPEN b app r1 3601",
    "OPEN b app r1 99999999999999999999",
    "OPEN b app é 60",
    "OPEN {"b".repeat(129)} app r1 60",
    "LIST b",
    "LIST b ",
    "LIST b  padded",
    "LIST b padded ",
    "LIST b two\rlines",
    "LIST b \u{1b}[31mred",
    "LIST b {"t".repeat(1_025)}",
    "SEAL b -1",
    "SEAL b 1000001",
    "VERDICT b soon",
    "STATUS b 5 5",
    "ASSIGN b w",
    "RESULT b w 0 pass t",
    "RESULT b w 1 passed t",
    "RESULT b w 1 pass",
  )
  expect parse(line) fails :bad
}

expect parse(concat(["LIST b ", [0xff]])) fails :bad
expect parse("") fails :unknown
expect parse("open b app r1 60") fails :unknown

test "any arguments are either parsed or refused" (arguments: List<u8>) {
  verb = each("OPEN ", "LIST b ", "SEAL b ", "ASSIGN b ", "RESULT b w ")
  _ = parse(concat([verb, arguments])) catch reason { expect reason == :bad }
}
