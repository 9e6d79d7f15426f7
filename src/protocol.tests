expect in_pages(0) == "0"
expect in_pages(3 * parts_per_page) == "3"
expect in_pages(3 * parts_per_page / 2) == "3/2"
expect in_pages(1) == "1/720720"

expect parse_command("subscribe a/b.c 3 disconnect") == :subscribe("a/b.c", 3, :disconnect)
expect parse_command("resize 16777216") == :resize(1 << 24)
expect parse_command("resize 16777217") == :resize((1 << 24) + 1)
expect parse_command("offer news 5 60000 force") == :offer("news", 5, 60s, :force)

test "a line with a missing or bad part isn't a command" {
  line = each(
    "",
    "subscribe news 3",
    "subscribe news 0 drop",
    "subscribe news -1 drop",
    "subscribe news 3 wait",
    "subscribe n\x1bws 3 drop",
    "resize +1",
    "resize 000",
    "resize 99999999999999999999x",
    "publish news",
    "publish news -1",
    "offer news 1 0",
    "offer news 1 0 drop",
    "offer news 1 -1 force",
    "offer news 1 60001 refuse",
    "offer news -1 0 refuse",
    "next 60001",
    "stats now",
  )
  expect parse_command(line) is none
}

expect parse_command("publish {"n".repeat(128)} 1") is not none
expect parse_command("publish {"n".repeat(129)} 1") is none

test "no line makes the parser panic" (line: List<u8>) { _ = parse_command(line) }
