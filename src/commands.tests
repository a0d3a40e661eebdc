test "a line with no slash at its start isn't a command" {
  expect parse(each("", "end", "decide 2", "join Afraid", "say /end")) is none
}

test "a command that records nothing is alone on its line" {
  (name, command) =
    each(("help", Command.help), ("STATUS", :status), ("Script", :script), ("end", :end))
  expect parse(each("/{name}", " /{name}\t")) == command
  expect parse(each("/{name} now", "/ {name}", "/{name}s")) fails Problem.unknown
}

test "a ruling is a slash, its name and a proposal's number" {
  expect parse(each("/decide 2", " /DECIDE\t2 ")) == :rule(:decide, 2)
  expect parse(" /drop\t2: ") == :rule(:drop, 2)
  expect parse(each("/ decide 2", "/decide2", "/decided 2")) fails Problem.unknown
  expect parse(
    each("/decide", "/drop it", "/drop 0", "/drop -1", "/decide it now", "/decide 0 today")
  ) fails Problem.needs_number
  expect parse(each("/decide 1 today", "/drop 1 2")) fails moves.Problem.extra_words
  expect parse("/drop 1\u{c}") fails words.Problem.control_character
}

test "a newcomer's name is the rest of the line, and is one that the setup would take" {
  expect parse(each("/join Afraid", " /JOIN\tAfraid")) == :join("Afraid")
  expect parse(" /join \u{3000}The  loyal/true one\t") == :join("The  loyal/true one")
  expect parse(each("/ join Afraid", "/joinAfraid", "/joined")) fails Problem.unknown
  expect parse(each("/join", "/join \t", "/join /help")) fails Problem.needs_name
  expect parse(
    each("/join A\u{1b}[D", "/join\u{b}Afraid", "/join Afraid\u{c}")
  ) fails words.Problem.control_character
}
