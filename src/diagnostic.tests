fn shown(route: Str, start: Int, end: Int) -> Text {
  Span { start, end }.problem("no").render("error", route, 1)
}

test "the token is underlined, and the notes follow" {
  diagnostic = Diagnostic { span: Span { start: 2, end: 4 }, message: "no", notes: ["why"] }
  expect diagnostic.render("error", "A J1 B", 7) == "7:3: error: no\n  A J1 B\n    ^^\n  why"
}

test "tabs, wide characters and escapes don't move the pointer" {
  expect shown("A\tJ1\u{1b}", 2, 5) == "1:3: error: no\n  A J1\u{fffd}\n    ^^^"
  expect shown("A 東京", 2, 8) == "1:3: error: no\n  A 東京\n    ^^^^"
}

test "a long route is cut down around the token" {
  text = shown("{"a".repeat(100)} J1 {"b".repeat(100)}", 101, 103)
  expect text.lines()
    == ["1:102: error: no", "  ...{"a".repeat(27)} J1 {"b".repeat(27)}...", "{" ".repeat(33)}^^"]
}
