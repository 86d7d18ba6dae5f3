test "inclusions are listed once each, in order" {
  expect parse("Plain, with one \{ and two }}.").includes.is_empty()
  expect parse(`é{{hot-2}}{{a}} and {{hot-2}}}`).includes == ["hot-2", "a"]
}

test "doubled braces are not an inclusion" {
  expect parse(`{{{{a}}`).includes.is_empty()
  expect parse(`{{{{{{a}}`).includes == ["a"]
}

test "a mistyped inclusion is an error" {
  typo =
    each(`{{`, `{{}}`, `{{hot}`, `{{ hot }}`, `{{Hot}}`, `{{{hot}}}`, `{{hot {{cold}}`, `{{é}}`)
  expect parse("One\nTwo {typo}") fails Malformed { line: 2 }
}

test "a name has up to 64 characters" {
  expect parse(`{{` + "a".repeat(64) + `}}`).includes.size == 1
  expect parse(`{{` + "a".repeat(65) + `}}`) fails Malformed { line: 1 }
}

test "any text can be written, by doubling its double braces" (text: Text) {
  expect parse(text.replace(`{{`, `{{{{`)).includes.is_empty()
}
