fn after_naming(names: [Name]) -> List<Text> {
  services = List.filled_by(names.size, id => {
    Service { id, name: names[id], instances: 1, minimum: 1, wanted: 1 }
  })

  named_apart(services).map(service => "{service.name}")
}

test "names that read the same are the same" {
  name = each("my api", " My Api ", "My  Api", "My\u{a0}Api", "My\nApi", "My A\u{200b}pi\u{ad}")
  expect as_read(name) == as_read("My Api")
}

expect as_read(each("MyApi", "My Api 2", "My Ápi")) != as_read("My Api")

test "a repeated name gets a number, and the others stay as they are" {
  expect after_naming(["Web", "Api"]) == ["Web", "Api"]
  expect after_naming(["Api", "Web", "API", "Api"]) == ["Api", "Web", "API 2", "Api 3"]
  expect after_naming(["Api", "Api", "Api 2"]) == ["Api", "Api 3", "Api 2"]
}

test "the longest name is cut to make room for its number" {
  expect after_naming(["é".repeat(40), "é".repeat(40)])[1] == "é".repeat(38) + " 2"
}

type SomeNames = List<Name> where it.size <= 8

test "any names can be told apart, though each comes twice" (names: SomeNames) {
  expect Set.of(after_naming(names + names)).size == 2 * names.size
}

test "a name is made plain, and then gives way to one that always was" {
  expect after_naming(["My\tApi", "Web\u{202e}", "A\u{2028}B\u{2067}"]) == ["My Api", "Web", "A B"]
  expect after_naming(["Api\u{1}", "Api", "\u{ad}"]) == ["Api 2", "Api", "Service 3"]
}

test "a name in any script is plain as it stands" {
  name = each("קופה", "می\u{200c}خرم", "支付", "👩\u{200d}💻", "Café #1")
  expect made_plain(name) == some(name)
}
