const names: List<Text> = ["order", "shop"]

test "text and references are told apart" {
  expect parse(`Café {shop.name}!`, names)
    == [:text("Café "), :reference(Reference { lookup: 1, field: "name" }), :text("!")]
}

test "a doubled brace stands for one" {
  expect parse(`{{a}}`, names) == [:text(`{`), :text("a"), :text(`}`)]
}

test "each mistake is named" {
  expect parse(each("", "  "), names) fails :blank
  expect parse(each(`{shop.name`, `a}`), names) fails :unmatched_brace
  expect parse(each(`{shop}`, `{shop.}`, `{}`, `{shop.{a}`), names) fails :bad_reference(_)
  expect parse(`{user.name}`, names) fails :unknown_lookup("user")
}

test "any text reads back once its braces are doubled" (text: Text) {
  if text.is_blank() { return }
  var read_back = ""
  for part in parse(text.replace(`{`, `{{`).replace(`}`, `}}`), names) {
    :text(piece) = part else panic("there are no references")
    read_back.add(piece)
  }

  expect read_back == text
}
