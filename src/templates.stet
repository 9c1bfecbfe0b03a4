// A template is text with references to looked-up data, such as "Order from {shop.name}".

// A field of the record that one of the card's lookups returns. `lookup` is its position there.
pub data Reference { lookup: Size, field: Text }

pub type Part = text(Text) | reference(Reference)
pub type Template = List<Part>

pub type Mistake = blank | unmatched_brace | bad_reference(Text) | unknown_lookup(Text)

pub fn Mistake.message(self) -> Text {
  match self {
    :blank => "can't be blank"
    :unmatched_brace => "has an unmatched brace (write it twice to show one)"
    :bad_reference(inside) => "has \{{inside}}, where \{lookup.field} was expected"
    :unknown_lookup(name) => "refers to \"{name}\", which isn't an earlier lookup of this card"
  }
}

// The template refers only to the first `count` lookups of its card.
pub spec fn refers_within(template: [Part], count: Int) -> Bool {
  every part in template {
    if part is :reference(reference) { reference.lookup < count }
  }
}

// Parses a template that may refer to the lookups with these names.
pub fn parse(source: Str, lookup_names: [Text]) -> Template {
  claim if succeeds { refers_within(result, lookup_names.size) }

  if source.is_blank() { fail Mistake.blank }

  var parts = Template(), rest = source
  while not rest.is_empty() {
    if rest.starts_with("\{\{") or rest.starts_with("}}") {
      parts.push(:text(rest[..1]))
      rest = rest[2..]
    } else if rest.starts_with("}") {
      fail Mistake.unmatched_brace
    } else if rest.starts_with("\{") {
      (inside, some(after)) = rest[1..].cut('}') else fail Mistake.unmatched_brace
      parts.push(:reference(parse_reference(inside, lookup_names)))
      rest = after
    } else {
      end = rest.find_in(braces) else rest.size
      parts.push(:text(rest[..end]))
      rest = rest[end..]
    }
  }

  parts
}

const braces = ascii_set(`{}`)

fn parse_reference(inside: Str, lookup_names: [Text]) -> Reference {
  (name, some(field)) = inside.cut('.') else fail Mistake.bad_reference(inside)
  if field.is_empty() or field.has('{') { fail Mistake.bad_reference(inside) }
  lookup = lookup_names.find_where(known => known == name) else fail Mistake.unknown_lookup(name)
  Reference { lookup, field }
}
