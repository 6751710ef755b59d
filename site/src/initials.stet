// Short labels for the children's circles.

// No two are the same. Names that start alike get a second letter, or failing that a number.
pub fn for_each(names: [Text]) -> List<Text> {
  var labels = List<Text>()
  for name in names {
    first = first_letters(name, 1)
    var choices = List<Text>()
    if names.count(other => first_letters(other, 1) == first) == 1 { choices.push(first) }
    for letter in name.trim()[first.size..].chars {
      if not letter.is_space() { choices.push("{first}{letter}") }
    }

    for number in 1..=names.size { choices.push("{first}{number}") }
    labels.push(choices.first_where(it => not labels.has(it)) else panic("a number is free"))
  }

  labels
}

pub fn first_letters(text: Str, count: Int) -> Text {
  var start = ""
  for letter in text.trim().chars {
    if start.char_count() < count { start.push_char(letter) }
  }

  start
}

expect for_each(["Fox", "Hare", "Hedgehog", "Heron"]) == ["F", "Ha", "He", "Hr"]
expect for_each(["Éa", "É a", "É"]) == ["Éa", "É1", "É2"]

test "no two labels are the same" (names: List<Text>) {
  expect Set.of(for_each(names)).size == names.size
}
