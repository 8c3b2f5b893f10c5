import ./estate { dashes }

// If a later Unicode has another dash, this fails, and saved keys need another migration.
test "every dash counts as one hyphen, and no other character does" {
  set_time_limit(2m)
  hyphened = key_of("L-7")
  var matching = List<Char>()
  for number in 0..=0x10ffff {
    char = Char.of(u32(number)) else continue
    if key_of("L{char}7") == hyphened { matching.push(char) }
  }

  expect matching == dashes.char_list().sorted()
}

// These are Cyrillic and Greek.
expect key_of("\u{420}\u{421}-1") != key_of("PC-1") and key_of("\u{391}1") != key_of("A1")
