import unicode

test "every control character and line break counts wherever it is, and nothing else does" {
  for code in 0..=0x10ffff {
    c = Char.of(code) else continue
    is_control = unicode.category(c).label is "Cc" | "Zl" | "Zp"
    expect has_control_character("{c}") == is_control
    expect has_control_character("L’Été {c} à Jacmel") == is_control
  }
}
