test "a name is recognized however it's written" {
  written = each(
    "sean o'neill",
    "  SEÁN   O’NEILL ",
    "Sean ONeill",
    "Sean O Neill",
    "O'Neill, Sean",
    "Uncle Sean P. O'Neill",
    "Sean O'Neill-Baker",
    "Mr Se\u{200b}an O'Neill",
    "Ｓｅａｎ O'Neill",
    "Sean",
  )
  expect may_be_same_person("Seán O'Neill", written) and may_be_same_person(written, "Seán O'Neill")
}

test "relatives and lookalikes aren't taken for each other" {
  expect not may_be_same_person(
    "Sean O'Neill",
    each("Mary O'Neill", "Sean Baker", "Seana O'Neill", "?"),
  )
  expect not may_be_same_person("王伟", "王芳")
}

test "names are only the same if their letters are" {
  expect are_same("Rosa Díaz", "rosa  diaz") and not are_same("Rosa Diaz", "Rosa M. Diaz")
}
