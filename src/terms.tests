test "names that differ only in case or spacing are the same" {
  expect Name.read(" Carnegiea \t GIGANTEA ")?.key == "carnegiea gigantea"
  expect Name.read("  ") is none and Name.read("a".repeat(101)) is none
}
