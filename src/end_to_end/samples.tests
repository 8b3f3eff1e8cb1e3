// The project's sample sites and their expected reports, by file name.
const examples = embed "../../examples/"
const golden_files = embed "../../test/golden/"

// A file in examples/.
pub fn example(name: Str) -> Text {
  (examples.first_where(file => file.0 == name) else panic("no such example")).1.utf8_lossy()
}

// A file in test/golden/.
pub fn golden(name: Str) -> Text {
  (golden_files.first_where(file => file.0 == name) else panic("no such file")).1.utf8_lossy()
}
