// Spells what a player is told to type into a POSIX shell.

const plain_characters =
  ascii_set_where(c => c is 'a'..='z' | 'A'..='Z' | '0'..='9' | '.' | '_' | '-' | '/')

// Spells a name so that the shell passes it on whole, and it doesn't look like an option.
pub fn word(name: Str) -> Text {
  path: Text = if name.starts_with("-") { "./{name}" } else { name }
  if path.bytes.all(byte => plain_characters.has(byte)) { return path }
  "'{path.replace("'", `'\''`)}'"
}
