// The names by which stations and trains are known, in paths and in bodies.

// There's no lower case, so that one train can't be taken for two by how it's spelled.
pub type Code = Text where is_code(it), "must be 1 to 16 capital letters, digits or hyphens"

fn is_code(text: Str) -> Bool {
  1 <= text.size <= 16 and text.bytes.all(byte => byte is 'A'..='Z' | '0'..='9' | '-')
}

expect is_code("2A10") and is_code("N-4")
expect not is_code("") and not is_code("2a10") and not is_code("2A10 ")
