// The values that surveyors send. Each one's range is part of its type, so it's checked once, where
// it's read from a request or from the disk. All lengths are whole micrometers.

const max_name_size = 32

pub type Name = Text where is_name(it)

fn is_name(text: Str) -> Bool {
  1 <= text.size <= max_name_size
    and text.bytes.all(c => c is 'a'..='z' | 'A'..='Z' | '0'..='9' | '-' | '_' | '.' | '/')
}
