// The names that people choose.

const name_characters = ascii_set_where(c => c is 'a'..='z' | '0'..='9' | '_' | '-')

// Names a person, a buoy, a sensor, a sensor type or a check. It's safe in a path as it is.
pub type Name = Text where is_name(it), "must be 1 to 64 of a-z, 0-9, _ and -"

fn is_name(text: Str) -> Bool {
  1 <= text.size <= 64 and text.bytes.all(byte => name_characters.has(byte))
}

expect is_name("buoy-44013") and not is_name("") and not is_name("a/b") and not is_name("Ann")

pub const series_characters = ascii_set_where(c => c is 'a'..='z' | '0'..='9' | '_')

// Names a channel or a derived value. A formula can't mistake it for a number or a subtraction.
pub type SeriesName = Text
  where is_series_name(it), "must be 1 to 64 of a-z, 0-9 and _, and begin with a letter"

fn is_series_name(text: Str) -> Bool {
  is_name(text) and text[0].is_letter() and text.bytes.all(byte => series_characters.has(byte))
}

expect is_series_name("temp_2m") and not is_series_name("2m") and not is_series_name("a-b")
