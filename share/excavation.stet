// What names and describes an excavation. A form shows the message that follows each `where`.

// The code that an excavation is archived under, such as CHP27. It's part of every address.
pub type SiteCode = Text
  where 2 <= it.size <= 12 and it.bytes.all(byte => byte is 'A'..='Z' | '0'..='9'),
    "Use 2 to 12 capital letters and digits, such as CHP27."

pub type Title = Text
  where not it.is_blank() and it.char_count() <= 120, "Enter up to 120 characters."

pub type Note = Text where it.char_count() <= 2_000, "Keep this to 2,000 characters."

pub data Site { name: Title, summary: Note = "" }
