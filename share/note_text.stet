// A marshal reads a note aloud to someone who's tired, and this much takes about a minute.
pub const max_note_length = 800

pub type NoteText = Text
  where not it.is_blank() and it.char_count() <= max_note_length,
    "Write a note of up to 800 characters."
