// The name of a room, a load or a grade.

pub const line_breaks = ascii_set("\n\r")

// CSV takes all that's between two ditto marks as one cell, so a name with a line break may have
// swallowed a line.
pub type Name = Text
  where it.find_in(line_breaks) is none, "can't have a line break",
    not it.is_blank(), "can't be blank"
