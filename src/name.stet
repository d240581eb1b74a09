// The name of a room, a load or a grade.

// It's a set and not a function, since the proofs don't go through if Name's `where` calls one of
// ours.
pub const line_breaks = ascii_set("\n\r")

// CSV takes all that's between two ditto marks as one cell, so a name with a line break may have
// swallowed a line.
pub type Name = Text
  where it.find_in(line_breaks) is none, "can't have a line break",
    not it.is_blank(), "can't be blank"
