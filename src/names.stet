// The names of people, households and classes.

// A form shows the message that follows a `where`.
pub type Name = Text
  where not it.is_blank() and it.char_count() <= 100, "Enter a name of up to 100 characters."
