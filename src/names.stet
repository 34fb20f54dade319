// What a team or an experiment may be called.

// A saved `Name` may not be legible, if it was given before that was asked.
pub type Name = Text where 1 <= it.char_count() <= 200, "must have 1 to 200 characters"

// A name as it's sent, for a new team or experiment.
pub type NewName = Name where is_legible(it), "can't be all white space or have a control character"

// Whether the name has more than white space, and no control character.
pub fn is_legible(name: Str) -> Bool {
  not name.chars.all(c => c.is_space())
    and not name.chars.any(c => c is '\u{0}'..='\u{1f}' | '\u{7f}'..='\u{9f}')
}
