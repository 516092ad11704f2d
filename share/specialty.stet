// A kind of work that a team counts days of, such as design or backend.

pub type SpecialtyName = Text
  where not it.is_blank() and it.char_count() <= 24, "Enter a name of up to 24 characters."

pub data Specialty { key id: Text, name: SpecialtyName }
