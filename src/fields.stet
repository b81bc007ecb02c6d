// The types of the fields that several routes read.

pub type Name = Text where 1 <= it.char_count() <= 100, not it.is_blank(), "can't be blank"
