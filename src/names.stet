// The rule for players' names.
import unicode
import ./cleaning

pub const max_name_size = 16

// A name is shown to other players, so it's one short word that can't pass for a sentence.
pub type Name = Text where is_name(it)

fn is_name(text: Str) -> Bool {
  not cleaning.visible(text).is_empty()
    and text.char_count() <= max_name_size
    and text.char_list().all(c => not c.is_space())
}

pub fn is_same_name(one: Name, other: Name) -> Bool {
  unicode.name_key(cleaning.visible(one)) == unicode.name_key(cleaning.visible(other))
}
