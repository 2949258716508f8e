// The names of steps and figures, and the words that can't be one.
import unicode { name_key }

// What a line names: the ready-made `stand`, or one of the teacher's own steps or figures.
pub type Name = stand | defined(Text)

pub fn Name.new(typed: Str) -> Name {
  if name_key(typed) == "stand" { :stand } else { :defined(typed) }
}

pub fn Name.spelled(self) -> Str {
  match self {
    :stand => "stand"
    :defined(text) => text
  }
}
