// The names of steps and figures, and the words that can't be one.
import unicode { name_key }

// The words that mean something of their own on a figure's line.
pub table Keyword | text: Str {
  stand           | "stand"
  others_stand    | "others stand"
  renumber        | "renumber"
}

pub fn Keyword.of(typed: Str) -> Keyword? { Keyword.spelled_as(name_key(typed)) }

fn Keyword.spelled_as(text: Str) -> Keyword? { Keyword.all.first_where(each => each.text == text) }

// What a line names: the ready-made `stand`, or one of the teacher's own steps or figures.
pub type Name = stand | defined(Text)

pub fn Name.new(typed: Str) -> Name {
  if Keyword.of(typed) == :stand { :stand } else { :defined(typed) }
}

pub fn Name.spelled(self) -> Str {
  match self {
    :stand => Keyword.stand.text
    :defined(text) => text
  }
}

// Returns why no step or figure can have this name, which is that a line holding it would be read
// as something else: a keyword, a name with directions, or a name with a count.
pub fn why_refused(name: Str) -> Text? {
  // This ignores only ASCII capitals, while `Keyword.of` also sees through a ligature or a long s.
  // So a step called "ﬆand" is accepted, and danced as standing. README.md lists that limit.
  keyword = Keyword.spelled_as(name.lower_ascii())
  if keyword == :renumber { return "a step or figure can't be called 'renumber'" }

  if keyword is not none or name.has(',') or split_count(name).1 is not none {
    return "a name can't be 'stand' or 'others stand', hold a comma, or end like 'x2'"
  }

  none
}

// Splits `double x2` into its name and its digits.
pub fn split_count(text: Str) -> (Str, Str?) {
  (name, some(last)) = text.cut_last(' ') else return (text, none)
  digits = last.strip_prefix("x") else last.strip_prefix("X") else return (text, none)
  if digits.is_empty() or not digits.bytes.all(c => c.is_digit()) { return (text, none) }
  (name, digits)
}
