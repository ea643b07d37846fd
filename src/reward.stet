// What a draw gives, and what the report and the tables call it.

// A draw gives a named reward, or None.
pub type Reward = named(Text) | nothing

pub fn Reward.label(self) -> Text {
  if self is :named(name) { name } else { "(nothing)" }
}

pub fn Reward.of_label(label: Str) -> Reward {
  if label == Reward.nothing.label() { :nothing } else { :named(label) }
}

// A name gets quotes if a table's cell couldn't hold it, or it would pass for another row's.
pub fn Reward.of_string(name: Str) -> Reward {
  needs_quotes = name.is_empty()
    or name.trim() != name
    or name == "(unexplored)"
    or (name.starts_with("'") and name.ends_with("'"))
  if needs_quotes { :named("'{name}'") } else { Reward.of_label(name) }
}
