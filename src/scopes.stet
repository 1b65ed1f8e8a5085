// The part of the mirror that a run prunes.
import ./models { canonical }

// `typed` is the model's name as the user gave it, for messages, and `name` is its canonical form.
pub type Scope = whole_mirror | model(typed: Text, name: Text)

pub fn Scope.has_model(self, name: Str) -> Bool {
  match self {
    :whole_mirror => true
    :model(_, chosen) => name == chosen
  }
}

// A model's files are the ones in its folder, at any depth.
pub fn Scope.has_file(self, file: Str) -> Bool {
  self is :whole_mirror or (file.cut('/') is (folder, some(_)) and @has_model(canonical(folder)))
}

pub spec fn Scope.covers(self, name: Text) -> Bool {
  if self is :model(_, chosen) { name == chosen }
}
