// The reasons for which a text isn't loaded. The rules' numbers are those in the README.

pub type LoadRefusal =
  | malformed(Text)        // It isn't JSON of the saved form. This says where and why.
  | unknown_version(Text)  // The version, as it was written.

// The number of the rule that the text breaks.
pub fn LoadRefusal.rule(self) -> Int {
  match self {
    :malformed(_) => 1
    :unknown_version(_) => 2
  }
}

LoadRefusal is Shown {
  fn text(self) -> Text {
    match self {
      :malformed(reason) => "this isn't a saved bag: {reason}"
      :unknown_version(version) => "the save's version is {version}, and only 1 can be loaded"
    }
  }
}
