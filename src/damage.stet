// The failure for a store whose files aren't as the engine left them.
pub type Damage = missing(file: Text) | unreadable(file: Text, at: Int) | newer_than_log(file: Text)

pub Damage is Shown {
  fn text(self) -> LogLine {
    match self {
      :missing(file) => "the store is damaged: {file} is missing"
      :unreadable(file, at) => "the store is damaged: {file} can't be read from byte {at}"
      :newer_than_log(file) =>
        "the store is damaged: its log is an old copy, or {file} isn't one of its runs"
    }
  }
}
