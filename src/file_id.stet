// The names of the files in a store's folder.

import ./problem { Problem }

pub const manifest_name = "manifest"

// Every file that the manifest can name.
pub type FileId = log(Size) | table(Size) | journal(Size) | history(Size)

pub fn FileId.file_name(self) -> Text {
  match self {
    :log(number) => "{number}.log"
    :table(number) => "{number}.table"
    :journal(number) => "{number}.journal"
    :history(0) => "history"  // the first has no number, like a single history (legacy.stet)
    :history(number) => "{number}.history"
  }
}

// Returns none if a store would never give a file this name.
pub fn FileId.of_name(name: Str) -> FileId? {
  if name == FileId.history(0).file_name() { return :history(0) }
  (digits, _) = name.cut('.')
  number = try Size.of(try digits.parse_digits(10))
  candidates = all_numbered(number)
  copy try candidates.first_where(id => id.file_name() == name)
}

pub fn all_numbered(number: Size) -> List<FileId> {
  [:log(number), :table(number), :journal(number), :history(number)]
}

// What to fail with if the file isn't as it was saved.
pub fn FileId.damaged(self) -> Problem { :damaged(@file_name()) }

pub fn damaged_manifest() -> Problem { :damaged(manifest_name) }
