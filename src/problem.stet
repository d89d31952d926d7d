// Why a store can't be used, other than a read or a write that fails.

pub type Problem = no_store | no_manifest | not_empty | in_use | replaced | damaged(file: Text)

pub Problem is Shown {
  fn text(self) -> LogLine {
    match self {
      :no_store => "there's no store in that folder"
      :no_manifest => "the store is damaged: its manifest is missing"
      :not_empty => "the folder isn't empty"
      :in_use => "the store is in use by another command"
      :replaced => "the folder was replaced as it was being opened"
      :damaged(file) => "the store is damaged: {file} isn't as it was saved"
    }
  }
}
