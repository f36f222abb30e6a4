// Why a call failed.

pub type Problem = not_found | exists | not_a_folder | not_a_file | not_empty | bad_path

Problem is Shown {
  fn text(self) -> Text {
    match self {
      :not_found => "there's no such file or folder"
      :exists => "something has that name already"
      :not_a_folder => "that isn't a folder"
      :not_a_file => "that isn't a file"
      :not_empty => "the folder isn't empty"
      :bad_path => "that path can't be used"
    }
  }
}
