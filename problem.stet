// Why a call failed.

pub type Problem =
  | not_found
  | exists
  | not_a_folder
  | not_a_file
  | not_empty
  | bad_path  // It has ".", ".." or too long a name, is the top folder, or leads into itself.
  | lost      // A repair or a refill gave up on the file.
  | no_room
  | drive_missing  // Open the pool again with the drive, refill it, carry on, or repair.
  // Neither copy of some part of the directories can be used, as after a power cut. A Pool that
  // finds both drives missing saves nothing more, so open the pool again. One that only can't tell
  // whether it's superseded can save as soon as a copy answers.
  | too_many_missing
  | drive_in_use
  | drive_too_small
  | no_such_drive
  | no_pool
  // The drives are of unrelated pools, or of two groups that each went on without the other. That
  // takes a repair, a refill, a `carry_on`, or a save or retirement that a drive drops out of.
  | mixed_pools
  | damaged
  | superseded
  | past_end  // The offset is beyond the file's size.

Problem is Shown {
  fn text(self) -> Text {
    match self {
      :not_found => "there's no such file or folder"
      :exists => "something has that name already"
      :not_a_folder => "that isn't a folder"
      :not_a_file => "that isn't a file"
      :not_empty => "the folder isn't empty"
      :bad_path => "that path can't be used"
      :lost => "the file was lost with a drive"
      :no_room => "the drives don't have enough room"
      :drive_missing => "a drive of the pool is missing"
      :too_many_missing => "both copies of the pool's directories are missing"
      :drive_in_use => "the drive belongs to a pool already"
      :drive_too_small => "the drive can't hold even one chunk"
      :no_such_drive => "that drive isn't there"
      :no_pool => "none of the drives belongs to a pool"
      :mixed_pools => "the drives belong to different pools"
      :superseded => "another Pool has written to the drives since this one was opened"
      :damaged => "the pool's journal doesn't make sense"
      :past_end => "the offset is past the end of the file"
    }
  }
}
