// What can become of a move, and which errors hold up only that move.
import io

// What became of one decision.
pub type Outcome =
  | as_planned
  | spare_name        // The file was already in place, and this was only its old name.
  | name_taken(Text)  // Something else is at this path, which the move needs.
  | being_written
  | refused(io.Error)

// A problem with one path holds up only its own files. A problem with the disk stops the run.
pub fn refused_or_fail(e: io.Error) -> Outcome {
  if not is_about_one_path(e) { fail e }
  :refused(e)
}

pub fn is_about_one_path(e: io.Error) -> Bool {
  e.reason is :missing | :exists | :denied | :not_folder | :link | :invalid | :cross_device
}
