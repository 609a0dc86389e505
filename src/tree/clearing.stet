// Removes the empty folders that a run leaves behind.
import io
import ../names
import ./drafts
import ./folder_plan { FolderPlan }
import ./outcomes

// A folder that this run has `made` is empty if its files failed to move.
pub fn clear(root: io.Folder, folders: FolderPlan, made: [Text]) {
  children_first = Set.of(folders.vacated + made).keys().sorted().reversed()
  remove_empty_folders(root, drafts_in(folders.in_use) + children_first)
}

// Returns the path that a draft would have in each of these folders, and at the top.
fn drafts_in(folders: [Text]) -> List<Text> {
  folders.map(folder => "{folder}/{drafts.name}") + [drafts.name]
}

fn remove_empty_folders(root: io.Folder, folders: [Text]) {
  for folder in folders {
    // The clock is read each time, since a long run may pass midnight.
    if names.is_current_folder(folder, Clock.now().seconds()) { continue }
    _ = root.remove_folder_if_empty(folder, durable: false) catch e {
      // Otherwise the folder stays, which does no harm.
      if not outcomes.is_about_one_path(e) { fail e }
    }
  }
}
