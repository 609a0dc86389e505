// Makes the folders that logs are going to.
import file_details
import io
import ../plan { Decision }
import ./drafts
import ./outcomes { Outcome }
import ./paths

pub data Prepared {
  made: List<Text> = [],
  failures: Map<Text, Outcome> = Map(),  // for the files of each folder that couldn't be made
}

data DraftTaken { path: Text }

// Makes each target folder that's missing.
pub fn make_for(root: io.Folder, decisions: [Decision]) -> Prepared {
  claim never uses files except [
    files.read,
    Fs.mkdir,
    io.Folder.remove_folder_if_empty,
    io.Folder.rename_new,
    io.Folder.sync,
    file_details.copy_permissions,
    file_details.set_metadata,
  ]

  claim before io.Folder.rename_new(_, from, _, _, into) { from == drafts.name and into is none }

  claim if succeeds {
    every _, outcome in result.failures { outcome is :refused(_) | :name_taken(_) }
  }

  var tried = Set<Text>(), prepared = Prepared {}
  for decision in decisions {
    if not decision.is_move() { continue }
    folder = decision.target_folder()
    if tried.has(folder) { continue }
    tried.add(folder)
    make_with_parents(
      root,
      folder,
      like: decision.file.folder(),
      made: edit prepared.made,
    ) catch e {
      prepared.failures[folder] = match e {
        DraftTaken(taken) => :name_taken(taken.path)
        io.Error(failure) => outcomes.refused_or_fail(failure)
      }
    }
  }

  prepared
}

// A new folder takes after the one that its first file leaves, and those above it after that one's
// day. Otherwise a run by root could show the logs to everyone, or lock their owner out.
fn make_with_parents(root: io.Folder, hour: Str, like: Str, edit made: List<Text>) {
  for folder in paths.with_parents(hour) {
    if not root.exists(folder) {
      model = root.subfolder(if folder == hour { like } else { paths.parent_of(like) })
      if make_from_draft(root, folder, model) { made.push(folder) }
    }

    _ = root.subfolder(folder)  // This fails if a file or a link has the name.
  }
}

// The folder gets its name last, since a later run takes any that it finds to be finished.
// Returns false if a machine has made the folder in the meantime.
fn make_from_draft(root: io.Folder, folder: Str, model: io.Folder) -> Bool {
  // A power cut could otherwise turn a new parent back into a draft, which this would then fill.
  root.sync(paths.parent_of(paths.parent_of(folder)))

  root.with_parent(folder, (parent, name) => {
    draft = drafts.prepare(parent, model)
      else fail DraftTaken { path: folder.trim_suffix(name) + drafts.name }
    draft.sync()
    parent.rename_new(drafts.name, name, durable: false) catch io.Error { reason: :exists, .. } {
      return false
    }

    true
  })
}
