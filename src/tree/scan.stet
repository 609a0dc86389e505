// Finds what's in the tree. Every path is below an open folder, so no link is ever followed.
import io
import ../names { LogFile }
import ./drafts

pub data Contents {
  files: List<LogFile> = [],
  strays: List<Text> = [],  // what's among the log files but isn't one
  folders: List<Text> = [],
}

// Fails if a folder of logs can't be read, since the files in it could change what others mean.
pub fn contents(root: io.Folder) -> Contents {
  claim if succeeds {
    every file in result.files { file.is_nameable() }
  }

  var found = Contents {}
  for entry in root.walk("", path => names.is_log_folder(path)) {
    if not is_in_archive(entry.name) { continue }

    // An interrupted run may leave an empty draft, which the next removes.
    if drafts.has_name(entry.name) and drafts.is_seen_empty(root, entry.name) { continue }
    if entry.stat.kind is :folder and names.is_log_folder(entry.name) {
      found.folders.push(entry.name)
    } else if entry.stat.kind is :file and names.parse(entry.name) is some(file) {
      found.files.push(file)
    } else {
      found.strays.push(entry.name)
    }
  }

  found
}

// The top of the tree may also hold such things as lost+found, or the table itself.
fn is_in_archive(path: Str) -> Bool {
  top = path.cut('/').0
  top == names.aside_folder or top.get(0) is some('0'..='9')
}

// A draft that couldn't be read is among the strays, but is gone after a run if it was empty.
pub fn strays_left(root: io.Folder, strays: [Text]) -> List<Text> {
  claim if succeeds {
    (every path in result { strays.has(path) }) and every path in strays {
      result.has(path) or (drafts.has_name(path) and io.Folder.exists(_, path) returned false)
    }
  }

  var left = List<Text>()
  for path in strays {
    if not drafts.has_name(path) or root.exists(path) { left.push(path) }
  }

  left
}
