// Reads and changes the tree. Every path is below an open folder, so no link is ever followed.
import io
import ./names { LogFile }

pub data Contents {
  files: List<LogFile> = [],
  strays: List<Text> = [],  // what's among the log files but isn't one
}

// Fails if any folder can't be read, since the files in it could change what others mean.
pub fn scan(root: io.Folder) -> Contents {
  var contents = Contents {}
  for entry in root.walk("", path => is_in_archive(path)) {
    if entry.stat.kind is :folder or not is_in_archive(entry.name) { continue }
    if entry.stat.kind is :file and names.parse(entry.name) is some(file) {
      contents.files.push(file)
    } else {
      contents.strays.push(entry.name)
    }
  }

  contents
}

// The top of the tree may also hold such things as lost+found, or the table itself.
fn is_in_archive(path: Str) -> Bool {
  top = path.cut('/').0
  top == names.aside_folder or top.get(0) is some('0'..='9')
}
