// Reads and changes the tree. Every path is below an open folder, so no link is ever followed.
import io
import ./names { LogFile }
import ./plan { Decision }

pub data Contents {
  files: List<LogFile> = [],
  strays: List<Text> = [],  // what's among the log files but isn't one
}

// Fails if any folder can't be read, since the files in it could change what others mean.
pub fn scan(root: io.Folder) -> Contents {
  var contents = Contents {}
  for entry in root.walk("", path => is_in_archive(path)) {
    if entry.stat.kind is :folder or not is_in_archive(entry.name) { continue }
    if entry.stat.kind is :file and names.parse(entry.name) is some(file) {
      contents.files.push(file)
    } else {
      contents.strays.push(entry.name)
    }
  }

  contents
}

// The top of the tree may also hold such things as lost+found, or the table itself.
fn is_in_archive(path: Str) -> Bool {
  top = path.cut('/').0
  top == names.aside_folder or top.get(0) is some('0'..='9')
}

// Why one file couldn't be moved, though the others could.
pub type Obstacle = name_taken | refused(io.Error)

// By the path of the file that had to stay.
pub type Obstacles = Map<Text, Obstacle>

// Moves the files, and makes that durable. It keeps no journal: each move is one rename, so after a
// crash the names say what's left to do.
pub fn carry_out(root: io.Folder, decisions: [Decision]) -> Obstacles {
  folders = folders_of(decisions)
  var obstacles = Obstacles()
  unmade = make_folders(root, decisions)

  // If a power cut lost a new folder, it would lose the files that were moved into it.
  sync_folders(root, folders)
  for decision in decisions {
    if not decision.is_move() { continue }
    if (unmade.get(decision.folder()) else move(root, decision)) is some(obstacle) {
      obstacles[decision.file.path()] = obstacle
    }
  }

  sync_folders(root, folders)
  remove_empty_folders(root, folders)
  sync_folders(root, folders)
  obstacles
}

// Returns what was in the way of each folder that couldn't be made.
fn make_folders(root: io.Folder, decisions: [Decision]) -> Map<Text, Obstacle> {
  var tried = Set<Text>(), unmade = Map<Text, Obstacle>()
  for decision in decisions {
    if not decision.is_move() { continue }
    folder = decision.folder()
    if tried.has(folder) { continue }
    tried.add(folder)
    root.make_folders(folder, durable: false) catch e { unmade[folder] = obstacle_or_fail(e) }
  }

  unmade
}

fn move(root: io.Folder, decision: Decision) -> Obstacle? {
  root.rename_new(decision.file.path(), decision.target(), durable: false) catch e {
    return if e.reason is :exists { :name_taken } else { obstacle_or_fail(e) }
  }

  none
}

// A problem with one path holds up only its own files. A problem with the disk stops the run.
fn obstacle_or_fail(e: io.Error) -> Obstacle {
  if not is_about_one_path(e) { fail e }
  :refused(e)
}

fn is_about_one_path(e: io.Error) -> Bool {
  e.reason is :missing | :exists | :denied | :not_folder | :link | :invalid | :cross_device
}

// Returns each folder that these files are in, are going to or may have come from, and those above
// it, with children before their parents. That includes any that an interrupted run didn't get to
// sync or remove.
fn folders_of(decisions: [Decision]) -> List<Text> {
  var hours = Set<Text>()
  for decision in decisions {
    log = decision.file.log
    hours.extend([log.folder(:local), log.folder(decision.file.place), decision.folder()])
  }

  var folders = Set<Text>()
  for hour in hours {
    for folder in with_parents(hour) { folders.extend([folder, "{names.aside_folder}/{folder}"]) }
  }

  folders.add(names.aside_folder)
  folders.keys().sorted().reversed()
}

// Turns a/b/c into a, a/b and a/b/c.
fn with_parents(folder: Str) -> List<Text> {
  parts = folder.split('/').list()
  List.filled_by(parts.size, i => parts[..i + 1].join("/"))
}

fn is_folder(root: io.Folder, path: Str) -> Bool {
  stat = root.stat(path) catch io.Error { reason: :link, .. } { return false }
  stat?.kind == :folder
}

fn sync_folders(root: io.Folder, folders: [Text]) {
  var present: List<Text> = [""]
  for folder in folders {
    if is_folder(root, folder) { present.push(folder) }
  }

  root.sync_all(present)
}

fn remove_empty_folders(root: io.Folder, folders: [Text]) {
  for folder in folders {
    _ = root.remove_folder_if_empty(folder, durable: false) catch e {
      if not is_about_one_path(e) { fail e }  // Otherwise the folder stays, which does no harm.
    }
  }
}
