// Reads and changes the tree. Every path is below an open folder, so no link is ever followed.
import file_details
import io
import unix { FileInfo, Metadata, ProcessControl }
import ./changes { Table }
import ./names { LogFile }
import ./plan { Decision }

// A new folder has this name until its owner and permissions are right.
pub const draft_name = ".refile-draft"

const setgid_bit = 0o2000

pub data Contents {
  files: List<LogFile> = [],
  strays: List<Text> = [],  // what's among the log files but isn't one
  folders: List<Text> = [],
}

// Fails if a folder of logs can't be read, since the files in it could change what others mean.
pub fn scan(root: io.Folder) -> Contents {
  claim if succeeds {
    every file in result.files { file.is_nameable() }
  }

  var contents = Contents {}
  for entry in root.walk("", path => names.is_log_folder(path)) {
    if not is_in_archive(entry.name) { continue }

    // An interrupted run may leave an empty draft, which the next removes.
    if is_draft(entry.name) and is_seen_empty(root, entry.name) { continue }
    if entry.stat.kind is :folder and names.is_log_folder(entry.name) {
      contents.folders.push(entry.name)
    } else if entry.stat.kind is :file and names.parse(entry.name) is some(file) {
      contents.files.push(file)
    } else {
      contents.strays.push(entry.name)
    }
  }

  contents
}

// The top of the tree may also hold such things as lost+found, or the table itself.
fn is_in_archive(path: Str) -> Bool {
  top = path.cut('/').0
  top == names.aside_folder or top.get(0) is some('0'..='9')
}

fn is_draft(path: Str) -> Bool { path.ends_with("/{draft_name}") }

// It's false of a folder that this user can't read, and of anything that isn't a folder.
fn is_seen_empty(root: io.Folder, path: Str) -> Bool {
  inside = root.list_names(path) catch e {
    if not is_about_one_path(e) { fail e }
    return false
  }

  inside.is_empty()
}

// A draft that couldn't be read is among the strays, but is gone after a run if it was empty.
pub fn strays_left(root: io.Folder, strays: [Text]) -> List<Text> {
  claim if succeeds {
    (every path in result { strays.has(path) }) and every path in strays {
      result.has(path) or (is_draft(path) and io.Folder.exists(_, path) returned false)
    }
  }

  var left = List<Text>()
  for path in strays {
    if not is_draft(path) or root.exists(path) { left.push(path) }
  }

  left
}

// What became of one decision.
pub type Outcome =
  | as_planned
  | spare_name        // The file was already in place, and this was only its old name.
  | name_taken(Text)  // Something else is at this path, which the move needs.
  | being_written
  | refused(io.Error)

data DraftTaken { path: Text }

// Whether one of the decisions takes a file from this path to that one.
spec fn plans_move(decisions: [Decision], from: Str, to: Str) -> Bool {
  any decision in decisions {
    decision.to != decision.file.place
      and from == decision.file.log.path(decision.file.place)
      and to == decision.file.log.path(decision.to)
  }
}

spec fn was_renamed(decision: Decision) -> Bool {
  any io.Folder.rename_new(_, from, to, _, _) returned _ {
    from == decision.file.log.path(decision.file.place)
      and to == decision.file.log.path(decision.to)
  }
}

spec fn are_true_outcomes(outcomes: [Outcome], decisions: [Decision]) -> Bool {
  outcomes.size == decisions.size and every i, decision in decisions {
    if outcomes[i] is :as_planned and decision.to != decision.file.place { was_renamed(decision) }
  }
}

// Moves the files, makes that durable, and returns an outcome for each decision. It keeps no
// journal: each move is one rename, so after a crash the names say what's left to do.
pub fn carry_out(
  root: io.Folder,
  decisions: [Decision],
  scanned: [Text],
  table: Table,
) -> List<Outcome> {
  proved require plan.all_nameable(decisions)

  // Nothing is written to a file, and nothing is renamed over one.
  claim never uses files except [
    files.read,
    io.Folder.rename_new,
    io.Folder.remove,
    io.Folder.remove_folder_if_empty,
    io.Folder.sync,
    io.Folder.sync_all,
    make_hour_folder,
  ]

  claim never uses io.Folder.remove except [move]
  claim before move(_, moved) { decisions.has(moved) and moved.to != moved.file.place }

  // A file is only ever renamed to its target.
  claim before io.Folder.rename_new(_, from, to, _, into) {
    (from == draft_name or plans_move(decisions, from, to)) and into is none
  }

  // A later run will read its new path as the same log, in the place that was planned.
  claim before io.Folder.rename_new(_, from, to, _, _) {
    if from != draft_name and names.parse(from) returns was and names.parse(to) returns now {
      any decision in decisions {
        decision.to != decision.file.place
          and was == decision.file
          and now == LogFile { log: decision.file.log, place: decision.to }
      }
    }
  }

  // No folder is removed that the machines may be writing in.
  claim before io.Folder.remove_folder_if_empty(_, path, _) {
    path == draft_name
      or (last Clock.now returned now and not names.is_near_today(path, now.seconds()))
  }

  // A move is only said to have gone as planned if its rename succeeded.
  claim if succeeds { are_true_outcomes(result, decisions) }

  // An interrupted run may have left any folder unsynced.
  folders = Set.of(target_folders(decisions) + scanned).keys()
  var made = List<Text>()
  unmade = make_folders(root, decisions, edit made)
  sync_folders(root, folders)  // A power cut that lost a new folder would lose the files in it.

  var outcomes = List<Outcome>()
  for decision in decisions {
    if decision.is_move() {
      outcomes.push(unmade.get(decision.folder()) else move(root, decision))
    } else {
      outcomes.push(:as_planned)
    }
  }

  sync_folders(root, folders)

  // A folder that this run made is empty if its files failed to move. Children go before parents.
  used = source_folders(decisions) + aside_leftovers(decisions, scanned, table) + made
  remove_empty_folders(root, drafts_in(folders) + Set.of(used).keys().sorted().reversed())
  sync_folders(root, folders)
  outcomes
}

// Returns the outcome for the files of each folder that couldn't be made. Each that it does make is
// added to `made`.
fn make_folders(
  root: io.Folder,
  decisions: [Decision],
  edit made: List<Text>,
) -> Map<Text, Outcome> {
  claim if succeeds {
    every _, outcome in result { outcome is :refused(_) | :name_taken(_) }
  }

  var tried = Set<Text>(), unmade = Map<Text, Outcome>()
  for decision in decisions {
    if not decision.is_move() { continue }
    folder = decision.folder()
    if tried.has(folder) { continue }
    tried.add(folder)
    make_hour_folder(root, folder, like: decision.file.folder(), made: edit made) catch e {
      unmade[folder] = match e {
        DraftTaken(taken) => :name_taken(taken.path)
        io.Error(failure) => refused_or_fail(failure)
      }
    }
  }

  unmade
}

// A new folder takes after the one that its first file leaves, and those above it after that one's
// day. Otherwise a run by root could show the logs to everyone, or lock their owner out.
fn make_hour_folder(root: io.Folder, hour: Str, like: Str, edit made: List<Text>) {
  claim never uses files except [
    files.read,
    Fs.mkdir,
    io.Folder.remove_folder_if_empty,
    io.Folder.rename_new,
    io.Folder.sync,
    file_details.copy_permissions,
    file_details.set_metadata,
  ]

  claim before io.Folder.rename_new(_, from, _, _, into) { from == draft_name and into is none }

  for folder in with_parents(hour) {
    if not root.exists(folder) {
      model = root.subfolder(if folder == hour { like } else { parent_of(like) })
      if make_folder(root, folder, model) { made.push(folder) }
    }

    _ = root.subfolder(folder)  // This fails if a file or a link has the name.
  }
}

// The folder gets its name last, since a later run takes any that it finds to be finished.
// Returns false if a machine has made the folder in the meantime.
fn make_folder(root: io.Folder, folder: Str, model: io.Folder) -> Bool {
  // A power cut could otherwise turn a new parent back into a draft, which this would then fill.
  root.sync(parent_of(parent_of(folder)))

  root.with_parent(folder, (parent, name) => {
    draft = draft_like(parent, model)
      else fail DraftTaken { path: folder.trim_suffix(name) + draft_name }
    draft.sync()
    parent.rename_new(draft_name, name, durable: false) catch io.Error { reason: :exists, .. } {
      return false
    }

    true
  })
}

// Returns a draft with the model's owner and permissions, or none if something else has the name.
fn draft_like(parent: io.Folder, model: io.Folder) -> io.Folder? {
  wanted = file_details.metadata_of(model)
  draft = try make_draft(parent, 0o700)
  inherited = file_details.metadata_of(draft)
  copy_access(model, draft)

  can_inherit = is_setgid(wanted) and is_setgid(inherited) and inherited.group == wanted.group
  if not can_inherit or is_setgid(file_details.metadata_of(draft)) { return draft }

  // Linux clears the setgid bit when a user outside the group sets a mode or an ACL, and folders
  // below would then lose the group. So such a user has to make it with its final mode.
  second = try make_draft(parent, wanted.mode & ~setgid_bit)
  copy_access(model, second)
  second
}

fn is_setgid(folder: Metadata) -> Bool { (folder.mode & setgid_bit) != 0 }

// Returns none unless the draft is new. Anyone who can write in the parent can give its name to
// someone else's folder, which mustn't get a new owner.
fn make_draft(parent: io.Folder, mode: Int) -> io.Folder? {
  // In a sticky folder, removing another user's is denied even if it isn't empty.
  _ = parent.remove_folder_if_empty(draft_name, durable: false) catch e {
    if e.reason is not :denied or is_seen_empty(parent, draft_name) { fail e }
  }

  // Folder.make_folders would accept one that's already there, and take the umask off the mode.
  umask = ProcessControl.umask(0)
  made = Fs.mkdir(parent.handle.entry(draft_name), :mode(mode))
  _ = ProcessControl.umask(umask)
  match made {
    :done => {}
    :failed(:exists) => return none
    :failed(reason) => fail parent.error(draft_name, reason)
  }

  // Another may have been swapped in before it was opened.
  draft = parent.subfolder(draft_name)
  if draft.list_names().is_empty() { draft } else { none }
}

fn copy_access(model: io.Folder, made: io.Folder) {
  wanted = file_details.metadata_of(model)

  // copy_permissions sets the owners too, but it takes a disk fault for a refusal.
  file_details.set_metadata(made, group: wanted.group) catch e { fail_unless_refused(e) }
  file_details.set_metadata(made, user: wanted.user) catch e { fail_unless_refused(e) }

  // Even setting what's already right may clear the setgid bit.
  found = file_details.metadata_of(made)
  if found.group == wanted.group and found.mode == wanted.mode and acl_of(made) == acl_of(model) {
    return
  }

  if file_details.copy_permissions(model, made) {
    file_details.set_metadata(made, mode: wanted.mode)  // This adds the setgid and sticky bits.
  } else {
    file_details.set_metadata(made, mode: wanted.mode & 0o700)  // Its group isn't its model's.
  }
}

fn acl_of(folder: io.Folder) -> List<u8>? {
  match FileInfo.get_attribute(folder.handle, "system.posix_acl_access") {
    :ok(acl) => acl
    :failed(:missing | :unsupported) => none
    :failed(reason) => fail folder.error("", reason)
  }
}

// This user may not give a folder that owner, or the disk can't record it.
fn fail_unless_refused(e: io.Error) {
  if e.reason is not :denied | :invalid | :unsupported { fail e }
}

fn move(root: io.Folder, decision: Decision) -> Outcome {
  proved require decision.file.is_nameable() and decision.to.is_nameable()

  claim before io.Folder.rename_new(_, from, to, _, into) {
    from == decision.file.log.path(decision.file.place)
      and to == decision.file.log.path(decision.to)
      and into is none
  }

  claim before io.Folder.rename_new(_, from, to, _, _) {
    if names.parse(from) returns was and names.parse(to) returns now {
      was == decision.file and now == LogFile { log: decision.file.log, place: decision.to }
    }
  }

  // Only the file's old name is removed, after the same file has been found at its target.
  claim before io.Folder.remove(_, path, _) {
    path == decision.file.path()
      and last is_same_file(one: path, other: decision.target()) returned true
  }

  // Otherwise a power cut could lose the new name as well as the old.
  claim before io.Folder.remove(_, _, _) { io.Folder.sync(_, decision.folder()) returned _ }

  claim if succeeds and result is :as_planned { was_renamed(decision) }

  from = decision.file.path()
  to = decision.target()

  // This is why a later run will know where the file has got to.
  proof names.path_reads_back(decision.file.log, decision.to)

  // Its writer might open it again by name, and start a second file.
  is_open = root.is_open_for_writing(from) catch e { return refused_or_fail(e) }
  if is_open == true { return :being_written }

  root.rename_new(from, to, durable: false) catch e {
    if e.reason is not :exists { return refused_or_fail(e) }
    if not is_same_file(root, from, to) { return :name_taken(to) }

    // A crash in the middle of a move has left the file with both names, as it can on NFS.
    root.sync(decision.folder())
    root.remove(from, durable: false) catch refusal { return refused_or_fail(refusal) }
    return :spare_name
  }

  :as_planned
}

// Whether something other than the file itself is at the target of this move.
pub fn is_taken(root: io.Folder, decision: Decision) -> Bool {
  to = decision.target()
  root.exists(to) and not is_same_file(root, decision.file.path(), to)
}

fn is_same_file(root: io.Folder, one: Str, other: Str) -> Bool {
  require one != other  // Otherwise a file's only name would pass for a spare one.

  claim if succeeds and result {
    any io.Folder.stat(_, first_path) returned some(first) {
      first_path == one and any io.Folder.stat(_, second_path) returned some(second) {
        second_path == other and first.is_same_file(second)
      }
    }
  }

  root.stat(one) is some(first) and root.stat(other) is some(second) and first.is_same_file(second)
}

// A problem with one path holds up only its own files. A problem with the disk stops the run.
fn refused_or_fail(e: io.Error) -> Outcome {
  if not is_about_one_path(e) { fail e }
  :refused(e)
}

fn is_about_one_path(e: io.Error) -> Bool {
  e.reason is :missing | :exists | :denied | :not_folder | :link | :invalid | :cross_device
}

// Returns each folder that these files are going to, and those above it.
fn target_folders(decisions: [Decision]) -> List<Text> {
  var hours = Set<Text>()
  for decision in decisions { hours.add(decision.folder()) }
  hours.keys().flat_map(hour => with_parents(hour))
}

// Returns each folder that these files are in or were first filed in, and those above it. That
// includes any that an interrupted run didn't get to remove.
fn source_folders(decisions: [Decision]) -> List<Text> {
  var hours = Set<Text>()
  for decision in decisions {
    hours.extend([decision.file.log.folder(:local), decision.file.folder()])
  }

  hours.keys().flat_map(hour => with_parents(hour))
}

// Returns what an interrupted run may have left of the ambiguous folder. A refiled file's name
// doesn't say whether it was set aside first. But it can only have been if it was written at a
// change, or its machine's first file was, which leaves a fixed clock's offset in doubt.
fn aside_leftovers(decisions: [Decision], scanned: [Text], table: Table) -> List<Text> {
  var begins_at_change = Map<Str, Bool>(), hours = Set<Text>()
  for decision in decisions {
    log = decision.file.log
    is_at_change = table.changes.any(change => change.window().has(log.reading))
    is_in_doubt = begins_at_change.get_or_insert(decision.file.log.machine, is_at_change)
    if decision.file.place is :refiled(_) and (is_at_change or is_in_doubt) {
      hours.add("{names.aside_folder}/{log.folder(:local)}")
    }
  }

  present = Set.of(scanned)
  hours.keys().filter(hour => present.has(parent_of(hour))).flat_map(hour => with_parents(hour))
}

// Returns the path that a draft would have in each of these folders, and at the top.
fn drafts_in(folders: [Text]) -> List<Text> {
  folders.map(folder => "{folder}/{draft_name}") + [draft_name]
}

// The top of the tree is "", and is its own parent.
fn parent_of(folder: Str) -> Str {
  if folder.cut_last('/') is (parent, some(_)) { parent } else { "" }
}

// Turns a/b/c into a, a/b and a/b/c.
fn with_parents(folder: Str) -> List<Text> {
  parts = folder.split('/').list()
  List.filled_by(parts.size, i => parts[..i + 1].join("/"))
}

fn is_folder(root: io.Folder, path: Str) -> Bool {
  stat = root.stat(path) catch io.Error { reason: :link, .. } { return false }
  stat?.kind == :folder
}

fn sync_folders(root: io.Folder, folders: [Text]) {
  var present: List<Text> = [""]
  for folder in folders {
    if is_folder(root, folder) { present.push(folder) }
  }

  root.sync_all(present)
}

fn remove_empty_folders(root: io.Folder, folders: [Text]) {
  for folder in folders {
    // The clock is read each time, since a long run may pass midnight.
    if names.is_current_folder(folder, Clock.now().seconds()) { continue }
    _ = root.remove_folder_if_empty(folder, durable: false) catch e {
      if not is_about_one_path(e) { fail e }  // Otherwise the folder stays, which does no harm.
    }
  }
}
