// Changes the tree. Every path is below an open folder, so no link is ever followed.
import file_details
import io
import ./changes { Table }
import ./names { LogFile }
import ./plan { Decision }
import ./tree/drafts
import ./tree/outcomes { Outcome }

data DraftTaken { path: Text }

// Whether one of the decisions takes a file from this path to that one.
spec fn plans_move(decisions: [Decision], from: Str, to: Str) -> Bool {
  any decision in decisions {
    decision.to != decision.file.place
      and from == decision.file.log.path(decision.file.place)
      and to == decision.file.log.path(decision.to)
  }
}

spec fn was_renamed(decision: Decision) -> Bool {
  any io.Folder.rename_new(_, from, to, _, _) returned _ {
    from == decision.file.log.path(decision.file.place)
      and to == decision.file.log.path(decision.to)
  }
}

spec fn are_true_outcomes(outcomes: [Outcome], decisions: [Decision]) -> Bool {
  outcomes.size == decisions.size and every i, decision in decisions {
    if outcomes[i] is :as_planned and decision.to != decision.file.place { was_renamed(decision) }
  }
}

// Moves the files, makes that durable, and returns an outcome for each decision. It keeps no
// journal: each move is one rename, so after a crash the names say what's left to do.
pub fn carry_out(
  root: io.Folder,
  decisions: [Decision],
  scanned: [Text],
  table: Table,
) -> List<Outcome> {
  proved require plan.all_nameable(decisions)

  // Nothing is written to a file, and nothing is renamed over one.
  claim never uses files except [
    files.read,
    io.Folder.rename_new,
    io.Folder.remove,
    io.Folder.remove_folder_if_empty,
    io.Folder.sync,
    io.Folder.sync_all,
    make_hour_folder,
  ]

  claim never uses io.Folder.remove except [move]
  claim before move(_, moved) { decisions.has(moved) and moved.to != moved.file.place }

  // A file is only ever renamed to its target.
  claim before io.Folder.rename_new(_, from, to, _, into) {
    (from == drafts.name or plans_move(decisions, from, to)) and into is none
  }

  // A later run will read its new path as the same log, in the place that was planned.
  claim before io.Folder.rename_new(_, from, to, _, _) {
    if from != drafts.name and names.parse(from) returns was and names.parse(to) returns now {
      any decision in decisions {
        decision.to != decision.file.place
          and was == decision.file
          and now == LogFile { log: decision.file.log, place: decision.to }
      }
    }
  }

  // No folder is removed that the machines may be writing in.
  claim before io.Folder.remove_folder_if_empty(_, path, _) {
    path == drafts.name
      or (last Clock.now returned now and not names.is_near_today(path, now.seconds()))
  }

  // A move is only said to have gone as planned if its rename succeeded.
  claim if succeeds { are_true_outcomes(result, decisions) }

  // An interrupted run may have left any folder unsynced.
  folders = Set.of(target_folders(decisions) + scanned).keys()
  var made = List<Text>()
  unmade = make_folders(root, decisions, edit made)
  sync_folders(root, folders)  // A power cut that lost a new folder would lose the files in it.

  var results = List<Outcome>()
  for decision in decisions {
    if decision.is_move() {
      results.push(unmade.get(decision.folder()) else move(root, decision))
    } else {
      results.push(:as_planned)
    }
  }

  sync_folders(root, folders)

  // A folder that this run made is empty if its files failed to move. Children go before parents.
  used = source_folders(decisions) + aside_leftovers(decisions, scanned, table) + made
  remove_empty_folders(root, drafts_in(folders) + Set.of(used).keys().sorted().reversed())
  sync_folders(root, folders)
  results
}

// Returns the outcome for the files of each folder that couldn't be made. Each that it does make is
// added to `made`.
fn make_folders(
  root: io.Folder,
  decisions: [Decision],
  edit made: List<Text>,
) -> Map<Text, Outcome> {
  claim if succeeds {
    every _, outcome in result { outcome is :refused(_) | :name_taken(_) }
  }

  var tried = Set<Text>(), unmade = Map<Text, Outcome>()
  for decision in decisions {
    if not decision.is_move() { continue }
    folder = decision.folder()
    if tried.has(folder) { continue }
    tried.add(folder)
    make_hour_folder(root, folder, like: decision.file.folder(), made: edit made) catch e {
      unmade[folder] = match e {
        DraftTaken(taken) => :name_taken(taken.path)
        io.Error(failure) => outcomes.refused_or_fail(failure)
      }
    }
  }

  unmade
}

// A new folder takes after the one that its first file leaves, and those above it after that one's
// day. Otherwise a run by root could show the logs to everyone, or lock their owner out.
fn make_hour_folder(root: io.Folder, hour: Str, like: Str, edit made: List<Text>) {
  claim never uses files except [
    files.read,
    Fs.mkdir,
    io.Folder.remove_folder_if_empty,
    io.Folder.rename_new,
    io.Folder.sync,
    file_details.copy_permissions,
    file_details.set_metadata,
  ]

  claim before io.Folder.rename_new(_, from, _, _, into) { from == drafts.name and into is none }

  for folder in with_parents(hour) {
    if not root.exists(folder) {
      model = root.subfolder(if folder == hour { like } else { parent_of(like) })
      if make_folder(root, folder, model) { made.push(folder) }
    }

    _ = root.subfolder(folder)  // This fails if a file or a link has the name.
  }
}

// The folder gets its name last, since a later run takes any that it finds to be finished.
// Returns false if a machine has made the folder in the meantime.
fn make_folder(root: io.Folder, folder: Str, model: io.Folder) -> Bool {
  // A power cut could otherwise turn a new parent back into a draft, which this would then fill.
  root.sync(parent_of(parent_of(folder)))

  root.with_parent(folder, (parent, name) => {
    draft = drafts.prepare(parent, model)
      else fail DraftTaken { path: folder.trim_suffix(name) + drafts.name }
    draft.sync()
    parent.rename_new(drafts.name, name, durable: false) catch io.Error { reason: :exists, .. } {
      return false
    }

    true
  })
}

fn move(root: io.Folder, decision: Decision) -> Outcome {
  proved require decision.file.is_nameable() and decision.to.is_nameable()

  claim before io.Folder.rename_new(_, from, to, _, into) {
    from == decision.file.log.path(decision.file.place)
      and to == decision.file.log.path(decision.to)
      and into is none
  }

  claim before io.Folder.rename_new(_, from, to, _, _) {
    if names.parse(from) returns was and names.parse(to) returns now {
      was == decision.file and now == LogFile { log: decision.file.log, place: decision.to }
    }
  }

  // Only the file's old name is removed, after the same file has been found at its target.
  claim before io.Folder.remove(_, path, _) {
    path == decision.file.path()
      and last is_same_file(one: path, other: decision.target()) returned true
  }

  // Otherwise a power cut could lose the new name as well as the old.
  claim before io.Folder.remove(_, _, _) { io.Folder.sync(_, decision.folder()) returned _ }

  claim if succeeds and result is :as_planned { was_renamed(decision) }

  from = decision.file.path()
  to = decision.target()

  // This is why a later run will know where the file has got to.
  proof names.path_reads_back(decision.file.log, decision.to)

  // Its writer might open it again by name, and start a second file.
  is_open = root.is_open_for_writing(from) catch e { return outcomes.refused_or_fail(e) }
  if is_open == true { return :being_written }

  root.rename_new(from, to, durable: false) catch e {
    if e.reason is not :exists { return outcomes.refused_or_fail(e) }
    if not is_same_file(root, from, to) { return :name_taken(to) }

    // A crash in the middle of a move has left the file with both names, as it can on NFS.
    root.sync(decision.folder())
    root.remove(from, durable: false) catch refusal { return outcomes.refused_or_fail(refusal) }
    return :spare_name
  }

  :as_planned
}

// Whether something other than the file itself is at the target of this move.
pub fn is_taken(root: io.Folder, decision: Decision) -> Bool {
  to = decision.target()
  root.exists(to) and not is_same_file(root, decision.file.path(), to)
}

fn is_same_file(root: io.Folder, one: Str, other: Str) -> Bool {
  require one != other  // Otherwise a file's only name would pass for a spare one.

  claim if succeeds and result {
    any io.Folder.stat(_, first_path) returned some(first) {
      first_path == one and any io.Folder.stat(_, second_path) returned some(second) {
        second_path == other and first.is_same_file(second)
      }
    }
  }

  root.stat(one) is some(first) and root.stat(other) is some(second) and first.is_same_file(second)
}

// Returns each folder that these files are going to, and those above it.
fn target_folders(decisions: [Decision]) -> List<Text> {
  var hours = Set<Text>()
  for decision in decisions { hours.add(decision.folder()) }
  hours.keys().flat_map(hour => with_parents(hour))
}

// Returns each folder that these files are in or were first filed in, and those above it. That
// includes any that an interrupted run didn't get to remove.
fn source_folders(decisions: [Decision]) -> List<Text> {
  var hours = Set<Text>()
  for decision in decisions {
    hours.extend([decision.file.log.folder(:local), decision.file.folder()])
  }

  hours.keys().flat_map(hour => with_parents(hour))
}

// Returns what an interrupted run may have left of the ambiguous folder. A refiled file's name
// doesn't say whether it was set aside first. But it can only have been if it was written at a
// change, or its machine's first file was, which leaves a fixed clock's offset in doubt.
fn aside_leftovers(decisions: [Decision], scanned: [Text], table: Table) -> List<Text> {
  var begins_at_change = Map<Str, Bool>(), hours = Set<Text>()
  for decision in decisions {
    log = decision.file.log
    is_at_change = table.changes.any(change => change.window().has(log.reading))
    is_in_doubt = begins_at_change.get_or_insert(decision.file.log.machine, is_at_change)
    if decision.file.place is :refiled(_) and (is_at_change or is_in_doubt) {
      hours.add("{names.aside_folder}/{log.folder(:local)}")
    }
  }

  present = Set.of(scanned)
  hours.keys().filter(hour => present.has(parent_of(hour))).flat_map(hour => with_parents(hour))
}

// Returns the path that a draft would have in each of these folders, and at the top.
fn drafts_in(folders: [Text]) -> List<Text> {
  folders.map(folder => "{folder}/{drafts.name}") + [drafts.name]
}

// The top of the tree is "", and is its own parent.
fn parent_of(folder: Str) -> Str {
  if folder.cut_last('/') is (parent, some(_)) { parent } else { "" }
}

// Turns a/b/c into a, a/b and a/b/c.
fn with_parents(folder: Str) -> List<Text> {
  parts = folder.split('/').list()
  List.filled_by(parts.size, i => parts[..i + 1].join("/"))
}

fn is_folder(root: io.Folder, path: Str) -> Bool {
  stat = root.stat(path) catch io.Error { reason: :link, .. } { return false }
  stat?.kind == :folder
}

fn sync_folders(root: io.Folder, folders: [Text]) {
  var present: List<Text> = [""]
  for folder in folders {
    if is_folder(root, folder) { present.push(folder) }
  }

  root.sync_all(present)
}

fn remove_empty_folders(root: io.Folder, folders: [Text]) {
  for folder in folders {
    // The clock is read each time, since a long run may pass midnight.
    if names.is_current_folder(folder, Clock.now().seconds()) { continue }
    _ = root.remove_folder_if_empty(folder, durable: false) catch e {
      // Otherwise the folder stays, which does no harm.
      if not outcomes.is_about_one_path(e) { fail e }
    }
  }
}
