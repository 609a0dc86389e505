// Changes the tree. Every path is below an open folder, so no link is ever followed.
import io
import ./changes { Table }
import ./names { LogFile }
import ./plan { Decision }
import ./tree/drafts
import ./tree/moves
import ./tree/new_folders
import ./tree/outcomes { Outcome }
import ./tree/paths

// Whether one of the decisions takes a file from this path to that one.
spec fn plans_move(decisions: [Decision], from: Str, to: Str) -> Bool {
  any decision in decisions {
    decision.to != decision.file.place
      and from == decision.file.log.path(decision.file.place)
      and to == decision.file.log.path(decision.to)
  }
}

spec fn are_true_outcomes(outcomes: [Outcome], decisions: [Decision]) -> Bool {
  outcomes.size == decisions.size and every i, decision in decisions {
    if outcomes[i] is :as_planned and decision.to != decision.file.place {
      moves.was_renamed(decision)
    }
  }
}

// Moves the files, makes that durable, and returns an outcome for each decision. It keeps no
// journal: each move is one rename, so after a crash the names say what's left to do.
pub fn carry_out(
  root: io.Folder,
  decisions: [Decision],
  scanned: [Text],
  table: Table,
) -> List<Outcome> {
  proved require plan.all_nameable(decisions)

  // Nothing is written to a file, and nothing is renamed over one.
  claim never uses files except [
    files.read,
    io.Folder.rename_new,
    io.Folder.remove,
    io.Folder.remove_folder_if_empty,
    io.Folder.sync,
    io.Folder.sync_all,
    new_folders.make_for,
  ]

  claim never uses io.Folder.remove except [moves.make]
  claim before moves.make(_, moved) { decisions.has(moved) and moved.to != moved.file.place }

  // A file is only ever renamed to its target.
  claim before io.Folder.rename_new(_, from, to, _, into) {
    (from == drafts.name or plans_move(decisions, from, to)) and into is none
  }

  // A later run will read its new path as the same log, in the place that was planned.
  claim before io.Folder.rename_new(_, from, to, _, _) {
    if from != drafts.name and names.parse(from) returns was and names.parse(to) returns now {
      any decision in decisions {
        decision.to != decision.file.place
          and was == decision.file
          and now == LogFile { log: decision.file.log, place: decision.to }
      }
    }
  }

  // No folder is removed that the machines may be writing in.
  claim before io.Folder.remove_folder_if_empty(_, path, _) {
    path == drafts.name
      or (last Clock.now returned now and not names.is_near_today(path, now.seconds()))
  }

  // A move is only said to have gone as planned if its rename succeeded.
  claim if succeeds { are_true_outcomes(result, decisions) }

  // An interrupted run may have left any folder unsynced.
  folders = Set.of(target_folders(decisions) + scanned).keys()
  prepared = new_folders.make_for(root, decisions)
  sync_folders(root, folders)  // A power cut that lost a new folder would lose the files in it.

  var results = List<Outcome>()
  for decision in decisions {
    if decision.is_move() {
      results.push(prepared.failures.get(decision.folder()) else moves.make(root, decision))
    } else {
      results.push(:as_planned)
    }
  }

  sync_folders(root, folders)

  // A folder that this run made is empty if its files failed to move. Children go before parents.
  used = source_folders(decisions) + aside_leftovers(decisions, scanned, table) + prepared.made
  remove_empty_folders(root, drafts_in(folders) + Set.of(used).keys().sorted().reversed())
  sync_folders(root, folders)
  results
}

// Returns each folder that these files are going to, and those above it.
fn target_folders(decisions: [Decision]) -> List<Text> {
  var hours = Set<Text>()
  for decision in decisions { hours.add(decision.folder()) }
  hours.keys().flat_map(hour => paths.with_parents(hour))
}

// Returns each folder that these files are in or were first filed in, and those above it. That
// includes any that an interrupted run didn't get to remove.
fn source_folders(decisions: [Decision]) -> List<Text> {
  var hours = Set<Text>()
  for decision in decisions {
    hours.extend([decision.file.log.folder(:local), decision.file.folder()])
  }

  hours.keys().flat_map(hour => paths.with_parents(hour))
}

// Returns what an interrupted run may have left of the ambiguous folder. A refiled file's name
// doesn't say whether it was set aside first. But it can only have been if it was written at a
// change, or its machine's first file was, which leaves a fixed clock's offset in doubt.
fn aside_leftovers(decisions: [Decision], scanned: [Text], table: Table) -> List<Text> {
  var begins_at_change = Map<Str, Bool>(), hours = Set<Text>()
  for decision in decisions {
    log = decision.file.log
    is_at_change = table.changes.any(change => change.window().has(log.reading))
    is_in_doubt = begins_at_change.get_or_insert(decision.file.log.machine, is_at_change)
    if decision.file.place is :refiled(_) and (is_at_change or is_in_doubt) {
      hours.add("{names.aside_folder}/{log.folder(:local)}")
    }
  }

  present = Set.of(scanned)
  hours.keys()
    .filter(hour => present.has(paths.parent_of(hour)))
    .flat_map(hour => paths.with_parents(hour))
}

// Returns the path that a draft would have in each of these folders, and at the top.
fn drafts_in(folders: [Text]) -> List<Text> {
  folders.map(folder => "{folder}/{drafts.name}") + [drafts.name]
}

fn is_folder(root: io.Folder, path: Str) -> Bool {
  stat = root.stat(path) catch io.Error { reason: :link, .. } { return false }
  stat?.kind == :folder
}

fn sync_folders(root: io.Folder, folders: [Text]) {
  var present: List<Text> = [""]
  for folder in folders {
    if is_folder(root, folder) { present.push(folder) }
  }

  root.sync_all(present)
}

fn remove_empty_folders(root: io.Folder, folders: [Text]) {
  for folder in folders {
    // The clock is read each time, since a long run may pass midnight.
    if names.is_current_folder(folder, Clock.now().seconds()) { continue }
    _ = root.remove_folder_if_empty(folder, durable: false) catch e {
      // Otherwise the folder stays, which does no harm.
      if not outcomes.is_about_one_path(e) { fail e }
    }
  }
}
