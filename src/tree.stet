// Opens the tree, and carries out a plan by the modules in tree/. Every path is below that open
// folder, so no link is ever followed.
import io
import ./names { LogFile }
import ./plan { Decision }
import ./stops { not_started }
import ./tree/clearing
import ./tree/drafts
import ./tree/folder_plan { FolderPlan }
import ./tree/moves
import ./tree/new_folders
import ./tree/outcomes { Outcome }

pub fn open(path: Path, read_only: Bool) -> io.Folder {
  claim never uses files except [files.read, io.Folder.open_to_edit]

  (if read_only { io.Folder.open_to_read(path) } else { io.Folder.open_to_edit(path) }) catch e {
    fail not_started(e.unquoted())
  }
}

// Keeps other runs out until the result is dropped, apart from any that share it.
pub fn lock(root: io.Folder, shared: Bool) -> io.Lock {
  root.lock(wait: 0s, shared: shared) catch e {
    fail not_started(if e.reason is :busy { "another run is using the tree" } else { e.unquoted() })
  }
}

// Whether one of the decisions takes a file from this path to that one.
spec fn plans_move(decisions: [Decision], from: Str, to: Str) -> Bool {
  any decision in decisions {
    decision.to != decision.file.place
      and from == decision.file.log.path(decision.file.place)
      and to == decision.file.log.path(decision.to)
  }
}

spec fn are_true_outcomes(outcomes: [Outcome], decisions: [Decision]) -> Bool {
  outcomes.size == decisions.size and every i, decision in decisions {
    if outcomes[i] is :as_planned and decision.to != decision.file.place {
      moves.was_renamed(decision)
    }
  }
}

// Moves the files, makes that durable, and returns an outcome for each decision. It keeps no
// journal: each move is one rename, so after a crash the names say what's left to do.
pub fn carry_out(root: io.Folder, decisions: [Decision], folders: FolderPlan) -> List<Outcome> {
  proved require plan.all_nameable(decisions)

  // Nothing is written to a file, and nothing is renamed over one.
  claim never uses files except [
    files.read,
    io.Folder.rename_new,
    io.Folder.remove,
    io.Folder.remove_folder_if_empty,
    io.Folder.sync,
    io.Folder.sync_all,
    new_folders.make_for,
  ]

  claim never uses io.Folder.remove except [moves.make]
  claim before moves.make(_, moved) { decisions.has(moved) and moved.to != moved.file.place }

  // A file is only ever renamed to its target.
  claim before io.Folder.rename_new(_, from, to, _, into) {
    (from == drafts.name or plans_move(decisions, from, to)) and into is none
  }

  // A later run will read its new path as the same log, in the place that was planned.
  claim before io.Folder.rename_new(_, from, to, _, _) {
    if from != drafts.name and names.parse(from) returns was and names.parse(to) returns now {
      any decision in decisions {
        decision.to != decision.file.place
          and was == decision.file
          and now == LogFile { log: decision.file.log, place: decision.to }
      }
    }
  }

  // No folder is removed that the machines may be writing in.
  claim before io.Folder.remove_folder_if_empty(_, path, _) {
    path == drafts.name
      or (last Clock.now returned now and not names.is_near_today(path, now.seconds()))
  }

  // A move is only said to have gone as planned if its rename succeeded.
  claim if succeeds { are_true_outcomes(result, decisions) }

  prepared = new_folders.make_for(root, decisions)

  // A power cut that lost a new folder would lose the files in it.
  sync_folders(root, folders.in_use)

  var results = List<Outcome>()
  for decision in decisions {
    if decision.is_move() {
      results.push(prepared.failures.get(decision.target_folder()) else moves.make(root, decision))
    } else {
      results.push(:as_planned)
    }
  }

  sync_folders(root, folders.in_use)
  clearing.clear(root, folders, prepared.made)
  sync_folders(root, folders.in_use)
  results
}

fn is_folder(root: io.Folder, path: Str) -> Bool {
  stat = root.stat(path) catch io.Error { reason: :link, .. } { return false }
  stat?.kind == :folder
}

fn sync_folders(root: io.Folder, folders: [Text]) {
  var present: List<Text> = [""]
  for folder in folders {
    if is_folder(root, folder) { present.push(folder) }
  }

  root.sync_all(present)
}
