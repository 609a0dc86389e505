// Moves one log, and never over another file.
import io
import ../names { LogFile }
import ../plan { Decision }
import ./outcomes { Outcome }

pub spec fn was_renamed(decision: Decision) -> Bool {
  any io.Folder.rename_new(_, from, to, _, _) returned _ {
    from == decision.file.log.path(decision.file.place)
      and to == decision.file.log.path(decision.to)
  }
}

// The target's folder has to be there already.
pub fn make(root: io.Folder, decision: Decision) -> Outcome {
  proved require decision.file.is_nameable() and decision.to.is_nameable()

  claim before io.Folder.rename_new(_, from, to, _, into) {
    from == decision.file.log.path(decision.file.place)
      and to == decision.file.log.path(decision.to)
      and into is none
  }

  claim before io.Folder.rename_new(_, from, to, _, _) {
    if names.parse(from) returns was and names.parse(to) returns now {
      was == decision.file and now == LogFile { log: decision.file.log, place: decision.to }
    }
  }

  // Only the file's old name is removed, after the same file has been found at its target.
  claim before io.Folder.remove(_, path, _) {
    path == decision.file.path()
      and last is_same_file(one: path, other: decision.target()) returned true
  }

  // Otherwise a power cut could lose the new name as well as the old.
  claim before io.Folder.remove(_, _, _) { io.Folder.sync(_, decision.target_folder()) returned _ }

  claim if succeeds and result is :as_planned { was_renamed(decision) }

  from = decision.file.path()
  to = decision.target()

  // This is why a later run will know where the file has got to.
  proof names.path_reads_back(decision.file.log, decision.to)

  // Its writer might open it again by name, and start a second file.
  is_open = root.is_open_for_writing(from) catch e { return outcomes.refused_or_fail(e) }
  if is_open == true { return :being_written }

  root.rename_new(from, to, durable: false) catch e {
    if e.reason is not :exists { return outcomes.refused_or_fail(e) }
    if not is_same_file(root, from, to) { return :name_taken(to) }

    // A crash in the middle of a move has left the file with both names, as it can on NFS.
    root.sync(decision.target_folder())
    root.remove(from, durable: false) catch refusal { return outcomes.refused_or_fail(refusal) }
    return :spare_name
  }

  :as_planned
}

// Whether something other than the file itself is at the target of this move.
pub fn is_taken(root: io.Folder, decision: Decision) -> Bool {
  to = decision.target()
  root.exists(to) and not is_same_file(root, decision.file.path(), to)
}

fn is_same_file(root: io.Folder, one: Str, other: Str) -> Bool {
  require one != other  // Otherwise a file's only name would pass for a spare one.

  claim if succeeds and result {
    any io.Folder.stat(_, first_path) returned some(first) {
      first_path == one and any io.Folder.stat(_, second_path) returned some(second) {
        second_path == other and first.is_same_file(second)
      }
    }
  }

  root.stat(one) is some(first) and root.stat(other) is some(second) and first.is_same_file(second)
}
