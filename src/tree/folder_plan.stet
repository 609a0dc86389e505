// Works out which folders a run has to sync, and which it may remove, before it changes anything.
import ../changes { Table }
import ../names { Log }
import ../plan { Decision }
import ./paths

pub data FolderPlan {
  in_use: List<Text>,   // An interrupted run may have left any of these unsynced, or with a draft.
  vacated: List<Text>,  // Logs have left these, or are about to. They go if they're then empty.
}

// `scanned` has the day and hour folders that are in the tree.
pub fn make(decisions: [Decision], scanned: [Text], table: Table) -> FolderPlan {
  FolderPlan {
    in_use: Set.of(target_folders(decisions) + scanned).keys(),
    vacated: source_folders(decisions) + aside_leftovers(decisions, scanned, table),
  }
}

// Returns each folder that these files are going to, and those above it.
fn target_folders(decisions: [Decision]) -> List<Text> {
  var hours = Set<Text>()
  for decision in decisions { hours.add(decision.target_folder()) }
  hours.keys().flat_map(hour => paths.with_parents(hour))
}

// Returns each folder that these files are in or were first filed in, and those above it. That
// includes any that an interrupted run didn't get to remove.
fn source_folders(decisions: [Decision]) -> List<Text> {
  var hours = Set<Text>()
  for decision in decisions {
    hours.extend([decision.file.log.folder(:local), decision.file.folder()])
  }

  hours.keys().flat_map(hour => paths.with_parents(hour))
}

// Returns what an interrupted run may have left of the ambiguous folder. A refiled file's name
// doesn't say whether it was set aside first. But it can only have been if it was written at a
// change, or its machine's first file was, which leaves a fixed clock's offset in doubt.
fn aside_leftovers(decisions: [Decision], scanned: [Text], table: Table) -> List<Text> {
  var begins_at_change = Map<Str, Bool>(), hours = Set<Text>()
  for decision in decisions {
    log = decision.file.log
    is_at_change = table.changes.any(change => change.window().has(log.reading))

    // This relies on the order that Plan describes: a machine's first file is the first one listed.
    is_in_doubt = begins_at_change.get_or_insert(decision.file.log.machine, is_at_change)
    if decision.file.place is :refiled(_) and (is_at_change or is_in_doubt) {
      hours.add(log.aside_folder())
    }
  }

  present = Set.of(scanned)
  hours.keys()
    .filter(hour => present.has(paths.parent_of(hour)))
    .flat_map(hour => paths.with_parents(hour))
}
