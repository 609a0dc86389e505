// What a whole run promises. `run` claims each of these, of the calls that it has made so far.
part of main

// Whether these are the files that the scan found, and just what the operator gave.
spec fn are_the_inputs(
  files: [LogFile],
  table: Table,
  told: Map<Text, Told>,
  chosen: Choices,
  options: Options,
) -> Bool {
  (any scan.contents returned found { files == found.files })
    and (any inputs.read_table returned given { table == given })
    and (any inputs.parse_clocks returned by_option {
      any inputs.read_histories returned histories {
        operator.says_just(told, by_option, histories)
      }
    })
    and any choices.parse(settings) returned given {
      settings == options.settle and identical(chosen, given)
    }
}

// These are the plan for the files that were found, by what the operator gave.
spec fn are_planned(decisions: [Decision], options: Options) -> Bool {
  if options.put_back.is_empty() {
    any plan.make(files, table, told, chosen) returned planned {
      decisions == planned.decisions and are_the_inputs(files, table, told, chosen, options)
    }
  } else {
    any plan.put_back(files, machines) returned planned {
      decisions == planned.decisions
        and machines == options.put_back
        and any scan.contents returned found { files == found.files }
    }
  }
}

// Every choice has been checked, and is in the plan.
spec fn take_checked_choices(decisions: [Decision], options: Options) -> Bool {
  any Choices.check(chosen, files, table, told) returned _ {
    are_the_inputs(files, table, told, chosen, options) and every decision in decisions {
      if chosen.for_file(decision.file) is some(choice) { decision.to == :refiled(choice.offset) }
    }
  }
}

// Apart from a new folder, whatever is renamed is a log that hasn't been refiled, and it's still
// the same log by its new path. Only --put-back moves a refiled one, and only to where it began.
spec fn shifts_only_once(from: Str, to: Str, options: Options) -> Bool {
  if from != drafts.name
      and names.parse(from) returns old_path
      and names.parse(to) returns new_path {
    old_path is some(was)
      and new_path is some(now)
      and now.log == was.log
      and if options.put_back.is_empty() {
        was.place is not :refiled(_)
      } else {
        now.place is :local
      }
  }
}

// A file that --settle names is never renamed, except to be refiled at the time that's given.
spec fn obeys_settle(from: Str, to: Str, options: Options) -> Bool {
  every setting in options.settle {
    if setting.cut_last('=') is (path, some(text))
        and from == path
        and from != drafts.name
        and names.parse(from) returns _
        and names.parse(to) returns new_path {
      new_path is some(now)
        and now.place is :refiled(offset)
        and times.parse_instant(text) == now.log.reading.at_offset(offset)
    }
  }
}

// What's reported is the plan, what became of it, and whatever else the scan found, apart from
// drafts that have gone.
spec fn reports_the_run(said: Report, options: Options) -> Bool {
  any report.of_run(planned, strays, outcomes) returned made {
    said == made
      and (any scan.strays_left(_, listed) returned left {
        strays == left and any scan.contents returned found { listed == found.strays }
      })
      and (any tree.carry_out(_, decisions, _) returned done {
        decisions == planned.decisions and outcomes == done
      })
      and (not options.put_back.is_empty() or any plan.make returned given { planned == given })
  }
}

// A dry run reports on its plan and on all of the strays.
spec fn reports_the_dry_run(said: Report, options: Options) -> Bool {
  any report.of_dry_run(planned, strays) returned made {
    said == made
      and (any scan.contents returned found { strays == found.strays })
      and (not options.put_back.is_empty() or any plan.make returned given { planned == given })
  }
}

spec fn has_found_something() -> Bool {
  any scan.contents returned found { not found.files.is_empty() or not found.strays.is_empty() }
}
