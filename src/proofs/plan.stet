part of plan

// Adding one machine's decisions leaves those of the others as they were.
proof fn one_more_machine(
  machines: [Machine],
  decisions: [Decision],
  added: Machine,
  own: [Decision],
  table: Table,
  told: Map<Text, Told>,
  chosen: Choices,
) {
  require decisions.size + own.size <= Size.max_items()
  require all_decided_rightly(machines, decisions, table, told, chosen)
  require is_decided_rightly(own, added.verdict, table, told.get(added.name), chosen)
  require every listed in machines { listed.name != added.name }
  require every decision in decisions { decision.file.log.machine != added.name }
  require every decision in own { decision.file.log.machine == added.name }

  claim all_decided_rightly(machines + [added], decisions + own, table, told, chosen)

  prove every listed in machines {
    decisions_for(listed.name, decisions + own) == decisions_for(listed.name, decisions)
  }
}
