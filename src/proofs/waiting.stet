// The reasons why the ledger's figures are those of the log.
part of replay

// The events of one moment only add the waiting since the moment before.
proof fn waiting_grows(log: [Event], events: [Event]) {
  require events.size > 0, every event in events { event.time == events[0].time }
  claim waiting_micros(log + events)
    == waiting_micros(log)
      + if log.last() is some(last) {
        waiting_count(log) * (events[0].time.micros() - last.time.micros())
      } else {
        0
      }

  if events.size > 1 { waiting_grows(log, events[..events.size - 1]) }
}

proof fn same_keys_same_size(tabs: Map<Robot, Tab>, waits: Map<Robot, Wait>) {
  require every robot: Robot { tabs.has(robot) == waits.has(robot) }
  claim tabs.size == waits.size

  pigeonhole(tabs.keys(), robot => robot, waits.keys())
  pigeonhole(waits.keys(), robot => robot, tabs.keys())
}

proof fn one_tab_each(ledger: Ledger, current: Map<JamId, Group>, jam: JamId) {
  require are_tabs_of(ledger.tabs, current)
  require if current.get(jam) is some(group) { group.members.all_distinct(member => member.robot) }
  claim ledger.tab_count(jam) == size_of(current, jam)

  entries = ledger.tabs.entry_list().filter(entry => entry.value.jam == jam)
  if current.get(jam) is some(group) {
    pigeonhole(entries, entry => entry.key, group.members.map(member => member.robot))
    pigeonhole(group.members, member => member.robot, entries.map(entry => entry.key))
  }
}
