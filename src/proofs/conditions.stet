// Why what a try found is true at its place in the serial history.
part of tries

spec fn is_met_by(step: Step, names: Names) -> Bool {
  match step.change {
    :has(name) => names.has(name)
    :lacks(name) => not names.has(name)
    else => true
  }
}

// Each of the conditions at the start has one operation, which is a read that meets it.
proof fn conditions_were_read(operations: [Operation], steps: [Step], count: Int) {
  require carries_out(operations, steps), 0 <= count <= steps.size
  require every at in 0..count { steps[at].is_condition() }
  decreases steps.size
  claim count <= operations.size and (count < steps.size or count == operations.size)
  claim every at in 0..count {
    operations[at].kind == :read
      and operations[at].roster == steps[at].roster
      and is_met_by(steps[at], operations[at].names)
  }

  if steps.last() is some(last) {
    used = if last.change is :add(_) | :remove(_) { 2 } else { 1 }
    conditions_were_read(
      operations[..operations.size - used],
      steps[..steps.size - 1],
      min(count, steps.size - 1),
    )
  }
}

// Rule 8 of NOTES.md, for a history whose reads see the latest writes, as `serial_history` claims
// of its own.
pub proof fn conditions_hold_in_history(
  done: Try,
  initial: Map<RosterId, Names>,
  serial: [Commit],
  place: Int,
) {
  spec commit = serial[place]
  spec before = operations_of(serial[..place])

  require 0 <= place < serial.size, done.commit() == commit
  require reads_see_latest(initial, operations_of(serial))

  claim if commit.declined_for is some(finding) {
    latest(initial, before, finding.roster)?.has(finding.name) == finding.is_listed
  }

  claim every at, step in done.steps {
    if commit.declined_for is none and step.is_condition() {
      latest(initial, before, step.roster) is some(names) and is_met_by(step, names)
    }
  } by {
    if commit.declined_for is none and step.is_condition() {
      conditions_were_read(commit.operations, done.steps, at + 1)
      first_reads_see_earlier_commits(initial, serial, place, at)
    }
  }

  if commit.declined_for is not none {
    first_reads_see_earlier_commits(initial, serial, place, commit.operations.size - 1)
  }
}
