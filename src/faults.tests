// Disturbs a command on the simulated machine, and recovers from that.
import sim
import server/scenarios { CommandResult, main_host, read_file, run_command }
import ./records

// Runs the command, and calls `meanwhile` just before one of its file operations, or else after.
// The test is run for each of them, and fails unless the command makes fewer than `limit`.
pub fn interrupt(command: Str, limit: Int, meanwhile: concurrent fn()) {
  operation = each(1..=limit)
  (_, outcome) =
    sim.pause_at_file_operation(operation, 2s, () => run_command(command), _ => meanwhile())
  if outcome is none { meanwhile() }
  if operation == limit { expect outcome is none }
}

// Runs the command on a disk that refuses one of its changes. The test is run for each of them, and
// fails unless the command makes fewer than `limit`.
pub fn run_with_one_change_refused(command: Str, limit: Int) -> CommandResult {
  refused = each(0..limit)
  first = main_host().edit_disk(disk => {
    disk.failing_changes = [refused]
    disk.changes_tried
  })

  result = run_command(command)
  last = main_host().edit_disk(disk => {
    disk.failing_changes = []
    disk.changes_tried
  })

  expect last - first < limit
  result
}

// A fault may come before there's a lifted folder, or after the undo has removed its record.
pub fn undo_if_recorded(lifted: Str) {
  if read_file("{lifted}/{records.file_name}") is not none {
    expect run_command("undo {lifted}").exit_code == 0
  }
}
