// Ways to run a command, and answers that many commands give.
import sim
import server/scenarios { CommandResult, main_host, power_loss, run_command, wait }

// Runs a command that has to succeed, and returns what it prints.
pub fn ok(arguments: Str) -> Text {
  result = run_command(arguments)
  expect result == CommandResult { stdout: result.stdout }
  result.stdout
}

pub fn refusal(message: Str) -> CommandResult {
  CommandResult { exit_code: 2, stderr: "spare-drive: {message}\n" }
}

pub fn stays_unfinished(folder: Str) -> Text {
  "spare-drive: {folder} stays unfinished, and updates will refuse it, until a resume without "
    + "--only leaves nothing out. To go on without what's missing, remove "
    + "{folder}/.spare-drive-unfinished\n"
}

// Runs a command on disks with this much room.
pub fn run_with_room(arguments: Str, free_bytes: Int) -> CommandResult {
  main_host().edit_disk(disk => { disk.free_bytes = free_bytes })
  result = run_command(arguments)
  main_host().edit_disk(disk => { disk.free_bytes = 1 << 30 })
  result
}

// Runs a command on disks that fail after this many syncs, and then cuts the power.
pub fn run_until_sync_fails(arguments: Str, syncs: Int) {
  main_host().edit_disk(disk => { disk.syncs_before_failure = syncs })
  _ = run_command(arguments)
  main_host().edit_disk(disk => { disk.syncs_before_failure = none })
  power_loss()
}

pub const most_operations = 250

// Runs a command, and makes a change just before its nth file operation. Returns none if it had
// fewer, and nothing was changed.
pub fn run_disturbed(arguments: Str, operation: Int, change: concurrent fn()) -> CommandResult? {
  (result, changed) = sim.pause_at_file_operation(
    operation,
    1m,
    () => run_command(arguments),
    _ => {
      wait(1s)
      change()
      true
    },
  )

  if changed is none { none } else { result }
}
