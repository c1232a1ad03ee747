// Helpers for the tests that interfere with a run as it saves.
import io
import sim
import server/scenarios { CommandResult, HostProcess, main_host, start_command }

// Runs the command again and again, and calls `meddle` before a later file operation each time.
pub fn meddle_at_each_step(
  command: Str,
  prepare: fn(),
  meddle: concurrent fn(HostProcess),
  judge: fn(CommandResult),
) {
  var step = 1
  loop {
    main_host().run_function(prepare)
    process = start_command(command)
    (exit_code, meddled) = sim.pause_at_file_operation(
      step,
      1m,
      () => process.wait_for_exit(2m) else panic("it ends"),
      _ => main_host().run_function(() => meddle(process)),
    )
    if meddled is none { break }
    main_host().edit_disk(disk => { disk.failing_calls = [] })
    judge(CommandResult { exit_code, stdout: process.stdout(), stderr: process.stderr() })
    step += 1
  }

  expect step > 10
}

pub fn fail_next_disk_call() {
  main_host().edit_disk(disk => { disk.failing_calls = [0] })
}

pub fn put_in(folder: Path, files: Map<Text, Text>) {
  io.make_folders(folder)
  for name, text in files { io.save("{folder}/{name}", text) }
}
