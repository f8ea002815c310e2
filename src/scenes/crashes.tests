// Kills, power failures, failing disks and lost output.
import server/scenarios { check_all_or_nothing, run_command, set_disk_fault, start_command }
import ../main { Write, all_reads, output_of, reads, with_day, with_files }

test "a command whose output is lost exits with 3, and prints it when it's run again"
    with scenarios {
  write = each(Write.all)
  with_day(write.earlier, () => {
    process = start_command("day {write.command}")
    process.close_output()
    expect process.wait_for_exit(10s) == 3
    expect process.stderr().starts_with("ledger: the command was done, but its output was lost")

    state = all_reads.map(command => run_command(command))
    expect not output_of(write.command).is_empty()
    expect all_reads.map(command => run_command(command)) == state
  })
}

test "a command that the disk fails exits with 3, and confirms nothing" with scenarios {
  write = each(Write.all)
  with_day(write.earlier, () => {
    set_disk_fault(each(scenarios.DiskFault.error, scenarios.DiskFault.full))
    ran = run_command("day {write.command}")
    expect ran.exit_code == 3 and ran.stdout == ""

    set_disk_fault(:ok)
    expect run_command("day {write.command}").exit_code == 0
  })
}

test "a folder that can't be made exits with 3" with scenarios {
  with_files(() => {
    expect run_command("notices.csv/day open positions.csv").exit_code == 3
  })
}

test "whatever fails, a command is done in full or not at all" with scenarios {
  set_time_limit(120s)
  write = each(Write.all)
  with_day(write.earlier, () => {
    check_all_or_nothing("day {write.command}", reads: all_reads)
  })
}

test "whatever fails, a day is opened in full or not at all" with scenarios {
  with_files(() => check_all_or_nothing("day open positions.csv", reads: reads))
}
