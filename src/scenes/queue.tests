// The order in which waiting changes take effect.
import io
import sim
import server/scenarios { main_host, run_command, start_command }
import ../main {
  expect_bad_input, no_notices, notices, open_day, output_of, seed0_positions, with_day, with_files,
}
import ./model { Model, Step, command_for, expect_reports, model_positions, open_model_day, play }

// Another program, which keeps the day locked until its input ends, as a long draw does.
fn hold_the_day(_name: Str) -> u8 {
  _lock = io.lock("day/") catch _ { return 1 }
  _ = io.read_stdin() catch _ { return 1 }
  0
}

// Runs `meanwhile` while the day is locked.
fn while_held(meanwhile: fn()) {
  holder = start_command("", program: "holder")
  scenarios.wait(10ms)
  meanwhile()
  holder.close_input()
  expect holder.wait_for_exit(1s) == 0
}

// Starts a command, and gives it time to read its input.
fn start_waiting(command: Str, input: Str = "") -> scenarios.HostProcess {
  process = start_command("day {command}", piped_input: input.bytes)
  scenarios.wait(10ms)
  process
}

// The worst that a scheduler can do: each stopped command gets its chance before the earlier ones.
fn resume_newest_first(processes: [scenarios.HostProcess]) {
  for process in processes.reversed() {
    process.signal(:cont)
    scenarios.wait(30ms)
  }
}

test "a notice or an amendment isn't overtaken by a command that came two seconds later"
    with scenarios {
  set_time_limit(120s)
  with_files(other_programs: hold_the_day, () => {
    open_day(seed0_positions)
    _ = output_of("record N3 S Cy 30")
    while_held(() => {
      for command in ["amend N3 25", "amend N3 20", "record N2 S Bob 5", "cutoff"] {
        _ = start_command("day {command}")
        scenarios.wait(2s)
      }
    })

    scenarios.wait(1s)
    expect output_of("notices") == "{no_notices}N3,S,Cy,20,waiting\nN2,S,Bob,5,waiting\n"
    expect output_of("status").starts_with("the day is past its cutoff")
  })
}

test "a bad input doesn't wait its turn, and a long wait is explained" with scenarios {
  with_files(other_programs: hold_the_day, () => {
    open_day(seed0_positions)
    while_held(() => {
      _ = start_waiting("record N1 S H 1")
      expect_bad_input("record-all -", "notice,series,holder,contracts,\n", "no name")
      second = start_waiting("cutoff")
      scenarios.wait(11s)
      expect second.stderr() == "waiting for earlier commands on day\n"
    })
  })
}

// What may happen while the day is locked.
type Arrival =
  | change(Step)
  | doomed(Step)  // a change that's killed before its turn
  | kill(u8)      // kills one of those, and the rest are killed last
  | report(is_verify: Bool)
  | stalled_pipe  // a change whose input never ends

test "changes take effect in the order in which they began to wait, whoever else comes or goes" (
  first_steps: List<Step>,
  arrivals: List<Arrival>,
  opens_late: Bool,
) with scenarios {
  set_time_limit(120s)
  with_files(other_programs: hold_the_day, () => {
    var model = Model {}
    var exit_codes = List<(scenarios.HostProcess, Int)>(), doomed = List<scenarios.HostProcess>()
    if opens_late {
      main_host().edit_disk(disk => disk.folders["day"] = true)
    } else {
      model = open_model_day()
      for step in first_steps.first_items(4) { play(edit model, step) }
    }

    while_held(() => {
      exit_codes.push((start_waiting("open -", model_positions()), 0))
      for arrival in arrivals {
        match arrival {
          :change(step) | :doomed(step) => {
            (command, input) = command_for(model, step) else continue
            process = start_waiting(command, input)
            if arrival is :doomed(_) {
              doomed.push(process)
            } else {
              exit_codes.push((process, if model.step(step) { 0 } else { 1 }))
            }
          }
          :kill(choice) => if not doomed.is_empty() {
            doomed.remove(Int(choice) % doomed.size).signal(:kill)
          }
          :report(is_verify) => if not opens_late {
            exit_codes.push((start_waiting(if is_verify { "verify" } else { "status" }), 0))
          }
          :stalled_pipe => start_command("day record-all -").type_text(notices)
        }
      }

      for process in doomed { process.signal(:kill) }
      for (process, _) in exit_codes { process.signal(:stop) }
    })

    resume_newest_first(exit_codes.map(((process, _)) => process))
    for (process, exit_code) in exit_codes { expect process.wait_for_exit(10s) == exit_code }
    expect_reports(model)
  })
}

const last_operation = 150

test "a change that's killed at any point neither blocks nor reorders those behind it"
    with scenarios {
  set_time_limit(120s)
  operation = each(1..=last_operation)
  with_day(["record N1 CALL H 20"], () => {
    (_, behind) = sim.pause_at_file_operation(
      operation,
      1m,
      () => run_command("day amend N1 21"),
      victim => {
        started = ["amend N1 22", "amend N1 23", "cutoff"].map(command => start_waiting(command))
        for process in started { process.signal(:stop) }
        sim.kill(victim)
        resume_newest_first(started)
        started
      },
    )

    if operation == last_operation { expect behind is none }  // So no operation was left out.
    for process in behind else return { expect process.wait_for_exit(10s) == 0 }
    expect output_of("notices") == "{no_notices}N1,CALL,H,23,waiting\n"
  })
}
