// Runs the implementation under limits, and records what it does.
import exec
import io
import system
import unix { Process }
import ./following
import ./input { Input }
import ./run { Finish, Run, are_lines_of }
import ./orphans { Orphans }

// `time` and `output_bytes` stop the run. The kernel enforces the others on each process, and the
// run is judged by what it then does.
pub data Limits { time: Duration, output_bytes: Int, memory_bytes: Int?, file_bytes: Int? }

// There's no run to judge, because the program didn't start or couldn't be watched to its end.
pub data NoRun { reason: Text }

pub fn observe(program: Setting, arguments: [Text], input: Input, limits: Limits) -> Run {
  // A run with a status of its own is all that the program wrote, each stream in its place.
  claim if succeeds and result.finish is not :stopped(_) {
    any following.run(_, _, _, _) returned outcome {
      are_lines_of(result.stdout, outcome.unchecked_output)
        and are_lines_of(result.stderr, outcome.error)
        and is_status_of(result.finish, outcome.status)
    }
  }

  // A run that had to be stopped is always recorded as that, whatever else happens.
  claim every following.run(_, _, _, _) returned outcome {
    if outcome.status is :timed_out | :too_large | :needs_terminal {
      succeeds and result.finish is :stopped(_)
    }
  }

  // Nobody is judged on a program that didn't start, or blamed for using a terminal that isn't
  // there.
  claim if succeeds { exec.start returned :started(_) }
  claim if succeeds and result.finish is :stopped(:terminal) {
    following.has_terminal returned true
  }

  // An orphan is only killed if it can't have come from a child that the tool was started with.
  claim before Exec.signal_adopted(_, _) {
    any Orphans.adopt() returned adopted { adopted.inherited.is_empty() }
  }

  claim never uses programs except [
    following.run,
    Exec.adopt_orphans,
    Exec.adopted,
    Exec.unreaped,
    Exec.signal_adopted,
  ]

  claim exec.start.calls.size <= 1
  claim never uses Exec.spawn except [exec.start]

  start = start_options(input, limits)
  command = exec.any_program(program, arguments)
  adopted = Orphans.adopt() catch e { fail NoRun { reason: e.reason } }
  outcome = following.run(command, start, limits.time, limits.output_bytes)
  Run(outcome.unchecked_output, outcome.error, conclude(outcome, limits, adopted))
}

fn start_options(input: Input, limits: Limits) -> exec.Start {
  exec.Start {
    input: input.stdio(),
    output: :pipe,
    error: :pipe,
    // Any process that the program starts can still print, so the run lasts until the last of them
    // has ended. A limit kills them all, even those that have left the process group.
    group: :tree(forever),
    limits: resource_limits(limits),
    // An argument may name one, as after a shell's <(command).
    passes_inherited_fds: true,
  }
}

// Returns how the run finished, once its orphans have been dealt with.
fn conclude(outcome: exec.RunResult, limits: Limits, adopted: Orphans) -> Finish {
  finish = finish_of(outcome, limits) catch e {
    // If the watcher was killed, that's the better reason to give.
    check_watcher_survived(outcome, adopted)
    fail e
  }

  match finish {
    :stopped(_) => clean_up_stopped_run(adopted)
    :exited(_) | :killed(_) => check_watcher_survived(outcome, adopted)
  }

  finish
}

// A stopped run is a violation whatever it has left behind, so this can't fail.
fn clean_up_stopped_run(adopted: Orphans) {
  adopted.kill_if_ours() catch e {
    io.print_error("everyway: after stopping the run, {e.reason}")
  }
}

// If the watcher seems to have been killed, this kills the run's orphans and fails.
fn check_watcher_survived(outcome: exec.RunResult, adopted: Orphans) {
  // Only KILL can kill the watcher. The run then seems to have died of it, and the real status is
  // lost. Any other complete run was watched to its end, so an orphan is someone else's.
  if outcome.complete and outcome.status != :killed(unix.SignalKind.kill.number) { return }

  adopted.kill_if_ours() catch e { fail NoRun { reason: e.reason } }
  has_orphans = adopted.have_appeared() catch e { fail NoRun { reason: e.reason } }
  if has_orphans {
    fail NoRun { reason: "the process that was watching it was killed" }
  }
}

spec fn is_status_of(finish: Finish, status: exec.ExitStatus) -> Bool {
  match finish {
    :exited(code) => status == :exited(code)
    :killed(signal) => status == :killed(signal)
    :stopped(_) => false
  }
}

fn finish_of(outcome: exec.RunResult, limits: Limits) -> Finish {
  // The program's own status only counts if all of its output was read.
  claim if succeeds and result is not :stopped(_) { outcome.complete }

  match outcome.status {
    :exited(_) | :killed(_) if not outcome.complete => {
      fail NoRun { reason: "its output couldn't be read to the end" }
    }
    :exited(code) => :exited(code)
    :killed(signal) => :killed(signal)
    :timed_out => :stopped(:time(limits.time))
    :too_large => :stopped(:output(limits.output_bytes))
    :needs_terminal => :stopped(:terminal)
    :canceled => fail NoRun { reason: "interrupted" }
    :not_runnable => fail NoRun { reason: "it isn't a program" }
    :failed(:denied) if excessive_limits(limits) is some(reason) => fail NoRun { reason }
    :failed(cause) => fail NoRun { reason: "{cause}" }
  }
}

// A privileged user can raise a hard limit, so this is only asked once a start has been denied.
fn excessive_limits(limits: Limits) -> Text? {
  caps: List<(Str, unix.Resource, Int?)> = [
    ("--max-memory", :heap, limits.memory_bytes),
    ("--max-file-size", :file_size, limits.file_bytes),
  ]
  complaints = caps.filter_map(((option, resource, cap)) => {
    :ok(_, hard) = Process.resource_limit(resource) else return none
    if hard == unix.unlimited or (try cap) <= hard { return none }
    "{option} is above the hard limit of {hard} bytes"
  })

  if complaints.is_empty() { none } else { complaints.join(", and ") }
}

fn resource_limits(limits: Limits) -> List<exec.ResourceLimit> {
  // A crash can be a permitted ending, and shouldn't leave a core file.
  caps: List<(unix.Resource, Int?)> = [
    (:core, 0),
    (:heap, limits.memory_bytes),
    (:file_size, limits.file_bytes),
  ]
  caps.filter_map(((resource, cap)) => cap.map(bytes => exec.ResourceLimit {
    resource,
    soft: bytes,
    hard: bytes,
  }))
}
