// Starts a program, and follows it to its end or to a limit. Stet's `exec.run` does that too, but
// it kills a program that's paused by TTIN or TTOU, even where no terminal could have sent them.
import exec { ExitStatus, RunResult }
import io
import net { Net }
import tasks
import unix

// How long a stream may stay open after the run, as it does if another process was handed it.
const max_close_time = 200ms

const max_kill_time = 10s

// `start` has to make pipes of both output streams. `time` counts from when the program has
// started.
pub fn run(command: Command, start: exec.Start, time: Duration, max_bytes: Int) -> RunResult {
  claim exec.start.calls.size <= 1
  claim result.status is :not_runnable | :failed(_) or exec.start returned :started(_)
  claim if result.status is :needs_terminal { has_terminal returned true }

  child = match exec.start(command, start) {
    :started(started) => started
    :not_runnable => return RunResult { status: :not_runnable }
    :failed(cause) => return RunResult { status: :failed(cause) }
  }

  var captures = Captures {
    stdout: Capture(child, :output),
    stderr: Capture(child, :error),
    max_bytes,
  }

  var status = follow(child, time, edit captures)
  if status is :exited(_) | :killed(_) {
    captures.read_rest(max_close_time)
    if captures.is_too_large() { status = :too_large }
  } else {
    // With no grace period, nothing can print a permitted ending in answer to being stopped.
    _ = Exec.signal(child, :kill, group: true)
    _ = tasks.limit_waits(max_kill_time, () => exec.wait_for_end(child))
    captures.read_rest(0s)
  }

  RunResult {
    status,
    complete: captures.stdout.state is :ended and captures.stderr.state is :ended,
    unchecked_output: take captures.stdout.bytes,
    error: take captures.stderr.bytes,
  }
}

// Returns the program's own status, or else why it has to be stopped.
fn follow(child: exec.Child, time: Duration, edit captures: Captures) -> ExitStatus {
  claim if result is :needs_terminal { has_terminal returned true }

  deadline = Clock.monotonic() + time
  loop {
    (event, _) = tasks.limit_waits(deadline - Clock.monotonic(), () => {
      tasks.race(() => Exec.wait(child), () => captures.wait())
    })

    captures.read()
    if captures.is_too_large() { return :too_large }
    match event {
      :exited(code) => return :exited(code)
      :killed(signal) => return :killed(signal)
      :stopped(signal) => if is_terminal_signal(signal) and has_terminal() {
        return :needs_terminal
      }
      :timed_out | :canceled => if tasks.is_canceled() { return :canceled }
      :closed | :malformed => return :failed(:other)
    }

    if Clock.monotonic() >= deadline { return status_at_deadline(child) }
  }
}

// The program may have ended unnoticed, while the tool itself was paused.
fn status_at_deadline(child: exec.Child) -> ExitStatus {
  claim result is not :needs_terminal

  if not Exec.has_ended(child) { return :timed_out }
  match exec.wait_for_end(child) {
    :exited(code) => :exited(code)
    :killed(signal) => :killed(signal)
    :timed_out => :canceled
    :gone => :failed(:other)
  }
}

// A terminal sends these to a program that uses it from the background.
fn is_terminal_signal(signal: Int) -> Bool {
  signal == unix.SignalKind.ttin.number or signal == unix.SignalKind.ttou.number
}

// Only a process that has a controlling terminal can open /dev/tty.
fn has_terminal() -> Bool {
  _ = io.open("/dev/tty") catch _ { return false }
  true
}

// What has been read of the program's two streams, each of which may have `max_bytes`.
type Captures { stdout: Capture, stderr: Capture, max_bytes: Int }

fn Captures.open_pipes(self) -> List<net.ConnId> {
  var pipes = List<net.ConnId>()
  if @stdout.state is :open { pipes.push(@stdout.pipe) }
  if @stderr.state is :open { pipes.push(@stderr.pipe) }
  pipes
}

// Waits until there may be more to read.
fn Captures.wait(self) { _ = Net.wait_for_any(@open_pipes(), []) }

// Reads some of what has arrived, without waiting.
fn Captures.read(edit self) {
  @stdout.read(@max_bytes)
  @stderr.read(@max_bytes)
}

// Reads all that has arrived, and waits for up to `patience` for the streams to end.
fn Captures.read_rest(edit self, patience: Duration) {
  deadline = Clock.monotonic() + patience
  loop {
    size_before = @size()
    is_late = Clock.monotonic() >= deadline or tasks.is_canceled()
    @read()
    if @open_pipes().is_empty() or (is_late and @size() == size_before) { break }
    tasks.limit_waits(deadline - Clock.monotonic(), () => @wait())
  }
}

fn Captures.size(self) -> Int { @stdout.bytes.size + @stderr.bytes.size }

fn Captures.is_too_large(self) -> Bool {
  @stdout.state is :too_large or @stderr.state is :too_large
}

type Capture { pipe: net.ConnId, bytes: List<u8> = [], state: State = :open }

type State = open | ended | too_large | broken

fn Capture.new(child: exec.Child, stream: exec.Stream) -> Capture {
  Capture { pipe: Exec.stream(child, stream) else panic("the stream is a pipe") }
}

fn Capture.read(edit self, max_bytes: Int) {
  if @state is not :open { return }
  match Net.read_some(@pipe, edit @bytes, 64 << 10) {
    :ok(_) => {}
    :closed => @state = :ended
    :broken => @state = :broken
  }

  if @bytes.size > max_bytes {
    @bytes.truncate(max_bytes)
    @state = :too_large
  }
}
