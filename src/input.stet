// Gets the program's standard input ready before the program starts. If the program were the first
// to find a bad input, it would look like the program's fault.
import cores
import exec
import file_details
import io
import net
import system
import tasks
import unix { Terminal }

// `standard` is the tool's own standard input.
pub type Input = nothing | standard | file(Path) | pipe(net.Conn)

pub data NoInput { message: Text }

// The result works for as long as this Input is kept.
pub fn Input.stdio(self) -> exec.Stdio {
  match self {
    :nothing => :discard
    :standard => :inherit
    :file(path) => :file(path, :read)
    :pipe(pipe) => :conn(pipe.id())
  }
}

// Waits for up to `patience` for a named pipe's writer. Nothing can interrupt that wait, so if none
// comes, `give_up` is called on another thread, and has to end the tool.
pub fn open(path: Path, patience: Duration, give_up: concurrent fn(NoInput)) -> Input {
  claim never uses programs except [Exec.from_file, Exec.modes]

  kind = (io.stat(path) else fail io.error(path, :missing)).kind
  if kind is :folder { fail refusal(path, "it's a folder") }

  // Opening standard input again would start a file from the top, wait for a pipe's next writer,
  // and fail for a socket.
  if leads_to_stdin(path) {
    if Terminal.is_terminal(:input) { fail refusal(path, "it's a terminal") }
    return :standard
  }

  if kind is :block_device { return :file(path) }
  file = io.open(path)
  if kind is :char_device and is_terminal(file) { fail refusal(path, "it's a terminal") }
  if kind is not :pipe { return :file(path) }

  wait_for_writer(file, patience, () => {
    give_up(refusal(path, "nothing opened that pipe for writing within {patience}"))
  })

  // The program gets this same opening, since the writer may have left by now.
  match Exec.from_file(file.handle, 0) {
    :ok(pipe) => :pipe(pipe)
    :failed(cause) => fail file.error(cause)
  }
}

type WaitIsOver {}

fn wait_for_writer(pipe: io.File, patience: Duration, give_up: concurrent fn()) {
  cores.each(2, core => if core == 0 {
    // Unlike a read, this returns even for a writer that stays silent, and takes nothing from the
    // pipe. But it blocks its thread, whatever the time limit.
    _ = Exec.from_file(pipe.handle, 0)
    fail WaitIsOver {}  // This cancels the other thread's sleep.
  } else if tasks.sleep(patience) is :woke {
    give_up()
  }) catch WaitIsOver(_) {}
}

fn refusal(path: Path, reason: Str) -> NoInput {
  NoInput { message: "--input can't be {path}, since {reason}" }
}

// The program runs in the background, where reading a terminal would stop it.
fn is_terminal(device: io.File) -> Bool {
  Exec.from_file(device.handle, 0) is :ok(stream) and Exec.modes(stream) is :ok(_)
}

// The limits in package.stet only let the first link of a chain be read.
fn leads_to_stdin(path: Path) -> Bool {
  if names_stdin("{path}") { return true }
  if io.stat_no_follow(path)?.kind is not some(:link) { return false }

  // The links in /proc can't be read, and they're to other descriptors or other files.
  target = file_details.link_target(path) catch io.Error { reason: :denied, .. } { return false }
  names_stdin(system.decode_file_name(target))
}

fn names_stdin(path: Str) -> Bool {
  plain = path.split('/').filter(name => name is not "" | ".").join("/")
  path.starts_with("/") and plain is "dev/stdin" | "dev/fd/0" | "proc/self/fd/0"
}
