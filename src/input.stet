// Gets the program's standard input ready before the program starts. If the program were the first
// to find a bad input, it would look like the program's fault.
import exec
import file_details
import io
import system
import unix { Terminal }

// `standard` is the tool's own standard input.
pub type Input = nothing | standard | file(Path)

pub data NoInput { message: Text }

pub fn Input.stdio(self) -> exec.Stdio {
  match self {
    :nothing => :discard
    :standard => :inherit
    :file(path) => :file(path, :read)
  }
}

pub fn open(path: Path) -> Input {
  claim never uses programs except [Exec.from_file, Exec.modes]

  kind = (io.stat(path) else fail io.error(path, :missing)).kind
  if kind is :folder { fail refusal(path, "it's a folder") }

  // Opening it again would start a file from the top, wait for a pipe's next writer, and fail for a
  // socket.
  if leads_to_stdin(path) {
    if Terminal.is_terminal(:input) { fail refusal(path, "it's a terminal") }
    return :standard
  }

  // A pipe is left alone, since opening one twice could lose what's in it.
  if kind is :pipe | :block_device { return :file(path) }
  file = io.open(path)
  if kind is :char_device and is_terminal(file) { fail refusal(path, "it's a terminal") }
  :file(path)
}

fn refusal(path: Path, reason: Str) -> NoInput {
  NoInput { message: "--input can't be {path}, since {reason}" }
}

// The program runs in the background, where reading a terminal would stop it.
fn is_terminal(device: io.File) -> Bool {
  Exec.from_file(device.handle, 0) is :ok(stream) and Exec.modes(stream) is :ok(_)
}

// The limits in package.stet only let the first link of a chain be read.
fn leads_to_stdin(path: Path) -> Bool {
  if names_stdin("{path}") { return true }
  if io.stat_no_follow(path)?.kind is not some(:link) { return false }

  // The links in /proc can't be read, and they're to other descriptors or other files.
  target = file_details.link_target(path) catch io.Error { reason: :denied, .. } { return false }
  names_stdin(system.decode_file_name(target))
}

fn names_stdin(path: Str) -> Bool {
  path.starts_with("/")
    and path.split('/').filter(name => name is not "" | ".") is ["dev", "stdin"]
      | ["dev", "fd", "0"]
      | ["proc", "self", "fd", "0"]
}
