// The program's parent is the *watcher*, a process that kills the program's whole tree when the run
// ends. But the program can kill its watcher. Its processes then pass to the tool as *orphans*, and
// are killed here.
import exec
import tasks

// The tool couldn't adopt processes, list them or kill them.
pub data LostTrack { reason: Text }

// `inherited` has the children that the tool was started with, as after `server & exec everyway`.
pub type Orphans { pub readonly inherited: Set<Int> }

const poll_interval = 5ms
const max_kill_time = 5s

// Call this before the program starts.
pub fn Orphans.adopt() -> Orphans {
  if Exec.adopt_orphans() is :failed(cause) {
    fail LostTrack { reason: "its processes can't be tracked: {cause}" }
  }

  Orphans { inherited: Set.of(running() + ended()) }
}

// Returns whether any orphan has turned up, even one that has ended or been killed. Nothing reaps
// them, so each is still listed.
pub fn Orphans.have_appeared(self) -> Bool {
  (running() + ended()).any(pid => not @inherited.has(pid))
}

// Whose an orphan is can't be told, so this kills none if the tool was started with children.
pub fn Orphans.kill_if_ours(self) {
  if not @inherited.is_empty() { return }
  deadline = Clock.monotonic() + max_kill_time

  // Killing a process hands its own children to the tool, so this can take several rounds.
  loop {
    pids = running()
    if pids.is_empty() { break }
    if Clock.monotonic() > deadline {
      fail LostTrack { reason: "some of its processes couldn't be killed" }
    }

    // One that this fails to kill is listed again.
    for pid in pids { _ = Exec.signal_adopted(pid, :kill) }
    if tasks.sleep(poll_interval) is not :woke { fail LostTrack { reason: "interrupted" } }
  }
}

fn running() -> List<Int> {
  match Exec.adopted() {
    :ok(pids) => pids
    :failed(cause) => fail LostTrack { reason: "its processes can't be listed: {cause}" }
  }
}

fn ended() -> List<Int> {
  match Exec.unreaped() {
    :ok(pids) => pids
    :failed(cause) => fail LostTrack { reason: "its processes can't be listed: {cause}" }
  }
}
