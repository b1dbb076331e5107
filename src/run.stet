// What an implementation did in one run.

// `unterminated` has the streams whose last line had no line feed.
pub data Run { stdout: List<Line>, stderr: List<Line>, finish: Finish, unterminated: List<Stream> }

// A line has no line feed, and needn't be UTF-8.
pub type Line = List<u8>

pub type Stream = stdout | stderr

// `killed` has a signal's number. A run that a limit stopped has no status of its own.
pub type Finish = exited(Int) | killed(Int) | stopped(Limit)

pub type Limit = time(Duration) | output(bytes: Int) | terminal

pub fn Run.new(stdout: [u8], stderr: [u8], finish: Finish) -> Run {
  claim are_lines_of(result.stdout, stdout) and are_lines_of(result.stderr, stderr)
  claim result.finish == finish

  var unterminated = List<Stream>()
  if stdout.last() is some(byte) and byte != '\n' { unterminated.push(:stdout) }
  if stderr.last() is some(byte) and byte != '\n' { unterminated.push(:stderr) }
  Run { stdout: split_lines(stdout), stderr: split_lines(stderr), finish, unterminated }
}

spec fn joined(lines: [Line]) -> [u8] { lines.flat_map(line => line + ['\n']) }

// No byte is lost or added, but text after the last line feed is a line too.
pub spec fn are_lines_of(lines: [Line], bytes: [u8]) -> Bool {
  is_cut_short = bytes.size > 0 and bytes[bytes.size - 1] != '\n'
  joined(lines) == (if is_cut_short { bytes + ['\n'] } else { bytes })
    and every line in lines { not line.has('\n') }
}

fn split_lines(bytes: [u8]) -> List<Line> {
  claim are_lines_of(result, bytes)

  var lines = List<Line>(), start = 0
  while start < bytes.size {
    invariant 0 <= start <= bytes.size + 1 and joined(lines) == (bytes + ['\n'])[..start]

    end = start + bytes[start..].find_or_end('\n')
    lines.push(bytes[start..end])
    start = end + 1
  }

  lines
}

pub fn Run.lines(self, stream: Stream) -> [Line] {
  match stream {
    :stdout => @stdout
    :stderr => @stderr
  }
}

// Returns whether the run was stopped partway through this line.
pub fn Run.is_cut_off(self, stream: Stream, index: Int) -> Bool {
  @finish is :stopped(_) and @unterminated.has(stream) and index == @lines(stream).size - 1
}

// A reading goes through stdout's lines and its end, then stderr's, and comes last to the status.
// A line's index counts from 0.
pub type Point = line(Stream, index: Int) | end(Stream) | status

// Returns the point that a reading comes to after it has passed `position` others.
pub fn Run.point_at(self, position: Int) -> Point {
  var index = position
  for stream in Stream.all {
    line_count = @lines(stream).size
    if index < line_count { return :line(stream, index) }
    if index == line_count { return :end(stream) }
    index -= line_count + 1
  }

  :status
}
