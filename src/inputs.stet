// Chooses how to read the input, which may be a file or a pipe, and gives its bytes in order.
import io
import system
import ./wav { Problem }

// This has its own type, so that it can't be taken for a failure of the output.
pub type Unreadable { reason: io.Error }

pub Unreadable is Shown {
  fn text(self) -> LogLine { "{@reason}" }
}

pub type BadAudio { name: Text, pub readonly problem: Problem }

pub BadAudio is Shown {
  fn text(self) -> LogLine { "{@name} {@problem.message}" }
}

pub type Input {
  reader: io.Reader,
  pub readonly origin: io.Stat,  // what was opened, whatever its name is now
  is_standard_input: Bool,
}
  claim @reader.end == system.no_limit

// The name that `io.holds` knows it by.
pub spec fn Input.name(self) -> Str { @reader.name }

// Whether it reads this path, or else standard input, which is the pipe that the path led to.
pub spec fn Input.comes_from(self, path: Path) -> Bool {
  @name() == path.display()
    or (is_piped_in returned true and any io.stdin() returned reader { reader.name == @name() })
}

// Like `io.holds`, for standard input.
pub spec fn holds_piped(contents: [u8]) -> Bool {
  every io.stdin() returned reader { io.holds(reader.name, contents) }
}

const standard_input: Path = "/dev/stdin"

// Whether this is the pipe that the tool has as its standard input.
fn is_piped_in(origin: io.Stat) -> Bool {
  origin.kind == :pipe
    and (io.stat(standard_input) catch _ { none }) is some(piped)
    and piped.is_same_file(origin)
}

pub fn Input.open(path: Path) -> Input {
  file = io.open(path) catch reason { fail Unreadable { reason } }
  origin = file.stat() catch reason { fail Unreadable { reason } }

  // A named pipe that's opened anew waits for a new writer, even if the shell's has come and gone.
  is_standard_input = is_piped_in(origin)
  reader = if is_standard_input { io.stdin() } else { file.into_reader() }
  Input { reader, origin, is_standard_input }
}

// These four are as for an `io.Reader`.
pub inline fn Input.position(self) -> Int { @reader.position() }
pub inline fn Input.buffered(self) -> [u8] { @reader.buffered() }

pub inline fn Input.fill(edit self, wanted: Int) -> Int {
  @reader.fill(wanted) catch reason { fail Unreadable { reason } }
}

pub inline fn Input.skip(edit self, size: Int) {
  require 0 <= size <= @buffered().size

  @reader.skip(size)
}

pub fn Input.refusal(self, problem: Problem) -> BadAudio {
  // The name of the reader from `io.stdin` isn't a path.
  name = if @is_standard_input { standard_input.display() } else { @reader.name }
  BadAudio { name, problem }
}
