// Plays someone who changes files while the tool is running on a simulated machine.
import sim
import server/scenarios { CommandResult, main_host, read_file_bytes, run_command, write_file }

pub type Intrusion = save_note | rename_input

// Puts a file at this name, and returns what it holds.
fn intrude(name: Str, intrusion: Intrusion) -> List<u8>? {
  match intrusion {
    :save_note => write_file(name, "mine")
    :rename_input => main_host().edit_disk(disk => {
      with Fs, Disk, FileInfo, FileControl = edit disk {
        if Fs.rename(:path("in"), :path("./{name}")) is not :done { panic("the input is there") }
      }
    })
  }

  read_file_bytes(name)
}

// Intrudes just before one of a run's file operations, for each of them in turn. Returns how the
// runs ended, or none for those that lost the intruder's file.
pub fn at_each_operation(
  arguments: Str,
  name: Str,
  intrusion: Intrusion,
  prepare: fn(),
) -> List<CommandResult?> {
  var endings = List<CommandResult?>()
  loop {
    prepare()
    (result, intruded) = sim.pause_at_file_operation(
      endings.size + 1,
      1m,
      () => run_command(arguments),
      _ => intrude(name, intrusion),
    )

    contents = intruded else return endings
    endings.push(if read_file_bytes(name) == contents { result } else { none })
  }
}

// The exit codes, with each run of equal ones given once.
pub fn stages(endings: [CommandResult?]) -> List<Int?> {
  var codes = endings.map(ending => ending?.exit_code)
  codes.dedup()
  codes
}
