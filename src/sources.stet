// Reads a recording's frames a piece at a time, from raw audio or from among a WAV's chunks.
import io
import ./chunks { Header }
import ./inputs { BadAudio, Input, holds_piped }
import ./pcm { Channels, frame_size }
import ./signatures
import ./wav { Format }
import ./wav_rules { are_other_chunks, has_layout, is_raw }

pub const bytes_per_read = 1 << 16

pub type Source {
  pub readonly input: Input,
  pub readonly format: Format? = none,  // raw audio has none
  pub readonly start: Size = 0,         // where in the input the audio begins
  pub readonly size: Size? = none,      // its bytes, unless it runs to the end of the input
  other_chunks: Size = 0,               // how many came before it
}
  claim @start <= @input.position()
  claim if @size is some(stated) { @input.position() <= @start + stated }

pub spec fn Source.name(self) -> Str { @input.name() }

// How many bytes of audio have been skipped.
pub spec fn Source.position(self) -> Int { @input.position() - @start }

// The audio that it gives, if the input has these contents.
pub spec fn Source.audio_in(self, contents: [u8]) -> [u8] {
  rest = contents[min(@start, contents.size)..]
  rest[..min(@size else rest.size, rest.size)]
}

pub spec fn Source.reads_as(self, other: Source) -> Bool {
  @name() == other.name()
    and @input.origin == other.input.origin
    and @format == other.format
    and @start == other.start
    and @size == other.size
}

// Whether all that's left of the stated size is buffered.
pub spec fn Source.has_stated_size(self) -> Bool {
  if @size is some(stated) { @position() + @buffered().size == stated } else { true }
}

// Reads any header, and stops where the audio begins. There may yet turn out to be none.
pub fn Source.open(path: Path) -> Source {
  claim if succeeds { result.input.comes_from(path) and result.position() == 0 }
  claim if succeeds {
    any io.File.stat(file) returned stat {
      file.name == path.display() and stat == result.input.origin
    }
  }

  claim every contents: List<u8> {
    if succeeds and io.holds(result.name(), contents) {
      has_layout(contents, result.format, result.start, result.size)
    }
  }

  // Raw audio is never refused for how it begins.
  claim every contents: List<u8> {
    if fails BadAudio and io.holds(path.display(), contents) and holds_piped(contents) {
      not is_raw(contents)
    }
  }

  var input = Input.open(path)
  _ = input.fill(wav.riff_header_size)
  kind = signatures.recognize(input.buffered()) catch problem { fail input.refusal(problem) }
  if kind == :raw { return Source { input } }

  Header { format, size, other_chunks } = chunks.read_header(edit input)
  Source { start: input.position(), input, format, size, other_chunks }
}

pub fn Source.channels(self) -> Channels { @format?.channels else 1 }

// The audio that has been read, and not yet skipped.
pub fn Source.buffered(self) -> [u8] {
  size = @size else return @input.buffered()
  @input.buffered().first_items(@start + size - @input.position())
}

// Reads until this many bytes of audio are buffered, and returns false if it ends first.
pub fn Source.fill(edit self, wanted: Int) -> Bool {
  claim @reads_as(old self) and @position() == (old self).position()
  claim (old self).buffered().is_prefix_of(@buffered())
  claim @position() + @buffered().size <= 1 << 56
  claim every contents: List<u8> {
    if succeeds and io.holds(@name(), contents) and @start + @position() <= contents.size {
      appears_at(@audio_in(contents), @buffered(), @position())
        and (result or @position() + @buffered().size == @audio_in(contents).size)
    }
  }

  _ = @input.fill(wanted)
  @buffered().size >= wanted
}

pub fn Source.skip(edit self, size: Size) {
  require size <= @buffered().size
  claim @reads_as(old self) and @position() == (old self).position() + size
  claim @buffered() == (old self).buffered()[size..]

  @input.skip(size)
}

// Once `fill` has found the end, checks that the audio is whole.
pub fn Source.check_end(self) {
  claim if succeeds {
    @has_stated_size() and (@position() + @buffered().size) % frame_size(@channels()) == 0
  }

  size = @input.position() + @buffered().size - @start
  if size % frame_size(@channels()) != 0 or size != (@size else size) {
    fail @input.refusal(if @format is none { :half_sample } else { :cut_short })
  }
}

// After that, checks the rest of the input. Returns how many chunks it had besides its format and
// its audio.
pub fn Source.finish(take self) -> Size {
  proved require @has_stated_size()
  claim every contents: List<u8> {
    if succeeds and io.holds(@name(), contents) and @size is some(stated) {
      are_other_chunks(contents, @start + stated)
    }
  }

  stated = @size else return @other_chunks
  rest = @buffered().size
  var input = take @input, count = @other_chunks
  input.skip(rest)
  chunks.read_ending(edit input, edit count)
  count
}
