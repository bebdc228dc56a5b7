// Holds the cuts until the audio is saved. They're all that grows with the episode's length, so
// each takes a few bytes: how far it is from the one before, and how long it is.
import leb128
import ./silences { Span }

pub type CutList {
  packed: List<u8> = [],
  packed_end: Size = 0,  // where the last packed cut ends
  last: Span? = none,    // the cut after those, which may yet grow
  pub readonly count: Size = 0,
  pub readonly removed: Size = 0,  // how many samples the cuts hold
}

pub fn CutList.new() -> CutList { CutList {} }

// Adds a cut that's after all the others. One that touches the last is another piece of it.
pub fn CutList.add(edit self, cut: Span) {
  @removed += cut.size()
  if edit @last is some(last) {
    if last.end == cut.start {
      last.end = cut.end
      return
    }

    leb128.put(edit @packed, u64(last.start - @packed_end))
    leb128.put(edit @packed, u64(last.size()))
    @packed_end = last.end
  }

  @last = cut
  @count += 1
}

pub fn CutList.for_each<E>(self, visit: fn(Span) fails E) {
  var at = 0, end = 0
  while leb128.read(@packed, edit at) is some(gap) {
    size = leb128.read(@packed, edit at) else panic("each cut has two numbers")
    start = end + Int(gap)
    end = start + Int(size)
    visit(Span { start, end })
  }

  if @last is some(last) { visit(last) }
}

pub fn CutList.spans(self) -> List<Span> {
  var spans = List<Span>()
  @for_each(cut => spans.push(cut))
  spans
}

test "cuts come back as they were added, with touching pieces joined" (
  steps: List<(Bool, u32, u32)>,
) {
  var list = CutList.new(), expected = List<Span>(), end = 0
  for (touches, gap, size) in steps {
    start = if touches { end } else { end + 1 + Int(gap) }
    end = start + 1 + Int(size)
    list.add(Span { start, end })
    whole_start = if touches and expected.pop() is some(last) { last.start } else { start }
    expected.push(Span { start: whole_start, end })
  }

  expect list.spans() == expected
  expect list.count == expected.size and list.removed == expected.sum(cut => cut.size())
}
