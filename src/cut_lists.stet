// Holds the cuts until the audio is saved. They're all that grows with the episode's length, so
// each takes a few bytes: how far it is from the one before, and how long it is.
import leb128
import ./rules { are_apart }
import ./spans { Span, covers }

pub type CutList {
  packed: List<u8> = [],
  packed_end: Size = 0,  // where the last packed cut ends
  last: Span? = none,    // the cut after those, which may yet grow
  pub readonly count: Size = 0,
  pub readonly removed: Size = 0,  // how many frames the cuts hold
  pub readonly listed: ProofOnly<List<Span>> = proof_only([]),
}
  claim are_apart(@listed, end_of(@listed))
  claim @count == @listed.size and @removed == @listed.sum(cut => cut.end - cut.start)
  claim @count <= @removed <= end_of(@listed)
  claim @last == @listed.last()
  claim @packed == packing(@listed[..max(@count - 1, 0)])
  claim @packed_end == end_of(@listed[..max(@count - 1, 0)])

// Where the last of the cuts ends.
pub spec fn end_of(cuts: [Span]) -> Int {
  if cuts.size == 0 { 0 } else { cuts[cuts.size - 1].end }
}

spec fn packing(cuts: [Span]) -> [u8] {
  if cuts.size == 0 { return [] }
  earlier = cuts[..cuts.size - 1]
  cut = cuts[cuts.size - 1]
  gap = max(cut.start - end_of(earlier), 0)
  packing(earlier) + leb128.encoding(gap) + leb128.encoding(cut.end - cut.start)
}

pub fn CutList.new() -> CutList {
  claim result.listed.is_empty()

  CutList {}
}

// Adds a cut that's after all the others. One that touches the last is another piece of it.
pub fn CutList.add(edit self, cut: Span) {
  proved require end_of(@listed) <= cut.start
  claim never panics
  claim end_of(@listed) == cut.end and @removed == old @removed + cut.size()
  claim every at: Int {
    covers(@listed, at) == (covers(old @listed, at) or cut.start <= at < cut.end)
  }

  @removed += cut.size()
  if edit @last is some(last) {
    if last.end == cut.start {
      last.end = cut.end
      @listed = proof_only(@listed[..@count - 1] + [last])
      return
    }

    leb128.put(edit @packed, u64(last.start - @packed_end))
    leb128.put(edit @packed, u64(last.size()))
    @packed_end = last.end
  }

  @last = cut
  @count += 1
  @listed = proof_only(@listed + [cut])
}

// Goes through a list's cuts in order.
pub type Unpacker { list: read CutList, done: Size = 0, at: Int = 0, end: Size = 0 }
  claim @done <= @list.count
  claim if @done < @list.count {
    @at == packing(@list.listed[..@done]).size and @end == end_of(@list.listed[..@done])
  }

pub spec fn Unpacker.remaining(self) -> [Span] { @list.listed[@done..] }

pub Unpacker is Iterator {
  fn next(edit self) -> Span? {
    claim never panics
    claim if result is some(cut) {
      (old self).remaining() == [cut] + @remaining()
    } else {
      (old self).remaining().is_empty() and @remaining().is_empty()
    }

    if @done == @list.count { return none }
    @done += 1
    if @done == @list.count { return @list.last }

    proof is_packed_at(@list.listed[..@list.count - 1], @done - 1)
    spec cut = @list.listed[@done - 1]
    gap = read_number(@list.packed, edit @at, proof_only(cut.start - @end))
    size = read_number(@list.packed, edit @at, proof_only(cut.end - cut.start))
    start = @end + gap
    @end = start + size
    Span { start, end: @end }
  }
}

inline fn read_number(packed: [u8], edit at: Int, expected: ProofOnly<Size>) -> Int {
  proved require appears_at(packed, leb128.encoding(expected), at)
  claim never panics
  claim result == expected and at == old at + leb128.encoding(expected).size

  Int(leb128.read(packed, edit at) else panic("each packed cut has two numbers"))
}

proof fn is_packed_at(cuts: [Span], index: Int) {
  require 0 <= index < cuts.size
  decreases cuts.size
  claim packing(cuts[..index + 1]).is_prefix_of(packing(cuts))

  if index + 1 < cuts.size { is_packed_at(cuts[..cuts.size - 1], index) }
}

pub fn CutList.iter(self) -> Unpacker {
  claim result.remaining() == @listed

  Unpacker { list: self }
}

// Only checks need all of the cuts at once.
pub fn CutList.spans(self) -> List<Span> {
  claim never panics
  claim terminates
  claim result == @listed

  var spans = List<Span>()
  for cut in @iter() { spans.push(cut) }
  spans
}

test "cuts come back as they were added, with touching pieces joined" (
  steps: List<(Bool, u32, u32)>,
) {
  var list = CutList.new(), expected = List<Span>(), end = 0
  for (touches, gap, size) in steps {
    start = if touches { end } else { end + 1 + Int(gap) }
    end = start + 1 + Int(size)
    list.add(Span { start, end })
    whole_start = if touches and expected.pop() is some(last) { last.start } else { start }
    expected.push(Span { start: whole_start, end })
  }

  expect list.spans() == expected
  expect list.count == expected.size and list.removed == expected.sum(cut => cut.size())
}
