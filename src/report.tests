import ./silences

test "a list that takes several pieces is whole" {
  var cuts = CutList.new(), expected = "start,end\n", written = List<u8>()
  for start in (1 << 50)..(1 << 50) + 70_000 by 2 {
    cuts.add(silences.Span { start, end: start + 1 })
    expected.add("{start},{start + 1}\n")
  }

  write_cut_list(cuts, piece => written.extend(piece))
  expect expected.size > piece_size and written == expected.bytes
}
