import ./silences

test "a list that takes several pieces is whole" {
  var cuts = CutList.new(), expected = "start,end\n", written = List<u8>()
  for start in 1_000_000..1_010_000 by 2 {
    cuts.add(silences.Span { start, end: start + 1 })
    expected.add("{start},{start + 1}\n")
  }

  write_cut_list(cuts, piece => written.extend(piece))
  expect expected.size > 2 * piece_size and written == expected.bytes
}
