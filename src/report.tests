import server/scenarios { run_command }

const first_start = 1 << 50

fn print_long_list() -> u8 {
  var cuts = CutList.new()
  for start in first_start..first_start + 70_000 by 2 { cuts.add(Span { start, end: start + 1 }) }
  print_cut_list(cuts) catch _ { return 1 }
  0
}

test "a list that takes several pieces is whole" with scenarios {
  var expected = "start,end\n"
  for start in first_start..first_start + 70_000 by 2 { expected.add("{start},{start + 1}\n") }
  scenarios.run(print_long_list, autostart: false, () => {
    expect expected.size > piece_size and run_command("").stdout == expected
  })
}
