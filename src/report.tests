import ./helpers { kind, sample }

test "the tables show averages, errors and what a change was only seen on top of" {
  samples =
    [sample("", 20), sample("yw", 200)] + [100, 110, 120, 130, 140].map(work => sample("y", work))
  found = Plan(samples)
  expect costs_section(found.costs, samples) == """
    Minutes that each change adds
    Change  Seen  Work  Waiting  Trial  Total   ±
    base       7    20        0      0     20  16
    yarn       6   100        0      0    100  17
    width      1    80        0      0     80  17
    Every changeover takes the base. ± is the total's standard error.
    width: only seen on top of yarn, so it may cost more alone.
    pattern: no change of it was measured, so its cost is unknown.

    """
  expect allowances_section(found.rows).lines()[3]
    == "yarn                    average      5   120        0      0    120     120      130"
}

test "a printed cost names all the changes that only occurred together, in every history" {
  all_kinds = ["", "y", "w", "p", "yw", "yp", "wp", "ywp"].map(kind)
  for history in 1..256 {
    var samples = List<Sample>()
    for at, each in all_kinds {
      if ((history >> at) & 1) == 1 { samples.push(Sample { ..sample("", 10 * at), kind: each }) }
    }

    lines = costs_section(Plan(samples).costs, samples).lines()
    rows =
      lines[2..lines.find_where(line => line.starts_with("Every")) else panic("the table ends")]
    for a in Part.all {
      expect rows.any(row => row.contains(a.name)) == samples.any(each => each.kind.has(a))
      for b in Part.all {
        if samples.all(each => each.kind.has(a) == each.kind.has(b)) {
          expect rows.all(row => row.contains(a.name) == row.contains(b.name))
        }
      }
    }
  }
}
