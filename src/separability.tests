import ./helpers { kind }

fn groups(seen: [Str]) -> Text {
  finest_groups(seen.map(kind)).map(parts => parts.names()).join(", ")
}

test "parts that varied freely have costs of their own" {
  expect groups(["y", "w", "p", "yw"]) == "base, yarn, width, pattern"
}

test "parts that only occurred together share one cost" {
  expect groups(["", "yw", "p", "ywp"]) == "base, pattern, yarn + width"
}

test "a part that changed every time can't be told from the base" {
  expect groups(["p", "yp"]) == "yarn, base + pattern"
}

test "parts can be tangled though no two always occur together" {
  expect groups(["y", "w"]) == "base + yarn, base + width"
  expect groups(["", "yp", "wp"]) == "base, yarn + pattern, width + pattern"
  expect groups(["yw", "yp", "wp"])
    == "base + yarn + width, base + yarn + pattern, base + width + pattern"
}

expect groups([]) == ""

// By Gaussian elimination, in whole numbers.
fn rank(sets: [Parts]) -> Int {
  var rows = sets.map(set => [Int(set.base), Int(set.yarn), Int(set.width), Int(set.pattern)])
  var found = 0
  for column in 0..4 {
    at = rows.find_where(row => row[column] != 0) else continue
    pivot = rows.remove(at)
    found += 1
    for edit row in rows {
      factor = row[column]
      for i in 0..4 { row[i] = row[i] * pivot[column] - pivot[i] * factor }
    }
  }

  found
}

test "agrees with linear algebra, for every history that there could be" {
  all_kinds = ["", "y", "w", "p", "yw", "yp", "wp", "ywp"].map(kind)
  for history in 0..256 {
    var seen = List<Parts>()
    for at, each in all_kinds {
      if ((history >> at) & 1) == 1 { seen.push(each) }
    }

    for parts in kinds.all_sets() {
      expect is_determined(parts, seen) == (rank(seen + [parts]) == rank(seen))
    }

    found = finest_groups(seen)
    for part in Part.all {
      expect found.any(group => group.has(part)) == seen.any(each => each.has(part))
    }
  }
}
