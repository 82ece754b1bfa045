// Which costs the changeovers that were seen can tell apart.
//
// Suppose that some minutes are added to the costs of some parts and taken from others, and every
// kind that was seen still has the same total. No measurement could notice that shift. So a cost is
// only determined if no such shift changes it.
import ./kinds { Part, Parts }

// The minutes that are added to each part.
data Shift { base: Step, yarn: Step, width: Step, pattern: Step }

// Every unnoticed shift is a combination of ones this small, since their steps are determinants of
// at most three rows of zeros and ones.
type Step = Int where -2 <= it <= 2

fn Shift.effect_on(self, parts: Parts) -> Int {
  (if parts.base { @base } else { 0 })
    + (if parts.yarn { @yarn } else { 0 })
    + (if parts.width { @width } else { 0 })
    + (if parts.pattern { @pattern } else { 0 })
}

// Of any two parts that only ever occurred together, `parts` has both or neither.
pub spec fn keeps_together(parts: Parts, seen: [Parts]) -> Bool {
  every a: Part {
    every b: Part {
      if (every kind in seen { kind.has(a) == kind.has(b) }) { parts.has(a) == parts.has(b) }
    }
  }
}

pub spec fn has_all_occurred(parts: Parts, seen: [Parts]) -> Bool {
  every part: Part {
    if parts.has(part) {
      any kind in seen { kind.has(part) }
    }
  }
}

// Whether the kinds that were seen fix the sum of these parts' costs.
pub fn is_determined(parts: Parts, seen: [Parts]) -> Bool {
  claim if result { keeps_together(parts, seen) }
  claim if result { has_all_occurred(parts, seen) }
  claim if seen.has(parts) { result }
  claim result == is_beyond_doubt(parts, seen)

  proof doubts_if_split(parts, seen)
  proof doubts_if_unseen(parts, seen)
  not all_shifts().any(shift => casts_doubt(shift, parts, seen))
}

fn all_shifts() -> List<Shift> {
  claim every shift: Shift { result.has(shift) }

  shifts = List.filled_by(625, n => Shift {
    base: n / 125 - 2,
    yarn: n / 25 % 5 - 2,
    width: n / 5 % 5 - 2,
    pattern: n % 5 - 2,
  })

  prove every shift: Shift {
    shifts[312 + shift.base * 125 + shift.yarn * 25 + shift.width * 5 + shift.pattern] == shift
  }

  shifts
}

fn casts_doubt(shift: Shift, parts: Parts, seen: [Parts]) -> Bool {
  shift.effect_on(parts) != 0 and seen.all(kind => shift.effect_on(kind) == 0)
}

// The smallest sets of parts whose costs are determined.
pub fn finest_groups(seen: [Parts]) -> List<Parts> {
  claim every group in result {
    keeps_together(group, seen) and has_all_occurred(group, seen)
  }

  claim every kind in seen {
    every part: Part {
      if kind.has(part) {
        any group in result { group.has(part) }
      }
    }
  }

  claim every parts: Parts {
    if stands_alone(parts, seen) { result.has(parts) }
  }

  determined = kinds.all_sets().filter(parts => is_determined(parts, seen))
  prove every parts: Parts {
    determined.has(parts) == (parts.count() > 0 and is_beyond_doubt(parts, seen))
  }

  finest = determined.filter(
    parts => not determined.any(other => other != parts and parts.includes(other))
  )
  prove every parts: Parts {
    if is_finest(parts, seen) { finest.has(parts) }
  }

  prove every kind in seen {
    every part: Part {
      if kind.has(part) {
        any group: Parts { is_finest(group, seen) and group.has(part) }
      }
    }
  } by {
    each_part_has_a_group(kind, seen)
  }

  prove every parts: Parts {
    if stands_alone(parts, seen) { is_finest(parts, seen) }
  } by {
    finest_if_alone(parts, seen)
  }

  finest
}

// These parts only ever occurred together, and two kinds were seen that differ in nothing else.
pub spec fn stands_alone(parts: Parts, seen: [Parts]) -> Bool {
  parts.count() > 0
    and (every kind in seen {
      parts.without(kind).count() == 0 or kind.without(parts) == kind
    })
    and any kind in seen {
      parts.without(kind).count() == 0 and seen.has(kind.without(parts))
    }
}

spec fn is_finest(parts: Parts, seen: [Parts]) -> Bool {
  parts.count() > 0 and is_beyond_doubt(parts, seen) and every other: Parts {
    not (is_smaller(other, parts) and is_beyond_doubt(other, seen))
  }
}

spec fn is_smaller(some_parts: Parts, parts: Parts) -> Bool {
  0 < some_parts.count() < parts.count() and some_parts.without(parts).count() == 0
}

// If a smaller set's cost is determined, so is that of the rest, and each part is in one of the
// two.
proof fn each_part_has_a_group(parts: Parts, seen: [Parts]) {
  require is_beyond_doubt(parts, seen)
  claim every part: Part {
    if parts.has(part) {
      any group: Parts { is_finest(group, seen) and group.has(part) }
    }
  }

  decreases parts.count()

  prove every other: Parts {
    if is_smaller(other, parts) and is_beyond_doubt(other, seen) {
      every part: Part {
        if parts.has(part) {
          any group: Parts { is_finest(group, seen) and group.has(part) }
        }
      }
    }
  } by {
    each_part_has_a_group(other, seen)
    each_part_has_a_group(parts.without(other), seen)
  }
}

proof fn finest_if_alone(parts: Parts, seen: [Parts]) {
  require stands_alone(parts, seen)
  claim is_finest(parts, seen)

  prove every other: Parts {
    if is_smaller(other, parts) { not is_beyond_doubt(other, seen) }
  } by {
    doubts_if_split(other, seen)
  }
}

spec fn is_beyond_doubt(parts: Parts, seen: [Parts]) -> Bool {
  every shift: Shift { is_harmless(shift, parts, seen) }
}

spec fn is_harmless(shift: Shift, parts: Parts, seen: [Parts]) -> Bool {
  shift.effect_on(parts) == 0 or any kind in seen { shift.effect_on(kind) != 0 }
}

// A minute could move unnoticed between two parts that only occurred together.
proof fn doubts_if_split(parts: Parts, seen: [Parts]) {
  claim if is_beyond_doubt(parts, seen) { keeps_together(parts, seen) }

  if is_beyond_doubt(parts, seen) {
    prove every a: Part {
      every b: Part { is_harmless(one_minute(a, b), parts, seen) }
    }
  }
}

// A minute could be added unnoticed to a part that never occurred.
proof fn doubts_if_unseen(parts: Parts, seen: [Parts]) {
  claim if is_beyond_doubt(parts, seen) { has_all_occurred(parts, seen) }

  if is_beyond_doubt(parts, seen) {
    prove every part: Part { is_harmless(one_minute(part, none), parts, seen) }
  }
}

spec fn one_minute(gainer: Part, loser: Part?) -> Shift {
  Shift {
    base: Int(gainer == :base) - Int(loser == :base),
    yarn: Int(gainer == :yarn) - Int(loser == :yarn),
    width: Int(gainer == :width) - Int(loser == :width),
    pattern: Int(gainer == :pattern) - Int(loser == :pattern),
  }
}
