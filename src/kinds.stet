// The kinds of fabric change.
import ./mill { Change }

// `base` is what every changeover takes, whatever else changes.
pub type Part = base | yarn | width | pattern

// A set of parts. A changeover's kind is the base and whatever changed.
pub data Parts {
  base: Bool = false,
  yarn: Bool = false,
  width: Bool = false,
  pattern: Bool = false,
}

pub fn kind_of(change: Change) -> Parts {
  Parts {
    base: true,
    yarn: change.old_style.yarn != change.new_style.yarn,
    width: change.old_style.width != change.new_style.width,
    pattern: change.old_style.pattern != change.new_style.pattern,
  }
}

// Every set that isn't empty, with the smaller ones first.
pub fn all_sets() -> List<Parts> {
  var sets = List<Parts>()
  for bits in 1..16 {
    sets.push(Parts {
      base: (bits & 1) != 0,
      yarn: (bits & 2) != 0,
      width: (bits & 4) != 0,
      pattern: (bits & 8) != 0,
    })
  }

  sets.sorted_by(parts => parts.list().size)
}

pub fn Parts.has(self, part: Part) -> Bool {
  match part {
    :base => @base
    :yarn => @yarn
    :width => @width
    :pattern => @pattern
  }
}

pub fn Parts.list(self) -> List<Part> { Part.all.filter(part => @has(part)) }

pub fn Parts.includes(self, other: Parts) -> Bool { other.list().all(part => @has(part)) }

pub fn Parts.names(self) -> Text { @list().map(part => part.name).join(" + ") }

// Every kind has the base, so its name leaves that out.
pub fn Parts.kind_name(self) -> Text {
  names = Parts { ..self, base: false }.names()
  if names.is_empty() { "style only" } else { names }
}
