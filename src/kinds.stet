// The kinds of fabric change.
import ./mill { Change, Style }

// `base` is what every changeover takes, whatever else changes.
pub type Part = base | yarn | width | pattern

// A set of parts. A changeover's kind is the base and whatever changed.
pub data Parts {
  base: Bool = false,
  yarn: Bool = false,
  width: Bool = false,
  pattern: Bool = false,
}

pub fn kind_of(change: Change) -> Parts { kind_between(change.old_style, change.new_style) }

pub fn kind_between(old_style: Style, new_style: Style) -> Parts {
  Parts {
    base: true,
    yarn: old_style.yarn != new_style.yarn,
    width: old_style.width != new_style.width,
    pattern: old_style.pattern != new_style.pattern,
  }
}

// Every set that isn't empty, with the smaller ones first.
pub fn all_sets() -> List<Parts> {
  claim every parts: Parts { result.has(parts) == (parts.count() > 0) }

  sets = List.filled_by(15, at => {
    bits = at + 1
    Parts {
      base: bits % 2 == 1,
      yarn: bits / 2 % 2 == 1,
      width: bits / 4 % 2 == 1,
      pattern: bits / 8 == 1,
    }
  })

  sets.sorted_by(parts => parts.list().size)
}

pub fn Parts.has(self, part: Part) -> Bool {
  match part {
    :base => @base
    :yarn => @yarn
    :width => @width
    :pattern => @pattern
  }
}

pub fn Parts.list(self) -> List<Part> { Part.all.filter(part => @has(part)) }

pub spec fn Parts.count(self) -> Int { Int(@base) + Int(@yarn) + Int(@width) + Int(@pattern) }

pub spec fn Parts.without(self, other: Parts) -> Parts {
  Parts {
    base: @base and not other.base,
    yarn: @yarn and not other.yarn,
    width: @width and not other.width,
    pattern: @pattern and not other.pattern,
  }
}

pub fn Parts.includes(self, other: Parts) -> Bool {
  claim result == (other.without(self).count() == 0)

  other.list().all(part => @has(part))
}

pub fn Parts.names(self) -> Text { @list().map(part => part.name).join(" + ") }

// Every kind has the base, so its name leaves that out.
pub fn Parts.kind_name(self) -> Text {
  names = Parts { ..self, base: false }.names()
  if names.is_empty() { "style only" } else { names }
}
