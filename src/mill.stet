// What the logs say about the mill.
import ./counters { Counter, Speed }
import ./periods { Minute, Timeline }
import ./quality { Verdicts }

pub type Centimeters = Decimal(2)
pub type Width = Centimeters where it > 0

// Yarns and patterns are only compared, so each has one spelling here.
pub data Style { name: Text, yarn: Text, width: Width, pattern: Text, speed: Speed }

// `at` is when the change was logged, which is only roughly when it was made.
pub data Change { at: Minute, old_style: Style, new_style: Style }

pub fn Change.top_speed(self) -> Speed { max(@old_style.speed, @new_style.speed) }

pub data Loom {
  name: Text,
  counter: Counter,
  changes: List<Change>,
  verdicts: Map<Text, Verdicts>,  // by the style's name
  crew: Timeline,                 // the visits, without their pauses
} where every i in 1..changes.size { changes[i - 1].at < changes[i].at }

pub data Mill {
  looms: List<Loom>,
  closures: Timeline,
  styles: Map<Text, Style> = Map(),  // by the key of the style's name
}

pub spec fn Mill.has_distinct_names(self) -> Bool {
  every j in 0..@looms.size {
    every i in 0..j { @looms[i].name != @looms[j].name }
  }
}

pub fn Loom.verdicts_on(self, style: Style) -> Verdicts {
  @verdicts.get(style.name) else Verdicts {}
}
