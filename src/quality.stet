// When the cloth on a loom counts as good.
import ./periods { Minute, Period, Timeline, covers }

// What quality said about one style on one loom, in any order.
pub data Verdicts { approvals: List<Minute> = [], rejections: List<Minute> = [] }

// Cloth is good from an approval until a rejection. In a tie, the rejection stands.
pub spec fn Verdicts.is_good(self, since: Int, minute: Int) -> Bool {
  any approval in @approvals {
    since <= approval <= minute
      and every rejection in @rejections { rejection < approval or rejection > minute }
  }
}

// The window's minutes of good cloth. An approval from before the window doesn't count.
pub fn Verdicts.good_time(self, window: Period) -> Timeline {
  claim every minute: Int {
    result.has(minute) == (minute < window.end and @is_good(window.start, minute))
  }

  Timeline(@approvals
    .filter(at => window.has(at))
    .map(at => @until_rejected(Period { start: at, end: window.end })))
}

pub fn Verdicts.has_any_in(self, window: Period) -> Bool {
  @approvals.any(at => window.has(at)) or @rejections.any(at => window.has(at))
}

pub fn Verdicts.first_approval_in(self, window: Period) -> Minute? {
  @approvals.filter(at => window.has(at)).min()
}

pub fn Verdicts.last_approval_in(self, window: Period) -> Minute? {
  @approvals.filter(at => window.has(at)).max()
}

fn Verdicts.until_rejected(self, window: Period) -> Period {
  claim result.start == window.start and result.end <= window.end
  claim result.end == window.end or @rejections.has(result.end)
  claim every rejection in @rejections { not result.has(rejection) }

  Period { ..window, end: @rejections.filter(at => window.has(at)).min() else window.end }
}
