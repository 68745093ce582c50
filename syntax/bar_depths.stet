// Works out which bars may close and which may open, so that every bar ends up with a partner.
// A depth is the number of bars that are open at some point.

// No list has more items than this.
pub const most_bars = 1 << 48

// Bars with nothing between them. An absolute value can't be empty, so the ones that close come
// first. They can only close after a value, and only open before one.
pub data Run { size: Size, can_close: Bool, can_open: Bool } where size >= 1

// Every second depth from `low` to `high`.
pub data Depths { low: Size, high: Size } where low <= high and (high - low) % 2 == 0

pub spec fn Depths.has(self, depth: Int) -> Bool {
  @low <= depth <= @high and (depth - @low) % 2 == 0
}

// At this depth, the run can close this many bars and open the rest.
pub spec fn Run.allows(self, depth: Int, closes: Int) -> Bool {
  0 <= closes <= min(depth, @size)
    and (@can_close or closes == 0)
    and (@can_open or closes == @size)
}

// Doing so reaches a depth in `after`.
spec fn Run.leads_to(self, after: Depths, depth: Int, closes: Int) -> Bool {
  @allows(depth, closes) and after.has(depth + @size - 2 * closes)
}

// The fewest and the most bars that the run can close, or none if no number of them will do.
pub fn Run.closings(self, after: Depths, depth: Size) -> (Int, Int)? {
  claim every closes: Int {
    @leads_to(after, depth, closes) == (result is some((low, high)) and low <= closes <= high)
  }

  claim if result is some((low, high)) { low <= high }

  if_all_open = depth + @size
  if (if_all_open - after.low) % 2 != 0 { return none }

  fewest = max((if_all_open - after.high) / 2, if @can_open { 0 } else { @size })
  most = min((if_all_open - after.low) / 2, min(depth, if @can_close { @size } else { 0 }))
  if fewest <= most { (fewest, most) } else { none }
}

// The depths from which the run can reach one in `after`.
pub fn Run.depths_before(self, after: Depths) -> Depths? {
  proved require after.high + @size <= most_bars

  claim every depth: Size {
    (result is some(before) and before.has(depth)) == (@closings(after, depth) is not none)
  }

  if not (@can_close or @can_open) { return none }

  high = if @can_close { after.high + @size } else { after.high - @size }
  low = if not @can_open {
    after.low + @size
  } else {
    max(max(after.low - @size, if @can_close { @size - after.high } else { 0 }), high.floor_mod(2))
  }

  if low <= high { Depths { low, high } } else { none }
}
