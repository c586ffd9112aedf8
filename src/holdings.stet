// Follows what one workstation holds, across its crashes, and remembers what made up its peak.
import ./event { Item }
import ./job { Amount }
import ./protocol { Tick }

pub type Holdings {
  pub readonly held: Map<Item, Amount> = Map(),
  total: Int = 0,
  // What it held at the first moment of its peak, and in which tick.
  pub readonly at_peak: Map<Item, Amount> = Map(),
  pub readonly peak_tick: Tick = 0,
  peak: Int = 0,
  // The items that have come or gone since then. Copying all that's held at each new peak would
  // take quadratic time for a piece with many inputs.
  changed: List<Item> = [],
}
  claim @total == @held.values().sum() and @total <= @peak
  claim @peak == @at_peak.values().sum()
  claim every item: Item { @changed.has(item) or @at_peak.get(item) == @held.get(item) }

pub fn Holdings.new() -> Holdings { Holdings {} }

pub fn Holdings.hold(edit self, at: Tick, item: Item, size: Amount) {
  require not @held.has(item)
  claim every each: Item {
    @held.get(each) == if each == item { size } else { (old @held).get(each) }
  }

  // Only holding more than ever before makes a new peak, which is then all that's held.
  claim if @held.values().sum() > (old @at_peak).values().sum() {
    @at_peak == @held and @peak_tick == at
  } else {
    @keeps_peak_of(old self)
  }

  @held[item] = size
  @total += size
  @changed.push(item)
  if @total <= @peak { return }

  for done, each in @changed {
    invariant every other: Item {
      @changed[done..].has(other) or @at_peak.get(other) == @held.get(other)
    }

    if @held.get(each) is some(amount) {
      @at_peak[each] = amount
    } else {
      @at_peak.swap_remove(each)
    }
  }

  proof permutation_of_equal_maps(@at_peak, @held)
  @changed.clear()
  @peak = @total
  @peak_tick = at
}

pub fn Holdings.free(edit self, item: Item) {
  claim @keeps_peak_of(old self)
  claim every each: Item {
    @held.get(each) == if each == item { none } else { (old @held).get(each) }
  }

  size = @held.swap_remove(item) else panic("only what's held is freed")
  @total -= size
  @changed.push(item)
}

pub fn Holdings.lose_all(edit self) {
  claim @held.is_empty() and @keeps_peak_of(old self)

  for item in @held.keys() { @free(item) }
}

spec fn Holdings.keeps_peak_of(self, earlier: Holdings) -> Bool {
  identical(@at_peak, earlier.at_peak) and @peak_tick == earlier.peak_tick
}
