// Follows what one workstation holds, across its crashes, and remembers what made up its peak.
import ./event { Item }
import ./job { Amount }
import ./protocol { Tick }

pub type Holdings {
  pub readonly held: Map<Item, Amount> = Map(),
  total: Int = 0,
  // What it held at the first moment of its peak, and in which tick.
  pub readonly at_peak: Map<Item, Amount> = Map(),
  pub readonly peak_tick: Tick = 0,
  peak: Int = 0,
  // The items that have come or gone since then. Copying all that's held at each new peak would
  // take quadratic time for a piece with many inputs.
  changed: List<Item> = [],
}

pub fn Holdings.new() -> Holdings { Holdings {} }

pub fn Holdings.hold(edit self, at: Tick, item: Item, size: Amount) {
  require not @held.has(item)

  @held[item] = size
  @total += size
  @changed.push(item)
  if @total <= @peak { return }

  for each in @changed {
    if @held.get(each) is some(amount) {
      @at_peak[each] = amount
    } else {
      @at_peak.swap_remove(each)
    }
  }

  @changed.clear()
  @peak = @total
  @peak_tick = at
}

pub fn Holdings.free(edit self, item: Item) {
  size = @held.swap_remove(item) else panic("only what's held is freed")
  @total -= size
  @changed.push(item)
}

pub fn Holdings.lose_all(edit self) {
  for item in @held.keys() { @free(item) }
}
