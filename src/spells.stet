// The times for which something was so, such as that a workstation was down.
import ./protocol { Tick }

// It takes in the tick that it began in, and not the one that it ended in.
pub data Spell { began: Tick, ended: Tick? = none }

// They're in order, and only the last can still be open.
pub type Spells { all: List<Spell> = [] }

pub fn Spells.new() -> Spells { Spells {} }

// This does nothing if a spell is open already.
pub fn Spells.begin(edit self, at: Tick) {
  if @all.last() is some(spell) and spell.ended is none { return }
  @all.push(Spell { began: at })
}

pub fn Spells.end(edit self, at: Tick) {
  if edit @all.last() is some(spell) and spell.ended is none { spell.ended = at }
}

pub fn Spells.covers(self, tick: Tick) -> Bool { @count_begun(tick) > @count_ended(tick) }

pub fn Spells.last_beginning(self, by: Tick) -> Tick? { @all[..@count_begun(by)].last()?.began }

pub fn Spells.last_end(self, by: Tick) -> Tick? { @all[..@count_ended(by)].last()?.ended }

// When a spell next begins or ends.
pub fn Spells.next_change(self, after: Tick) -> Tick? {
  spell = try @all.get(@count_ended(after))
  if spell.began > after { spell.began } else { spell.ended }
}

// The spells that hadn't ended before `start`, and began before `end`.
pub fn Spells.between(self, start: Tick, end: Tick) -> [Spell] {
  @all[@count_ended(start - 1)..@count_begun(end - 1)]
}

fn Spells.count_begun(self, by: Tick) -> Int { @all.partition_point(spell => spell.began <= by) }

fn Spells.count_ended(self, by: Tick) -> Int {
  @all.partition_point(spell => spell.ended is some(end) and end <= by)
}
