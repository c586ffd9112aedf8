// A network that loses some messages, and delays the rest by different amounts.
import random
import ./job { Amount }
import ./protocol { Envelope, Tick }

pub type Percent = Int where 0 <= it <= 100

// `serial` orders the messages that arrive in the same tick.
data Flight { arrives: Tick, serial: Int, envelope: Envelope }

pub type Network {
  loss: Percent,
  max_delay: Amount,
  rng: random.Rng,
  in_flight: Heap<Flight> = Heap(),
  pub readonly sent: Int = 0,
  pub readonly lost: Int = 0,
}

pub fn Network.new(loss: Percent, max_delay: Amount, seed: u64) -> Network {
  Network { loss, max_delay, rng: random.new(seed) }
}

// Returns false if the message is lost.
pub fn Network.send(edit self, now: Tick, envelope: Envelope) -> Bool {
  @sent += 1
  if @rng.below(100) < @loss {
    @lost += 1
    return false
  }

  arrives = now + @rng.between(1, @max_delay)
  @in_flight.push(Flight { arrives, serial: @sent, envelope }, lands_before)
  true
}

pub fn Network.next_arrival(self) -> Tick? { @in_flight.peek()?.arrives }

// Returns a message that has arrived by `now`, if there is one.
pub fn Network.deliver(edit self, now: Tick) -> Envelope? {
  if (try @next_arrival()) > now { return none }
  @in_flight.pop(lands_before)?.envelope
}

fn lands_before(a: Flight, b: Flight) -> Bool { (a.arrives, a.serial) < (b.arrives, b.serial) }
