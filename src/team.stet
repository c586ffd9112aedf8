// Chooses the helpers for a calculation, and divides its rows among them.
import ./job { Amount, StationId }

pub type RowCount = Int where 0 <= it <= 1_000_000_000_000

// How many of the calculation's rows a workstation is believed to have room for.
pub data Offer { station: StationId, room: RowCount }

// A helper's rows, from `first` up to but not including `end`.
pub data Share { helper: StationId, first: RowCount, end: RowCount }

pub fn Share.rows(self) -> Int { @end - @first }

// The share's part of the work on a piece that has `all_rows`, rounded up.
pub fn Share.part_of(self, work: Int, all_rows: Amount) -> Int {
  work.mul_div(@rows(), all_rows, :ceiling) else panic("a fraction of an Int fits")
}

pub spec fn covers_once(shares: [Share], rows: Int) -> Bool {
  every row: Int {
    shares.count(share => share.first <= row < share.end) == if 0 <= row < rows { 1 } else { 0 }
  }
}

// Shares the rows among the `wanted` roomiest workstations, or more if it takes more to hold them.
pub fn choose(rows: Amount, offers: [Offer], wanted: Int) -> List<Share>? {
  claim (result is none) == (offers.sum(offer => offer.room) < rows)
  claim if result is some(shares) { covers_once(shares, rows) }
  claim if result is some(shares) {
    every share in shares {
      any offer in offers {
        offer.station == share.helper and 0 < share.rows() <= offer.room
      }
    }
  }

  spec ranked = roomiest_first(offers)
  claim if result is some(shares) {
    any size in 1..=offers.size {
      is_team_size(size, ranked, rows, wanted) and is_fair(shares, ranked[..size], rows)
    }
  }

  roomiest = roomiest_first(offers)
  var size = 0, room = 0
  while size < roomiest.size and (size < wanted or room < rows) {
    invariant size == 0 or size <= wanted or room_of(roomiest[..size - 1]) < rows

    room += roomiest[size].room
    size += 1
  }

  if room < rows { return none }
  parts = split(rows, roomiest[..size], room)
  shares = parts.filter(share => share.first < share.end)
  prove is_team_size(size, ranked, rows, wanted)
  proof dropping_empty_is_fair(parts, roomiest[..size], rows)
  prove is_fair(shares, ranked[..size], rows)
  shares
}

fn roomiest_first(offers: [Offer]) -> List<Offer> {
  claim is_permutation(result, offers)
  claim every at in 1..result.size { result[at - 1].room >= result[at].room }

  offers.sorted_by(offer => -offer.room)
}

// Rounds the boundaries and not the sizes, so that no rows are left over.
fn split(rows: Amount, offers: [Offer], total_room: Int) -> List<Share> {
  proved require total_room == offers.sum(offer => offer.room) and rows <= total_room
  claim covers_once(result, rows)
  claim result.size == offers.size
  claim every at, share in result { is_in_proportion(share, offers[at], rows, total_room) }

  var shares = List<Share>(), room_so_far = 0, first: RowCount = 0
  for at, offer in offers {
    invariant room_so_far == offers[..at].sum(each => each.room)
    invariant first * total_room <= rows * room_so_far < (first + 1) * total_room
    invariant shares.size == at and covers_once(shares, first)
    invariant every i, share in shares { is_in_proportion(share, offers[i], rows, total_room) }

    room_so_far += offer.room
    end = rows.mul_div(room_so_far, total_room, :floor) else panic("a fraction of an Int fits")
    shares.push(Share { helper: offer.station, first, end })
    first = end
  }

  shares
}

spec fn room_of(offers: [Offer]) -> Int { offers.sum(offer => offer.room) }

// The first `size` offers are as many as are wanted and needed, and no more.
spec fn is_team_size(size: Int, offers: [Offer], rows: Int, wanted: Int) -> Bool {
  1 <= size <= offers.size
    and size >= min(wanted, offers.size)
    and room_of(offers[..size]) >= rows
    and (size <= wanted or room_of(offers[..size - 1]) < rows)
}

// Each share is in proportion to a member's room, and only a member that's due less than a row can
// be left without one.
spec fn is_fair(shares: [Share], team: [Offer], rows: Int) -> Bool {
  total = room_of(team)
  shares.all(share => team.any(offer => is_in_proportion(share, offer, rows, total)))
    and team.all(offer => {
      rows * offer.room < total or shares.any(share => is_in_proportion(share, offer, rows, total))
    })
}

// The share fits the offer, and is less than a row away from `rows * offer.room / total_room`.
spec fn is_in_proportion(share: Share, offer: Offer, rows: Int, total_room: Int) -> Bool {
  size = share.end - share.first
  share.helper == offer.station
    and 0 <= size <= offer.room
    and (size - 1) * total_room < rows * offer.room < (size + 1) * total_room
}

proof fn dropping_empty_is_fair(parts: [Share], team: [Offer], rows: Int) {
  require parts.size == team.size
  require every at, part in parts { is_in_proportion(part, team[at], rows, room_of(team)) }
  claim is_fair(parts.filter(share => share.first < share.end), team, rows)
}
