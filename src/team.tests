// Returns each share as its helper's position in `rooms`, and its rows.
fn chosen(rows: Amount, rooms: [RowCount], wanted: Int) -> Text? {
  offers = List.filled_by(rooms.size, at => Offer { station: StationId(at), room: rooms[at] })
  shares = try choose(rows, offers, wanted)
  shares.map(share => "{share.helper}:{share.first}..{share.end}").join(" ")
}

test "the roomiest workstations share the rows in proportion to their room" {
  expect chosen(40, [100, 20, 300], 2) == "2:0..30 0:30..40"
  expect chosen(10, [7, 7, 7], 3) == "0:0..3 1:3..6 2:6..10"
}

test "more helpers than were wanted join if the rows need them" {
  expect chosen(12, [3, 4, 5], 1) == "2:0..5 1:5..9 0:9..12"
}

test "nobody joins to do no rows" { expect chosen(1, [5, 5, 0], 9) == "1:0..1" }

test "there's no team without the room" {
  expect chosen(13, [3, 4, 5], 3) is none
  expect chosen(1, [], 1) is none
}

test "the largest sizes don't overflow" {
  most = 1_000_000_000_000
  expect chosen(most, [most, most], 2) == "0:0..{most / 2} 1:{most / 2}..{most}"
}
