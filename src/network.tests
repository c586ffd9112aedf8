import ./job { PieceId }
import ./samples { ash, birch }

test "each message is lost, or arrives once and within the delay, in no set order" {
  loss: Percent = each(0, 30, 100)
  var network = Network(loss, 5, 1), kept = List<PieceId>(), arrived = List<PieceId>()
  for number in 0..1000 {
    piece = PieceId(number)
    if network.send(0, Envelope { from: ash, to: birch, message: :want(piece) }) {
      kept.push(piece)
    }
  }

  expect network.deliver(0) is none
  while network.deliver(5)?.message is some(:want(piece)) { arrived.push(piece) }
  expect arrived.sorted() == kept and network.sent == 1000 and network.lost == 1000 - kept.size
  expect if loss == 30 { 250 < network.lost < 350 } else { network.lost == 10 * loss }
  expect arrived.is_empty() or arrived != kept
}
