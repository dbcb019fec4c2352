// Reads winning bids back from the auction's pages.
import ./auction { Batching }
import ./ledger { Page }
import ./tiles { Shades, Tile }

pub data Win { round: Int, place: u32, kind: u32, amount: u32 }

fn add_wins(edit wins: List<Win>, page: Page) {
  var read_so_far = List.filled(page.bids.size, 0)
  for entry in page.entries {
    (round, kind) = (entry.round, entry.kind)
    for bid in page.bids[kind][read_so_far[kind]..][..entry.count] {
      wins.push(Win {
        round,
        place: ledger.ticket_of(page.untagged(bid)),
        kind,
        amount: ledger.amount_of(bid),
      })
    }

    read_so_far[kind] += entry.count
  }
}

pub fn run_auction(
  places: [Shades],
  kinds: [Tile],
  batching: Batching = Batching {},
) -> (List<Tile>, List<Win>) {
  var wins = List<Win>()
  tiles = auction.assign(places, kinds, edit wins, add_wins, batching)
  (tiles, wins)
}
