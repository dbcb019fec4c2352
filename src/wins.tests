// Reads winning bids back from the auction's pages.
import ./auction { Batching }
import ./ledger { Page }
import ./tiles { Shades, Tile }

pub data Win { round: Int, place: u32, kind: u8, amount: u32 }

pub fn add_wins(edit wins: List<Win>, page: Page) {
  _ = page.fold(0, (_, heading, bid) => {
    (round, kind) = (Int(heading >> 8), u8.wrap(heading))
    wins.push(Win { round, place: u32.wrap(bid), kind, amount: u32(bid >> 32) })
    0
  })
}

pub fn run_auction(
  places: [Shades],
  kinds: [Tile],
  batching: Batching = Batching {},
) -> (List<Tile>, List<Win>) {
  var wins = List<Win>()
  tiles = auction.assign(places, kinds, edit wins, add_wins, batching)
  (tiles, wins)
}
