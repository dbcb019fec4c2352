// Why a remembered quote gives the bid that a fresh choice would.
part of desk

proof fn held_quote_is_fresh(quotes: [Quote], terms: Terms, quote: Quote, ticket: Ticket) {
  require are_sound(quotes, terms), quote.holds(terms.market)
  require quotes.get(ticket & terms.palette.tag_mask()) == quote
    or quotes.get(terms.palette.index_for(ticket)) == quote
  claim terms.offer(ticket) == (quote.kind(), quote.limit() + terms.epsilon)

  index = terms.palette.index_for(ticket)
  prove quotes.get(index) == quote
}

proof fn one_more_bidder(terms: Terms, bidders: [Ticket], at: Int) {
  require 0 <= at < bidders.size
  claim every kind in 0..lanes {
    (chosen, amount) = terms.offer(bidders[at])
    terms.bids_for(kind, bidders[..at + 1])
      == terms.bids_for(kind, bidders[..at])
        + if kind == chosen { [bid_of(u32.of(amount) else 0, bidders[at])] } else { [] }
  }
}

proof fn offer_is_in_range(terms: Terms, kind: Int, ticket: Ticket) {
  require 0 <= kind < lanes, terms.offer(ticket).0 == kind
  claim kind < terms.market.kinds.size
  claim terms.market.prices[kind]
    <= terms.offer(ticket).1 - terms.epsilon
    <= terms.market.lowest_but(kind) + max_cost
}
