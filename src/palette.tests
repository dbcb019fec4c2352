test "tickets are in the places' order, and lead back to their shades" (
  first: Shades,
  more: List<Shades>,
  most_tag_bits: TagBits,
) {
  places = [first] + more + more
  palette = Palette.of(places, most_tag_bits)
  for place, ticket in palette.tickets() {
    expect ticket >> palette.tag_bits == place
    expect palette.shades[palette.index_of(ticket)] == places[place]
    expect palette.index_of(ticket) != palette.tag_mask()
  }
}
