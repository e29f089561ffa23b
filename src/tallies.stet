// What the votes on an appeal come to. The arithmetic is in share/adjusting.stet.
part of state

// `reader` says which appeal the vote is on.
pub fn vote_of(votes: Votes, reader: Reader, voter_id: Str) -> Vote? {
  claim result?.change == figure_from(votes, reader, voter_id)

  stored = try votes.get((reader.owner, voter_id))
  copy (try stored.read(reader))
}

// Only the panel's votes count, so one is set aside if its voter has since become a rival.
pub fn verdict(votes: Votes, reader: Reader, panel: [Text]) -> Int? {
  claim adjusting.is_verdict(
    result,
    panel.filter_map(id => figure_from(votes, reader, id)),
    panel.size,
  )

  claim if result is some(change) {
    change == 0 or any id in panel { figure_from(votes, reader, id) == change }
  }

  claim if result is some(change) { is_backed(change, votes, reader, panel) }

  adjusting.verdict(panel.filter_map(id => vote_of(votes, reader, id)?.change), panel.size)
}

// What the panel's votes come to at the close, if enough have voted.
pub fn verdict_at_close(votes: Votes, reader: Reader, panel: [Text]) -> Int {
  claim adjusting.is_furthest(
    result,
    panel.filter_map(id => figure_from(votes, reader, id)),
    panel.size,
  )
  claim result == 0 or any id in panel { figure_from(votes, reader, id) == result }

  adjusting.furthest(panel.filter_map(id => vote_of(votes, reader, id)?.change), panel.size)
}

// ## What the claims mean

// Whether more than half of the whole panel voted to go at least this far.
spec fn is_backed(change: Int, votes: Votes, reader: Reader, panel: [Text]) -> Bool {
  figures = panel.filter_map(id => figure_from(votes, reader, id))
  (change <= 0 or 2 * figures.count(vote => vote >= change) > panel.size)
    and (change >= 0 or 2 * figures.count(vote => vote <= change) > panel.size)
}

// The figure in the row that's saved under this appeal and this voter.
pub spec fn figure_from(votes: Votes, reader: Reader, voter_id: Str) -> Int? {
  stored = votes.row((reader.owner, voter_id)) else return none
  stored.read(reader)?.change
}
