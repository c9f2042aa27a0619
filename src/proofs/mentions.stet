// Why mentions can compete a group at a time.
part of mentions

// Whether the mentions before this position all end before any of the others begins.
spec fn is_gap(found: [Mention], at: Int) -> Bool {
  0 <= at <= found.size and every i in 0..at {
    every j in at..found.size { found[i].span.end <= found[j].span.start }
  }
}

// Nothing on one side of a gap competes with anything on the other.
proof fn groups_are_apart(found: [Mention], gap: Int, end: Int) {
  require is_gap(found, gap), gap <= end <= found.size
  claim every mention: Mention {
    wins(found[..end], mention) == (wins(found[..gap], mention) or wins(found[gap..end], mention))
  }
}
