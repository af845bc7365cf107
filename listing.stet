// A list of parts that's quick both to read at any position and to make a longer copy of.
//
// It's a short chain of chunks, which longer listings share. Each chunk is at least `growth` times
// as long as the next, so a million parts take at most seven, and are copied about 50 times each.

const growth = 8

// The last chunk, which goes up to position `end`, and those that come before it.
pub type Listing { before: Frozen<Listing>?, parts: List<Int>, end: Int }
  claim @end == size_of(@before) + @parts.size

pub fn size_of(listing: Frozen<Listing>?) -> Int { listing?.end else 0 }

pub spec fn parts_of(listing: Frozen<Listing>?) -> [Int] {
  opaque

  claim result.size == size_of(listing)

  last = listing else return []
  parts_of(last.before) + last.parts
}

// Returns a listing with more parts at its end.
pub fn extended(listing: Frozen<Listing>?, take more: List<Int>) -> Frozen<Listing> {
  claim parts_of(result) == parts_of(listing) + old more

  var before = copy listing, parts = more
  while before is some(last) and last.parts.size / growth < parts.size {
    invariant parts_of(before) + parts == parts_of(listing) + old more

    parts = last.parts + parts
    before = last.before
  }

  Frozen.of(Listing { end: size_of(before) + parts.size, before, parts })
}

// Returns the part at a position, or none if the listing doesn't reach it.
pub fn part_in(listing: Frozen<Listing>?, position: Int) -> Int? {
  claim result == parts_of(listing).get(position)

  if not (0 <= position < size_of(listing)) { return none }

  var chunk: read Listing = (try listing).value
  while position < chunk.end - chunk.parts.size {
    invariant (parts_of(chunk.before) + chunk.parts).is_prefix_of(parts_of(listing))

    chunk = (try chunk.before).value
  }

  chunk.parts[position - (chunk.end - chunk.parts.size)]
}
