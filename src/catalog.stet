// Finds the earthquakes that began near a given time, without looking at all the others.
part of matching

data Listing { position: Size, origin: Moment }

// `sources` is in the order given, and `by_origin` lists each of them, with the earliest first.
pub type Catalog { pub readonly sources: List<Source>, by_origin: List<Listing> }
  claim every j, later in @by_origin {
    every earlier in @by_origin[..j] { earlier.origin <= later.origin }
  }

  claim every listing in @by_origin { listing.position < @sources.size }
  claim every position, source in @sources {
    @by_origin.has(Listing { position, origin: source.origin })
  }

pub fn Catalog.new(take sources: List<Source>) -> Catalog {
  claim identical(result.sources, old sources)

  listings =
    List.filled_by(sources.size, position => Listing { position, origin: sources[position].origin })

  Catalog { sources, by_origin: listings.sorted_by(listing => listing.origin) }
}

// Returns the positions of those that began at most `window` from `origin`, with the lowest first.
fn Catalog.near(self, origin: Moment, window: Window) -> List<Size> {
  claim every position in result { position < @sources.size }
  claim every position, source in @sources {
    if (source.origin - origin).abs() <= window { result.has(position) }
  }

  start = @by_origin.partition_point(listing => origin - listing.origin > window)
  end = @by_origin.partition_point(listing => listing.origin - origin <= window)
  @by_origin[start..end].map(listing => listing.position).sorted()
}
