// A revision that fits no earthquake follows another of its alert's, which does fit one.
part of matching

// A leader is issued at most this long before or after its follower.
const max_gap = 120s

// A revision that fits an earthquake. `position` is its place among its alert's revisions, and
// `began` is the origin of the earthquake where it's filed.
data Leader { position: Size, issued: Moment, began: Moment } where began <= issued

// These are in the order that they were issued, and then by position.
type Leaders { all: List<Leader> }
  claim every j, later in @all {
    every earlier in @all[..j] {
      (earlier.issued, earlier.position) <= (later.issued, later.position)
    }
  }

fn Leaders.new(leaders: [Leader]) -> Leaders {
  claim every leader in leaders { result.all.has(leader) }
  claim every leader in result.all { leaders.has(leader) }

  Leaders { all: leaders.sorted_by(leader => (leader.issued, leader.position)) }
}

fn Leader.gap(self, issued: Moment) -> Duration { (@issued - issued).abs() }

fn Leader.can_lead(self, issued: Moment) -> Bool { @gap(issued) <= max_gap and @began <= issued }

// Returns the leader for a follower that was issued at this time. An alert can have any number of
// revisions, so this only compares the nearest on each side.
fn Leaders.nearest(self, issued: Moment) -> Leader? {
  claim if result is some(nearest) { @all.has(nearest) and nearest.can_lead(issued) }
  claim every other in @all {
    if other.can_lead(issued) {
      result is some(nearest)
        and (nearest.gap(issued), nearest.position) <= (other.gap(issued), other.position)
    }
  }

  split = @all.partition_point(leader => leader.issued <= issued)

  // The earlier side starts at the lowest position of those that were issued last.
  latest = @all[..split].last()?.issued else issued
  start = @all.partition_point(leader => leader.issued < latest)
  end = @all.partition_point(leader => leader.issued - issued <= max_gap)
  [@all[start..split], @all[split..end]]
    .filter_map(side => side.first_where(leader => leader.can_lead(issued)))
    .min_by(leader => (leader.gap(issued), leader.position))
}

// `own` has the match that each revision gets by its own estimate.
fn with_followers(
  own: [Match],
  revisions: [Estimate],
  sources: [Source],
  criteria: Criteria,
) -> List<Match> {
  proved require own.size == revisions.size
  proved require every at, found in own {
    if found.earthquake is some(index) {
      index < sources.size and revisions[at].fits(sources[index], criteria)
    } else {
      every earthquake in sources { not revisions[at].fits(earthquake, criteria) }
    }
  }

  claim result.size == own.size
  claim every at, found in own {
    if found.earthquake is none {
      follows_the_nearest(at, revisions, result, sources, criteria)
    } else {
      result[at] == found
    }
  }

  leaders = find_leaders(own, revisions, sources)
  matches = List.filled_by(own.size, at => {
    if own[at].earthquake is not none { return own[at] }
    leader = leaders.nearest(revisions[at].issued) else return own[at]
    Match { ..own[at], earthquake: own[leader.position].earthquake }
  })

  prove every at, found in own {
    if found.earthquake is not none { matches[at] == found }
  }

  prove every at, found in own {
    if found.earthquake is none and leaders.nearest(revisions[at].issued) is some(leader) {
      matches[at].earthquake == matches[leader.position].earthquake
        and is_nearest(at, leader.position, revisions, matches, sources, criteria)
    }
  }

  matches
}

fn find_leaders(own: [Match], revisions: [Estimate], sources: [Source]) -> Leaders {
  proved require own.size == revisions.size
  proved require every at, found in own {
    if found.earthquake is some(index) {
      index < sources.size and sources[index].origin <= revisions[at].issued
    }
  }

  claim every leader in result.all {
    leader.position < own.size
      and own[leader.position].earthquake is some(index)
      and leader.issued == revisions[leader.position].issued
      and leader.began == sources[index].origin
  }

  claim every position, found in own {
    if found.earthquake is not none {
      any leader in result.all { leader.position == position }
    }
  }

  var leaders = List<Leader>()
  for position, found in own {
    index = found.earthquake else continue
    leaders.push(Leader {
      position,
      issued: revisions[position].issued,
      began: sources[index].origin,
    })
  }

  Leaders(leaders)
}

// The rest is only for the claims.

spec fn follows_the_nearest(
  at: Size,
  revisions: [Estimate],
  matches: [Match],
  sources: [Source],
  criteria: Criteria,
) -> Bool {
  if matches.get(at)?.earthquake is none {
    return every other in 0..revisions.size {
      gap_to_follow(at, other, revisions, matches, sources, criteria) is none
    }
  }

  any leader in 0..revisions.size {
    is_nearest(at, leader, revisions, matches, sources, criteria)
      and matches[at].earthquake == matches[leader].earthquake
  }
}

spec fn is_nearest(
  at: Int,
  leader: Int,
  revisions: [Estimate],
  matches: [Match],
  sources: [Source],
  criteria: Criteria,
) -> Bool {
  gap_to_follow(at, leader, revisions, matches, sources, criteria) is some(least)
    and every other in 0..revisions.size {
      if gap_to_follow(at, other, revisions, matches, sources, criteria) is some(gap) {
        least < gap or (least == gap and leader <= other)
      }
    }
}

// Returns the time between two revisions, if the one at `at` may follow the one at `leader`.
spec fn gap_to_follow(
  at: Int,
  leader: Int,
  revisions: [Estimate],
  matches: [Match],
  sources: [Source],
  criteria: Criteria,
) -> Duration? {
  issued = try revisions.get(at)?.issued
  followed = try revisions.get(leader)
  earthquake = try sources.get(try matches.get(leader)?.earthquake)
  gap = (followed.issued - issued).abs()
  if followed.fits(earthquake, criteria) and gap <= 120s and earthquake.origin <= issued {
    gap
  } else {
    none
  }
}
