// Chooses, from all the pairs that could be made, the heaviest set that keeps both providers'
// orders. Leaving an event out costs nothing, which is how omissions are allowed for.

// `arrow` and `beacon` are positions in each provider's events.
pub data Pair { arrow: Size, beacon: Size, weight: Int }

pub fn Pair.precedes(self, other: Pair) -> Bool { @arrow < other.arrow and @beacon < other.beacon }

pub spec fn is_chain(pairs: [Pair]) -> Bool {
  every i in 1..pairs.size { pairs[i - 1].precedes(pairs[i]) }
}

// The heaviest chain that ends with some candidate: its weight, and the candidate before that one.
data Link { total: Int, previous: Size? }

spec fn links_back(links: [Link], candidates: [Pair]) -> Bool {
  links.size <= candidates.size and every at, link in links {
    if link.previous is some(previous) {
      previous < at and candidates[previous].precedes(candidates[at])
    }
  }
}

// The weights have to be positive.
pub fn heaviest(candidates: [Pair]) -> List<Pair> {
  claim is_chain(result)
  claim every pair in result { candidates.has(pair) }

  sorted = candidates.sorted_by(pair => (pair.arrow, -pair.beacon))
  links = best_links(sorted)

  var chosen = List<Pair>(), next: Size? = links.find_max_by(link => link.total)
  while next is some(at) {
    invariant every i in 1..chosen.size { chosen[i].precedes(chosen[i - 1]) }
    invariant if next is some(n) and chosen.last() is some(later) {
      n < sorted.size and sorted[n].precedes(later)
    }

    chosen.push(sorted[at])
    next = links[at].previous
  }

  chosen.reversed()
}

// This is Jacobson and Vo's heaviest increasing subsequence. The candidates come by rising `arrow`
// and then falling `beacon`, so any earlier one with a lower `beacon` also has a lower `arrow`.
fn best_links(candidates: [Pair]) -> List<Link> {
  claim links_back(result, candidates)

  // The ends of the chains that are worth extending. Both `beacon` and `total` rise along it.
  var ends = List<Size>()
  var links = List<Link>()
  for at, pair in candidates {
    place = ends.partition_point(end => candidates[end].precedes(pair))
    link = if place == 0 {
      Link { total: pair.weight, previous: none }
    } else {
      Link { total: links[ends[place - 1]].total + pair.weight, previous: ends[place - 1] }
    }

    links.push(link)

    // A chain that ends no sooner and weighs no more is of no further use.
    while place < ends.size and links[ends[place]].total <= link.total { ends.remove(place) }

    is_beaten = place < ends.size and candidates[ends[place]].beacon == pair.beacon
    if not is_beaten { ends.insert(place, at) }
  }

  links
}
