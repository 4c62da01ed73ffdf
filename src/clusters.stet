// Groups things by where they are, so that those near a place are found without a look at the rest.
import ./geometry { Bounds }
import ./hulls { Hull, Touch, are_apart }

// A thing's number, and where it is.
pub data Member { index: Size, hull: Hull }

// `first` is the least index of any member. A cluster with no halves is that member alone.
pub type Cluster { first: Size, hull: Hull, halves: List<Cluster> }

pub spec fn Cluster.has(self, member: Member) -> Bool {
  @first <= member.index
    and @hull.encloses(member.hull)
    and if @halves is [lower, upper] {
      lower.has(member) or upper.has(member)
    } else {
      @first == member.index
    }
}

pub fn Cluster.of(take members: List<Member>) -> Cluster {
  require members.size > 0
  claim every member in old members { result.has(member) }

  if members is [only] {
    return Cluster { first: only.index, hull: only.hull, halves: [] }
  }

  sort_along_spread(edit members)
  upper = Cluster.of(members.split_off(members.size / 2))
  lower = Cluster.of(members)
  Cluster {
    first: min(lower.first, upper.first),
    hull: lower.hull.joined_to(upper.hull),
    halves: [lower, upper],
  }
}

// Sorts by the middles of the bounds, across or up, whichever way those are further apart.
fn sort_along_spread(edit members: [Member]) {
  require members.size > 0
  claim is_permutation(members, old members)

  spread = Bounds.around(members.map(member => member.hull.bounds.middle()))
  is_wide = spread.right - spread.left >= spread.top - spread.bottom
  members.sort_by_int(member => {
    middle = member.hull.bounds.middle()
    if is_wide { middle.x } else { middle.y }
  })
}

// Returns, in order, the indexes below `end` of the members that may not be apart from `area`.
pub fn Cluster.near(self, area: Hull, touch: Touch, end: Size) -> List<Size> {
  claim every i in 0..result.size {
    result[i] < end and every j in 0..i { result[j] < result[i] }
  }

  claim every member: Member {
    if @has(member) and member.index < end {
      result.has(member.index) or are_apart(area, member.hull, touch)
    }
  }

  var found = List<Size>()
  @add_near(edit found, area, touch, end)
  found.sort_by_int(index => index)
  found.dedup()
  found
}

fn Cluster.add_near(self, edit found: List<Size>, area: Hull, touch: Touch, end: Size) {
  claim every index in old found { found.has(index) }
  claim every index in found { index < end or (old found).has(index) }
  claim every member: Member {
    if @has(member) and member.index < end {
      found.has(member.index) or are_apart(area, member.hull, touch)
    }
  }

  if @first >= end or area.is_apart_from(@hull, touch) { return }
  if @halves is [lower, upper] {
    lower.add_near(edit found, area, touch, end)
    upper.add_near(edit found, area, touch, end)
  } else {
    found.push(@first)
  }
}
