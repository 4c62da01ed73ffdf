// Groups things by where they are, so that those near a place are found without a look at the rest.
import ./geometry { Bounds }
import ./hulls { Hull, Touch, are_apart }

// A thing's number, and where it is.
pub data Member { index: Size, hull: Hull }

// A cluster with no more members than this is quicker to go through than to split.
const few_members = 8

// `first` is the least index of any member. A cluster with no groups is that member alone.
pub type Cluster { first: Size, hull: Hull, groups: List<Cluster> }

pub spec fn Cluster.has(self, member: Member) -> Bool {
  @first <= member.index
    and @hull.encloses(member.hull)
    and if @groups.is_empty() {
      @first == member.index
    } else {
      @groups.any(group => group.has(member))
    }
}

pub fn Cluster.of(take members: List<Member>) -> Cluster {
  require members.size > 0
  claim every member in old members { result.has(member) }

  if members.size <= few_members {
    return Cluster.around(members.map(each => Cluster {
      first: each.index,
      hull: each.hull,
      groups: [],
    }))
  }

  sort_along_spread(edit members)
  upper = members.split_off(members.size / 2)
  Cluster.around([Cluster.of(members), Cluster.of(upper)])
}

fn Cluster.around(take groups: List<Cluster>) -> Cluster {
  require groups.size > 0
  claim every member: Member {
    if any group in old groups { group.has(member) } { result.has(member) }
  }

  var first = groups[0].first, hull = groups[0].hull
  for next in 1..groups.size {
    first = min(first, groups[next].first)
    hull = hull.joined_to(groups[next].hull)
  }

  Cluster { first, hull, groups }
}

// Sorts by the middles of the bounds, across or up, whichever way those are further apart.
fn sort_along_spread(edit members: [Member]) {
  require members.size > 0
  claim is_permutation(members, old members)

  spread = Bounds.around(members.map(member => member.hull.bounds.middle()))
  is_wide = spread.right - spread.left >= spread.top - spread.bottom
  members.sort_by_int(member => {
    middle = member.hull.bounds.middle()
    if is_wide { middle.x } else { middle.y }
  })
}

// Returns, in order, the indexes below `end` of the members that may not be apart from `area`. It
// gives up and returns none if there are more than `most`.
pub fn Cluster.near(self, area: Hull, touch: Touch, end: Size, most: Size) -> List<Size>? {
  claim if result is some(found) {
    every i in 0..found.size {
      found[i] < end and every j in 0..i { found[j] < found[i] }
    }
  }

  claim if result is some(found) { @is_found(found, area, touch, end) }

  var found = List<Size>()
  if not @add_near(edit found, area, touch, end, most) { return none }
  found.sort_by_int(index => index)
  found.dedup()
  found
}

pub spec fn Cluster.is_found(self, found: [Size], area: Hull, touch: Touch, end: Size) -> Bool {
  every member: Member {
    if @has(member) and member.index < end {
      found.has(member.index) or are_apart(area, member.hull, touch)
    }
  }
}

fn Cluster.add_near(
  self,
  edit found: List<Size>,
  area: Hull,
  touch: Touch,
  end: Size,
  most: Size,
) -> Bool {
  claim every index in old found { found.has(index) }
  claim every index in found { index < end or (old found).has(index) }
  claim if result { @is_found(found, area, touch, end) }

  if @first >= end or area.is_apart_from(@hull, touch) { return true }
  if @groups.is_empty() { found.push(@first) }
  for done, group in @groups {
    invariant every each in @groups[..done] { each.is_found(found, area, touch, end) }

    if not group.add_near(edit found, area, touch, end, most) { return false }
  }

  found.size <= most
}
