// Puts each of the numbers 0..size in exactly one group. Unlike graph.UnionFind, it can be asked
// without being edited, so checking a note plainly changes nothing.

// A group is known by one of its members, its leader. Only a leader has a list of members.
pub type Groups { pub readonly leaders: List<Size>, members: List<List<Size>> }
  claim @members.size == @leaders.size
  claim every item, leader in @leaders {
    leader < @leaders.size and @leaders[leader] == leader and @members[leader].has(item)
  }
  claim every leader, group in @members {
    every item in group { item < @leaders.size and @leaders[item] == leader }
  }
  claim every group in @members { has_no_repeats(group) }

pub spec fn has_no_repeats(items: [Size]) -> Bool {
  every later in 0..items.size {
    every earlier in 0..later { items[earlier] != items[later] }
  }
}

pub fn Groups.new(size: Size) -> Groups {
  claim result.leaders.size == size
  claim every item, leader in result.leaders { leader == item }

  var groups = Groups { leaders: [], members: [] }
  groups.add(size)
  groups
}

// Adds this many items, each in a group of its own.
pub fn Groups.add(edit self, count: Size) {
  claim @leaders.size == (old @leaders).size + count
  claim every item, leader in @leaders {
    leader == if item < (old @leaders).size { (old @leaders)[item] } else { item }
  }

  first = @leaders.size
  @leaders.append(List.filled_by(count, offset => Size(first + offset)))
  @members.append(List.filled_by(count, offset => List.filled(1, Size(first + offset))))
}

// Whether another item is in this one's group.
pub spec fn Groups.has_company(self, item: Int) -> Bool {
  0 <= item < @leaders.size
    and any other, leader in @leaders { other != item and leader == @leaders[item] }
}

pub fn Groups.is_alone(self, item: Size) -> Bool {
  claim result == not @has_company(item)

  @members[@leaders[item]].size == 1
}

pub fn Groups.are_together(self, items: [Size]) -> Bool {
  items.all(item => @leaders[item] == @leaders[items[0]])
}

// Merges the groups of a and b, and leaves all others as they are.
pub fn Groups.merge(edit self, a: Size, b: Size) {
  require a < @leaders.size, b < @leaders.size
  claim @leaders.size == (old @leaders).size
  claim @leaders[a] == (old @leaders)[a] or @leaders[a] == (old @leaders)[b]
  claim every item, was in old @leaders {
    is_moved = was == (old @leaders)[a] or was == (old @leaders)[b]
    @leaders[item] == if is_moved { @leaders[a] } else { was }
  }

  // Relabeling the smaller group means that no item is relabeled more than log n times.
  var kept = @leaders[a], lost = @leaders[b]
  if kept == lost { return }
  if @members[kept].size < @members[lost].size { swap(edit kept, edit lost) }
  moved = replace(edit @members[lost], [])
  for at, item in moved {
    invariant every other, was in old @leaders {
      @leaders[other] == if moved[..at].has(other) { kept } else { was }
    }

    @leaders[item] = kept
  }

  @members[kept].append(moved)
}

// Whether this item is in the same group as one of the others.
pub spec fn Groups.is_with(self, item: Int, others: [Size]) -> Bool {
  0 <= item < @leaders.size
    and any other in others { other < @leaders.size and @leaders[other] == @leaders[item] }
}

// Merges the groups of all these items, and leaves all others as they are.
pub fn Groups.merge_all(edit self, items: [Size]) {
  claim is_merged(old self, items, self)

  for item in items { @merge(items[0], item) }
}

pub spec fn is_merged(was: Groups, items: [Size], now: Groups) -> Bool {
  now.leaders.size == was.leaders.size
    and (every item in items { item < was.leaders.size })
    and (items.is_empty() or was.is_with(now.leaders[items[0]], items))
    and every item, leader in was.leaders {
      now.leaders[item] == if was.is_with(item, items) { now.leaders[items[0]] } else { leader }
    }
}
