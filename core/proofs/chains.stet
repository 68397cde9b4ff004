// Terms and lemmas that only the proofs of chains use.
part of chains

// The size of the blocks that are listed in `free_blocks[class]`.
spec fn size_of(class: Int) -> Int {
  match class {
    0 => 1
    1 => 2
    2 => 4
    3 => 8
    4 => 16
    else => 32
  }
}

spec fn is_block_size(size: Int) -> Bool { size is 1 | 2 | 4 | 8 | 16 | 32 }

spec fn are_apart(start: Int, size: Int, other_start: Int, other_size: Int) -> Bool {
  size == 0 or other_size == 0 or start + size <= other_start or other_start + other_size <= start
}

spec fn Chain.is_sound(self, blocks: Int, long: Int) -> Bool {
  (@number == 0) == (@made_at == 0)
    and @size <= @block_size
    and if @is_long {
      @block_size == 0 and @start < long
    } else {
      (@block_size == 0 or is_block_size(@block_size)) and @start + @block_size <= blocks
    }
}

spec fn Chain.is_apart_from(self, other: Chain) -> Bool {
  are_apart(@start, @block_size, other.start, other.block_size)
    and not (@is_long and other.is_long and @start == other.start)
}

// What `older` returns, for any id.
spec fn Chains.replaced(self, id: Int) -> [Version] {
  chain = @chains.get(id) else return []
  if chain.is_long {
    if chain.start < @long.size { @long[chain.start].older } else { [] }
  } else {
    if chain.start + chain.size <= @blocks.size {
      @blocks[chain.start..chain.start + chain.size]
    } else {
      []
    }
  }
}

spec fn Chains.has_same_head(self, id: Int, before: Chains) -> Bool {
  @chains.get(id) is some(now)
    and before.chains.get(id) is some(was)
    and now.made_at == was.made_at
    and now.number == was.number
    and now.place == was.place
    and now.head == was.head
}

spec fn Chains.has_same_others(self, id: Int, before: Chains) -> Bool {
  @chains.size == before.chains.size and every other in 0..@chains.size {
    other == id
      or @chains[other] == before.chains[other] and @replaced(other) == before.replaced(other)
  }
}

// Whether this chain has at most been moved, and the others are as they were.
spec fn Chains.has_same_versions(self, id: Int, before: Chains) -> Bool {
  @has_same_others(id, before)
    and @has_same_head(id, before)
    and @replaced(id) == before.replaced(id)
}

spec fn is_rising(versions: [Version]) -> Bool {
  every j, second in versions {
    every i, first in versions { i >= j or first.made_at < second.made_at }
  }
}

spec fn is_in_order(versions: [Version], latest: Int) -> Bool {
  opaque
  every j, version in versions {
    0 < version.made_at < latest and every i in 0..j { versions[i].made_at < version.made_at }
  }
}

spec fn place_in(versions: [Version], made_at: Int) -> Place? {
  opaque
  found = try versions.first_where(version => version.made_at == made_at and not version.is_removed)

  Place { stored: found.stored() }
}

spec fn lacks_only(after: [Version], before: [Version], made_at: Int) -> Bool {
  every moment: Int {
    place_in(after, moment) == if moment == made_at { none } else { place_in(before, moment) }
  }
}

proof fn finding(versions: [Version], latest: Int) {
  require is_in_order(versions, latest)
  claim is_rising(versions)
  claim every version in versions {
    0 < version.made_at < latest
      and place_in(versions, version.made_at)
        == if version.is_removed { none } else { some(Place { stored: version.stored() }) }
  }

  claim every moment: Int {
    place_in(versions, moment) is none or any version in versions { version.made_at == moment }
  }
}

proof fn appending(versions: [Version], last: Version, latest: Int) {
  require is_in_order(versions, last.made_at), 0 < last.made_at < latest, not last.is_removed
  claim is_in_order(versions + [last], latest)
  claim every moment: Int {
    place_in(versions + [last], moment)
      == if moment == last.made_at {
        some(Place { stored: last.stored() })
      } else {
        place_in(versions, moment)
      }
  }
}

proof fn closing_gap(versions: [Version], at: Int, latest: Int) {
  require is_in_order(versions, latest), 0 <= at < versions.size
  claim is_in_order(versions.without(at), latest)
  claim lacks_only(versions.without(at), versions, versions[at].made_at)
}

proof fn marking(versions: [Version], at: Int, latest: Int) {
  require is_in_order(versions, latest), 0 <= at < versions.size

  spec marked = versions.with_item_at(at, Version { ..versions[at], is_removed: true })
  claim is_in_order(marked, latest) and lacks_only(marked, versions, versions[at].made_at)
}

proof fn compacting(versions: [Version], latest: Int) {
  require is_in_order(versions, latest)

  spec left = versions.filter(version => not version.is_removed)
  claim is_in_order(left, latest)
  claim every moment: Int { place_in(left, moment) == place_in(versions, moment) }
}

proof fn counting(versions: [Version], moment: Int) {
  require is_rising(versions)
  claim every at, version in versions {
    (version.made_at <= moment) == (at < versions.count(each => each.made_at <= moment))
  }
}
