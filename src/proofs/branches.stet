part of branches

// Whether `frame` is at least as like each of a wanted chain's frames as `other` is, where `keys`
// are that chain's.
pub spec fn stands_in(frame: Frame, other: Frame, keys: [FrameKey]) -> Bool {
  (frame.seen_in is :both) == (other.seen_in is :both)
    and (key_of(frame) == key_of(other) or not keys.has(key_of(other)))
}

// Whether a search with these keys counts on this branch for the chain at `at`.
pub spec fn Branch.answers_for(self, at: Int, keys: [FrameKey]) -> Bool {
  are_of_one_size(@chains, @positions, @depth)
    and @positions.has(at)
    and every other in @positions {
      every depth in 0..@depth { stands_in(@chains[other][depth], @chains[at][depth], keys) }
    }
}

pub spec fn are_of_one_size(chains: [Chain], positions: [Size], depth: Int) -> Bool {
  positions.size > 0 and positions[0] < chains.size and every at in positions {
    at < chains.size and depth <= chains[at].size == chains[positions[0]].size
  }
}

// Whether the chains have the same keys from `start` up to the branch's depth.
pub spec fn Branch.agrees_from(self, start: Int) -> Bool {
  0 <= start <= @depth and every at in @positions {
    every depth in start..@depth { key_of(@chains[at][depth]) == key_of(@chains[@first][depth]) }
  }
}

spec fn Branch.is_below(self, chains: [Chain], positions: [Size], depth: Int) -> Bool {
  @chains == chains and @agrees_from(depth + 1) and every at in @positions { positions.has(at) }
}

spec fn Parts.are_of(self, chains: [Chain], positions: [Size], depth: Int) -> Bool {
  (every key, part in @by_key {
    part.is_below(chains, positions, depth)
      and every at in part.positions { key_of(chains[at][depth]) == key }
  })
    and (every version, part in @by_version {
      part.is_below(chains, positions, depth)
        and every at in part.positions { chains[at][depth].seen_in == version }
    })
    and every at in positions {
      depth < chains[at].size
        and (@by_key.get(key_of(chains[at][depth])) is some(part) and part.positions.has(at))
        and (@by_version.get(chains[at][depth].seen_in) is some(other) and other.positions.has(at))
    }
}

proof fn the_parts_answer(branch: Branch, parts: Parts, keys: [FrameKey]) {
  spec (chains, depth) = (branch.chains, branch.depth)

  require parts.are_of(chains, branch.positions, depth)

  claim every at in branch.positions {
    every _, part in parts.by_version {
      if branch.answers_for(at, keys)
          and part.positions.has(at)
          and not keys.has(key_of(chains[at][depth])) {
        part.answers_for(at, keys)
      }
    }
  }

  claim every at in branch.positions {
    every _, part in parts.by_key {
      if branch.answers_for(at, keys) and part.positions.has(at) { part.answers_for(at, keys) }
    }
  } by {
    a_part_answers(branch, part, at, keys)
  }
}

proof fn a_part_answers(branch: Branch, part: Branch, at: Size, keys: [FrameKey]) {
  spec (chains, depth) = (branch.chains, branch.depth)

  require branch.answers_for(at, keys),
    part.is_below(chains, branch.positions, depth),
    part.positions.has(at)
  require every other in part.positions { stands_in(chains[other][depth], chains[at][depth], keys) }

  claim part.answers_for(at, keys)
}
