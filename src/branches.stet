// Arranges one version's chains in a tree, by one frame after another from the innermost.
//
// Each chain of a branch is in two of its parts: one for the key of its next frame, and one for the
// versions that have that frame. A search enters the parts for its own chain's keys. It meets all
// other chains in the second kind, since only their versions say how alike such frames are.
part proofs/branches

import ./similarity { Chain, Frame, SeenIn }

// What a frame has to share with another to be the same function, or one that moved. A function
// that both versions have hasn't moved, so its short name doesn't matter.
pub type FrameKey = function(Frame) | short_name(Size)

pub fn key_of(frame: Frame) -> FrameKey {
  if frame.seen_in is :both { :function(frame) } else { :short_name(frame.short_name) }
}

// Chains of one size, whose first `depth` frames have been told apart.
pub type Branch {
  pub readonly chains: ProofOnly<List<Chain>>,
  pub readonly positions: List<Size>,
  pub readonly first: Size,  // The earliest of them.
  pub readonly depth: Size,
  parts: Box<Parts>? = none,
}
  claim are_of_one_size(@chains, @positions, @depth)
  claim @positions.has(@first) and every at in @positions { @first <= at }
  claim if @parts is some(parts) { parts.are_of(@chains, @positions, @depth) }

data Parts { by_key: Map<FrameKey, Branch>, by_version: Map<SeenIn, Branch> }

// It's as quick to score this many chains as to split them.
const few = 8

// `positions` are places in `chains`.
pub fn Branch.new(chains: [Chain], positions: [Size], depth: Size = 0) -> Branch {
  proved require are_of_one_size(chains, positions, depth)
  claim result.chains == chains and result.positions == positions and result.agrees_from(depth)

  first = positions.min() else panic("a branch has a chain")
  if depth == chains[first].size or positions.size <= few {
    return Branch { chains: proof_only(chains), positions: copy positions, first, depth }
  }

  with_key = positions.group_by(at => key_of(chains[at][depth]))
  if with_key.size == 1 { return Branch.new(chains, positions, depth + 1) }

  in_version = positions.group_by(at => chains[at][depth].seen_in)
  prove every at in positions {
    with_key.get(key_of(chains[at][depth])) is some(group) and group.has(at)
  }

  prove every at in positions {
    in_version.get(chains[at][depth].seen_in) is some(group) and group.has(at)
  }

  by_key = branches_of(chains, with_key, depth + 1)
  by_version = branches_of(chains, in_version, depth + 1)
  prove every key, part in by_key {
    part.is_below(chains, positions, depth)
      and every at in part.positions { key_of(chains[at][depth]) == key }
  }

  prove every version, part in by_version {
    part.is_below(chains, positions, depth)
      and every at in part.positions { chains[at][depth].seen_in == version }
  }

  prove every at in positions { depth < chains[at].size }

  prove Parts { by_key, by_version }.are_of(chains, positions, depth)
  parts = Box.of(Parts { by_key, by_version })
  Branch { chains: proof_only(chains), positions: copy positions, first, depth, parts }
}

fn branches_of<K: Key + Copy>(
  chains: [Chain],
  groups: Map<K, List<Size>>,
  depth: Size,
) -> Map<K, Branch> {
  proved require every _, group in groups { are_of_one_size(chains, group, depth) }
  claim every key, _ in groups { result.has(key) }
  claim every key, branch in result {
    groups.get(key) == branch.positions and branch.chains == chains and branch.agrees_from(depth)
  }

  var branches = Map<K, Branch>()
  branches.reserve(groups.size)
  for key, group in groups { branches[key] = Branch.new(chains, group, depth) }

  branches
}

// The parts to search for a chain whose frames have these keys, unless the branch isn't split.
pub fn Branch.parts_for(self, keys: [FrameKey]) -> List<read Branch>? {
  claim if result is some(found) {
    (every part in found { part.chains == @chains }) and every at in @positions {
      if @answers_for(at, keys) {
        any part in found { part.answers_for(at, keys) }
      }
    }
  }

  parts = try @parts
  proof the_parts_answer(self, parts, keys)
  of_keys: List<read Branch> = keys.filter_map(key => parts.by_key.get(key))
  of_versions: List<read Branch> = SeenIn.all.filter_map(version => parts.by_version.get(version))
  prove every key in keys {
    if parts.by_key.get(key) is some(part) {
      any other in of_keys { identical(other, part) }
    }
  }

  prove every _, part in parts.by_version {
    any other in of_versions { identical(other, part) }
  }

  of_keys + of_versions
}
