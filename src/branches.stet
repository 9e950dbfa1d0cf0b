// Arranges one version's chains in a tree, by one frame after another from the innermost.
//
// Each chain of a branch is in two of its parts: one for the key of its next frame, and one for the
// versions that have that frame. A search enters the parts for its own chain's keys. It meets all
// other chains in the second kind, since only their versions say how alike such frames are.
import ./similarity { Chain, Frame }

// What a frame has to share with another to be the same function, or one that moved. A function
// that both versions have hasn't moved, so its short name doesn't matter.
pub type Key = function(Frame) | short_name(Size)

pub fn key_of(frame: Frame) -> Key {
  if frame.seen_in is :both { :function(frame) } else { :short_name(frame.short_name) }
}

// Chains of one size, whose first `depth` frames have been told apart.
pub type Branch {
  pub readonly positions: List<Size>,  // In order.
  pub readonly depth: Size,
  parts: Box<Parts>? = none,
}

data Parts { by_key: Map<Key, Branch>, by_version: List<Branch> }

// It's as quick to score this many chains as to split them.
const few = 8

pub fn Branch.new(chains: [Chain], positions: [Size], depth: Size = 0) -> Branch {
  if depth == chains[positions[0]].size or positions.size <= few {
    return Branch { positions: copy positions, depth }
  }

  with_key = positions.group_by(at => key_of(chains[at][depth]))
  if with_key.size == 1 { return Branch.new(chains, positions, depth + 1) }

  var by_key = Map<Key, Branch>(), by_version = List<Branch>()
  by_key.reserve(with_key.size)
  for key, part in with_key { by_key[key] = Branch.new(chains, part, depth + 1) }
  for _, part in positions.group_by(at => chains[at][depth].seen_in) {
    by_version.push(Branch.new(chains, part, depth + 1))
  }

  Branch { positions: copy positions, depth, parts: Box.of(Parts { by_key, by_version }) }
}

// The parts to search for a chain whose frames have these keys, unless the branch isn't split.
pub fn Branch.parts_for(self, keys: [Key]) -> List<read Branch>? {
  parts = try @parts
  keys.filter_map(key => parts.by_key.get(key)) + parts.by_version.map(part => part)
}
