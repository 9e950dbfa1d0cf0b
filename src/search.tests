import random
import ./similarity { Frame, SeenIn }

// Chains over a few names, so that many of them overlap.
fn random_chain(edit rng: random.Rng) -> Chain {
  List.filled_by(rng.between(1, max_depth), _ => {
    name = rng.below(12)
    Frame { name, short_name: name / 2, seen_in: SeenIn.all[name % 3] }
  })
}

test "the index finds what scoring every chain would" (seed: Int) {
  var rng = random.new(seed)
  chains = List.filled_by(rng.below(20), _ => random_chain(edit rng))
  wanted = random_chain(edit rng)

  var index = Index.new(), best: Match? = none
  for at, chain in chains {
    index.add(chain)
    percent = score(wanted, chain)
    if percent > (best?.percent else threshold - 1) { best = Match { at, percent } }
  }

  expect index.closest(wanted) == best
}
