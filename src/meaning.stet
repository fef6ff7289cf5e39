// What the definitions mean, in terms of listings. This knows nothing of the rules of inference, so
// it's the standard that they're held to.
import ./definitions { Definitions }
import ./inference { Fact }
import ./terms { RelationId, TermId, Terms }

pub type Listing = u32

// One way that the market could be: its listings, their categories and how they're related.
pub spec data World {
  listings: List<Listing>,
  labels: List<(Listing, TermId)>,
  links: List<(Listing, RelationId, Listing)>,
}

pub spec fn fits(terms: Terms, world: World, listing: Listing, kind: TermId) -> Bool {
  decreases Int(kind)

  match terms.get(kind) {
    some(:anything) => true
    some(:nothing) => false
    some(:category(_)) | none => world.labels.has((listing, kind))
    some(:both(left, right)) =>
      fits(terms, world, listing, left) and fits(terms, world, listing, right)
    some(:related(relation, part)) => any other in world.listings {
      world.links.has((listing, relation, other)) and fits(terms, world, other, part)
    }
  }
}

pub spec fn is_true(terms: Terms, world: World, fact: Fact) -> Bool {
  match fact {
    :under(subject, kind) => every listing in world.listings {
      if fits(terms, world, listing, subject) { fits(terms, world, listing, kind) }
    }
    :link(subject, relation, target) => every listing in world.listings {
      if fits(terms, world, listing, subject) {
        any other in world.listings {
          world.links.has((listing, relation, other)) and fits(terms, world, other, target)
        }
      }
    }
    :impossible(subject) => every listing in world.listings {
      not fits(terms, world, listing, subject)
    }
  }
}

pub spec fn keeps_inclusions(stated: Definitions, world: World) -> Bool {
  every rule, _ in stated.inclusions {
    is_true(stated.terms, world, :under(rule.narrow, rule.broad))
  }
}

pub spec fn keeps_exclusions(stated: Definitions, world: World) -> Bool {
  every first in stated.exclusions {
    every second in stated.exclusions {
      every listing in world.listings {
        if first.line == second.line and first.kind != second.kind {
          not (fits(stated.terms, world, listing, first.kind)
            and fits(stated.terms, world, listing, second.kind))
        }
      }
    }
  }
}

pub spec fn keeps_implications(stated: Definitions, world: World) -> Bool {
  every rule, _ in stated.implications {
    every from in world.listings {
      every to in world.listings {
        if world.links.has((from, rule.narrow, to)) { world.links.has((from, rule.broad, to)) }
      }
    }
  }
}

pub spec fn keeps_chains(stated: Definitions, world: World) -> Bool {
  every chain, _ in stated.chains {
    every from in world.listings {
      every middle in world.listings {
        every to in world.listings {
          if world.links.has((from, chain.first, middle))
              and world.links.has((middle, chain.second, to)) {
            world.links.has((from, chain.whole, to))
          }
        }
      }
    }
  }
}

pub spec fn satisfies(stated: Definitions, world: World) -> Bool {
  keeps_inclusions(stated, world)
    and keeps_exclusions(stated, world)
    and keeps_implications(stated, world)
    and keeps_chains(stated, world)
}

// A fact follows if it's true however the market turns out, as long as the definitions hold. So
// nothing follows from what the definitions leave unsaid.
pub spec fn follows(stated: Definitions, fact: Fact) -> Bool {
  every world: World {
    if satisfies(stated, world) { is_true(stated.terms, world, fact) }
  }
}
