// What the definitions mean, in terms of listings. This knows nothing of the rules of inference, so
// it's the standard that they're held to.
import ./definitions { Chain, Definitions, Exclusion, Implication, Inclusion, LineNumber }
import ./inference { Fact }
import ./terms { RelationId, TermId, Terms }

pub type Listing = u32

// One way that the market could be: its listings, their categories and how they're related.
pub spec data World {
  listings: List<Listing>,
  labels: List<(Listing, TermId)>,
  links: List<(Listing, RelationId, Listing)>,
}

pub spec fn fits(terms: Terms, world: World, listing: Listing, kind: TermId) -> Bool {
  decreases Int(kind)

  match terms.get(kind) {
    some(:anything) => true
    some(:nothing) => false
    some(:category(_)) | none => world.labels.has((listing, kind))
    some(:both(left, right)) =>
      fits(terms, world, listing, left) and fits(terms, world, listing, right)
    some(:related(relation, part)) => any other in world.listings {
      world.links.has((listing, relation, other)) and fits(terms, world, other, part)
    }
  }
}

pub spec fn is_true(terms: Terms, world: World, fact: Fact) -> Bool {
  match fact {
    :under(subject, kind) => every listing in world.listings {
      if fits(terms, world, listing, subject) { fits(terms, world, listing, kind) }
    }
    :link(subject, relation, target) => every listing in world.listings {
      if fits(terms, world, listing, subject) {
        any other in world.listings {
          world.links.has((listing, relation, other)) and fits(terms, world, other, target)
        }
      }
    }
    :impossible(subject) => every listing in world.listings {
      not fits(terms, world, listing, subject)
    }
  }
}

pub spec fn keeps_inclusion(terms: Terms, world: World, rule: Inclusion) -> Bool {
  is_true(terms, world, :under(rule.narrow, rule.broad))
}

pub spec fn keeps_exclusion(
  terms: Terms,
  world: World,
  first: Exclusion,
  second: Exclusion,
) -> Bool {
  every listing in world.listings {
    if first.line == second.line and first.kind != second.kind {
      not (fits(terms, world, listing, first.kind) and fits(terms, world, listing, second.kind))
    }
  }
}

pub spec fn keeps_implication(world: World, rule: Implication) -> Bool {
  every from in world.listings {
    every to in world.listings {
      if world.links.has((from, rule.narrow, to)) { world.links.has((from, rule.broad, to)) }
    }
  }
}

pub spec fn keeps_chain(world: World, chain: Chain) -> Bool {
  every from in world.listings {
    every middle in world.listings {
      every to in world.listings {
        if world.links.has((from, chain.first, middle))
            and world.links.has((middle, chain.second, to)) {
          world.links.has((from, chain.whole, to))
        }
      }
    }
  }
}

pub spec fn satisfies(stated: Definitions, world: World) -> Bool {
  (every rule, _ in stated.inclusions { keeps_inclusion(stated.terms, world, rule) })
    and (every rule, _ in stated.implications { keeps_implication(world, rule) })
    and (every chain, _ in stated.chains { keeps_chain(world, chain) })
    and every first in stated.exclusions {
      every second in stated.exclusions { keeps_exclusion(stated.terms, world, first, second) }
    }
}

// Whether the world obeys this one line, if there is one, whatever it does about the others.
pub spec fn keeps_line(stated: Definitions, world: World, line: LineNumber?) -> Bool {
  (every rule, at in stated.inclusions { at != line or keeps_inclusion(stated.terms, world, rule) })
    and (every rule, at in stated.implications { at != line or keeps_implication(world, rule) })
    and (every chain, at in stated.chains { at != line or keeps_chain(world, chain) })
    and every first in stated.exclusions {
      every second in stated.exclusions {
        first.line != line or keeps_exclusion(stated.terms, world, first, second)
      }
    }
}

// A fact follows if it's true however the market turns out, as long as the definitions hold. So
// nothing follows from what the definitions leave unsaid.
pub spec fn follows(stated: Definitions, fact: Fact) -> Bool {
  every world: World {
    if satisfies(stated, world) { is_true(stated.terms, world, fact) }
  }
}
