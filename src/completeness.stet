// Proves that the rules of inference miss nothing. It makes a world out of the deduced facts, with
// one listing for each possible subject. That world satisfies the definitions, and in it a listing
// fits only the categories and conditions that its subject was deduced to fall under. So a
// placement that wasn't deduced doesn't follow.
import ./conditions { is_condition }
import ./definitions { Definitions }
import ./facts { Facts, has_subjects, is_closed, is_ready }
import ./inference { Step }
import ./meaning { Listing, World, fits, follows, is_true, satisfies }
import ./terms { RelationId, TermId }

spec fn is_possible_subject(known: Facts, subject: TermId) -> Bool {
  known.has(:under(subject, subject)) and not known.has(:impossible(subject))
}

spec fn mirrors(known: Facts, world: World) -> Bool {
  (every listing: Listing {
    world.listings.has(listing) == is_possible_subject(known, TermId(listing))
  })
    and (every listing: Listing {
      every kind: TermId {
        world.labels.has((listing, kind)) == known.has(:under(TermId(listing), kind))
      }
    })
    and every from: Listing {
      every relation: RelationId {
        every to: Listing {
          world.links.has((from, relation, to))
            == known.has(:link(TermId(from), relation, TermId(to)))
        }
      }
    }
}

spec fn world_of(known: Facts) -> World {
  claim mirrors(known, result)

  World {
    listings: known.steps.filter_map(step => {
      if step.conclusion() is :under(subject, _) and is_possible_subject(known, subject) {
        u32(subject)
      } else {
        none
      }
    }),
    labels: known.steps.filter_map(step => {
      if step.conclusion() is :under(subject, kind) { (u32(subject), kind) } else { none }
    }),
    links: known.steps.filter_map(step => {
      if step.conclusion() is :link(subject, relation, target) {
        (u32(subject), relation, u32(target))
      } else {
        none
      }
    }),
  }
}

// Names a step, so that the prover tries it.
proof fn apply(stated: Definitions, known: Facts, step: Step) {
  require is_closed(stated, known), step is not :itself(_)

  claim if is_ready(stated, known, step) { known.has(step.conclusion()) }
}

proof fn fits_as_deduced(
  stated: Definitions,
  known: Facts,
  world: World,
  listing: Listing,
  kind: TermId,
) {
  require is_closed(stated, known), has_subjects(stated, known), mirrors(known, world)
  require world.listings.has(listing)
  decreases Int(kind)

  spec is_deduced = known.has(:under(TermId(listing), kind))
  claim if is_deduced { fits(stated.terms, world, listing, kind) }
  claim if stated.is_category(kind) or is_condition(stated, kind) {
    fits(stated.terms, world, listing, kind) == is_deduced
  }

  subject = TermId(listing)
  match stated.terms.get(kind) {
    some(:anything) => apply(stated, known, :anything(subject, kind))
    some(:nothing) => apply(stated, known, :nothing(subject, kind))
    some(:category(_)) | none => {}
    some(:both(left, right)) => {
      fits_as_deduced(stated, known, world, listing, left)
      fits_as_deduced(stated, known, world, listing, right)
      apply(stated, known, :split(subject, kind, left))
      apply(stated, known, :split(subject, kind, right))
      apply(stated, known, :joined(subject, left, right, kind))
    }
    some(:related(relation, part)) => {
      if known.has(:under(subject, kind)) {
        apply(stated, known, :unfolded(subject, kind, relation, part))
        apply(stated, known, :impossible_part(subject, relation, part))
        prove world.listings.has(u32(part)) and world.links.has((listing, relation, u32(part)))
        fits_as_deduced(stated, known, world, u32(part), part)
      } else if is_condition(stated, kind) {
        prove is_condition(stated, part)
        prove every other in world.listings {
          not (world.links.has((listing, relation, other))
            and fits(stated.terms, world, other, part))
        } by {
          fits_as_deduced(stated, known, world, other, part)
          apply(stated, known, :folded(subject, relation, TermId(other), part, kind))
        }
      }
    }
  }
}

proof fn mirror_satisfies(stated: Definitions, known: Facts, world: World) {
  require is_closed(stated, known), has_subjects(stated, known), mirrors(known, world)

  claim satisfies(stated, world)

  prove every rule, _ in stated.inclusions {
    every listing in world.listings {
      if fits(stated.terms, world, listing, rule.narrow) {
        fits(stated.terms, world, listing, rule.broad)
      }
    }
  } by {
    fits_as_deduced(stated, known, world, listing, rule.narrow)
    fits_as_deduced(stated, known, world, listing, rule.broad)
    apply(stated, known, :stated(TermId(listing), rule.narrow, rule.broad))
  }

  prove every first in stated.exclusions {
    every second in stated.exclusions {
      every listing in world.listings {
        if first.line == second.line and first.kind != second.kind {
          not (fits(stated.terms, world, listing, first.kind)
            and fits(stated.terms, world, listing, second.kind))
        }
      }
    }
  } by {
    fits_as_deduced(stated, known, world, listing, first.kind)
    fits_as_deduced(stated, known, world, listing, second.kind)
    apply(stated, known, :excluded(TermId(listing), first.kind, second.kind, first.line))
    apply(stated, known, :excluded(TermId(listing), second.kind, first.kind, first.line))
  }

  prove every rule, _ in stated.implications {
    every from in world.listings {
      every to in world.listings {
        if world.links.has((from, rule.narrow, to)) { world.links.has((from, rule.broad, to)) }
      }
    }
  } by {
    apply(stated, known, :implied(TermId(from), rule.narrow, TermId(to), rule.broad))
  }

  prove every chain, _ in stated.chains {
    every from in world.listings {
      every middle in world.listings {
        every to in world.listings {
          if world.links.has((from, chain.first, middle))
              and world.links.has((middle, chain.second, to)) {
            world.links.has((from, chain.whole, to))
          }
        }
      }
    }
  } by {
    apply(stated, known, :chained(TermId(from), TermId(middle), TermId(to), chain))
  }
}

pub proof fn nothing_is_missed(stated: Definitions, known: Facts, category: TermId, kind: TermId) {
  require is_closed(stated, known), has_subjects(stated, known)
  require stated.is_category(category), not known.has(:impossible(category))

  claim not follows(stated, :impossible(category))
  claim if stated.is_category(kind) and follows(stated, :under(category, kind)) {
    known.has(:under(category, kind))
  }

  world = world_of(known)
  mirror_satisfies(stated, known, world)
  fits_as_deduced(stated, known, world, u32(category), category)

  // The category's own listing shows that it's possible, and refutes any placement that's missing.
  fits_as_deduced(stated, known, world, u32(category), kind)
}
