// Gathers equivalent categories into the groups of the tree.
import ./definitions { Definitions }
import ./meaning { follows }
import ./placement
import ./reasoner { Deductions }
import ./terms { TermId, is_in_order }
import ./tree {
  Group, are_groups, are_members, are_parents, are_unrelated, is_equivalent, is_leader, is_parent,
  is_possible, lose_nothing, none_hidden,
}

// The groups are kept by their leaders, and `leaders` has each possible category's.
pub data Grouping {
  groups: Map<TermId, Group>,
  leaders: Map<TermId, TermId>,
  impossible: List<TermId>,
}

pub spec fn are_impossible(stated: Definitions, categories: [TermId]) -> Bool {
  is_in_order(categories) and every category: TermId {
    categories.has(category)
      == (stated.is_category(category) and follows(stated, :impossible(category)))
  }
}

pub fn group(deduced: Deductions) -> Grouping {
  spec stated = deduced.stated
  claim are_groups(stated, none_hidden, result.groups) and are_impossible(stated, result.impossible)
  claim are_leaders(stated, result.leaders)

  Gathered { drafts, leaders, impossible } = gather(deduced)
  var groups = Map<TermId, Group>()
  for leader, draft in drafts {
    groups[leader] = Group {
      members: draft.members,
      parents: leaders_of(deduced.stated, leader, draft.parents, leaders),
    }
  }

  Grouping { groups, leaders, impossible }
}

// A group whose parents may go by any of their members, since not all the leaders are known yet.
type Draft { members: List<TermId>, parents: List<TermId> }

type Gathered { drafts: Map<TermId, Draft>, leaders: Map<TermId, TermId>, impossible: List<TermId> }

spec fn stand_for_parents(stated: Definitions, category: TermId, parents: [TermId]) -> Bool {
  opaque
  are_unrelated(stated, parents)
    and lose_nothing(stated, none_hidden, category, parents)
    and every parent in parents { is_parent(stated, none_hidden, category, parent) }
}

spec fn are_drafts(stated: Definitions, drafts: Map<TermId, Draft>) -> Bool {
  every leader, draft in drafts {
    are_members(stated, none_hidden, leader, draft.members)
      and stand_for_parents(stated, leader, draft.parents)
  }
}

pub spec fn are_leaders(stated: Definitions, leaders: Map<TermId, TermId>) -> Bool {
  every category: TermId {
    if is_possible(stated, category) {
      leaders.get(category) is some(leader)
        and is_leader(stated, none_hidden, leader)
        and is_equivalent(stated, leader, category)
    }
  }
}

fn gather(deduced: Deductions) -> Gathered {
  spec stated = deduced.stated
  claim every category: TermId {
    result.drafts.has(category) == is_leader(stated, none_hidden, category)
  }

  claim are_drafts(stated, result.drafts) and are_leaders(stated, result.leaders)
  claim are_impossible(stated, result.impossible)

  var drafts = Map<TermId, Draft>(), leaders = Map<TermId, TermId>(), impossible = List<TermId>()
  for at, category in deduced.stated.terms.ids() {
    invariant are_drafts(stated, drafts) and is_in_order(impossible)
    invariant every id: TermId {
      drafts.has(id) == (Int(id) < at and is_leader(stated, none_hidden, id))
    }

    invariant every id: TermId {
      impossible.has(id)
        == (Int(id) < at and stated.is_category(id) and follows(stated, :impossible(id)))
    }

    invariant every member, leader in leaders {
      drafts.has(leader) and is_equivalent(stated, leader, member)
    }

    invariant every leader, _ in drafts {
      every member: TermId {
        if is_equivalent(stated, leader, member) { leaders.has(member) }
      }
    }

    invariant every id: TermId {
      if Int(id) < at and is_possible(stated, id) { leaders.has(id) }
    }

    if not deduced.stated.is_category(category) or leaders.has(category) { continue }
    match placement.place(deduced, category) {
      :impossible => impossible.push(category)
      :placed(equivalents, parents) => {
        prove every other: TermId {
          if is_equivalent(stated, category, other) { category <= other }
        } by {
          prove is_possible(stated, other)
          prove if leaders.get(other) is some(leader) { is_equivalent(stated, leader, category) }
        }

        lead(edit leaders, equivalents, category)
        drafts[category] = Draft { members: equivalents.sorted(), parents }
      }
    }
  }

  Gathered { drafts, leaders, impossible }
}

fn lead(edit leaders: Map<TermId, TermId>, members: [TermId], leader: TermId) {
  claim every id: TermId {
    leaders.get(id) == if members.has(id) { leader } else { (old leaders).get(id) }
  }

  for member in members { leaders[member] = leader }
}

fn leaders_of(
  stated: Definitions,
  category: TermId,
  parents: [TermId],
  leaders: Map<TermId, TermId>,
) -> List<TermId> {
  proved require is_possible(stated, category) and stand_for_parents(stated, category, parents)
  proved require are_leaders(stated, leaders)

  claim are_parents(stated, none_hidden, category, result)

  renamed = parents.map(parent => leaders[parent])
  proof renamed_are_parents(stated, category, parents, renamed)
  renamed.sorted()
}

proof fn renamed_are_parents(
  stated: Definitions,
  category: TermId,
  parents: [TermId],
  renamed: [TermId],
) {
  require stand_for_parents(stated, category, parents), renamed.size == parents.size
  require every at, parent in parents {
    is_leader(stated, none_hidden, renamed[at]) and is_equivalent(stated, renamed[at], parent)
  }

  claim renamed.all_distinct(each => each) and lose_nothing(stated, none_hidden, category, renamed)
  claim every other: TermId {
    renamed.has(other)
      == (is_leader(stated, none_hidden, other) and is_parent(stated, none_hidden, category, other))
  }
}
