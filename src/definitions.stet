// What the editors stated. Each statement is kept with the number of its line.
import ./names { name_key, written }
import ./terms { RelationId, Term, TermId, Terms }

pub type LineNumber = Int

// Every listing that's `narrow` is `broad`. A definition by "means" is one of these each way.
pub data Inclusion { narrow: TermId, broad: TermId }

// The kind is one of those that a line says exclude each other. Storing every pair of them would
// take too much room for a long list, such as the brands.
pub data Exclusion { line: LineNumber, kind: TermId }

// Whatever is related by `narrow` is related by `broad` too.
pub data Implication { narrow: RelationId, broad: RelationId }

// Following `first` and then `second` is one way of following `whole`.
pub data Chain { first: RelationId, second: RelationId, whole: RelationId }

pub data Definitions {
  terms: Terms = Terms.new(),
  relation_names: List<Text> = [],
  inclusions: Map<Inclusion, LineNumber> = Map(),
  exclusions: Set<Exclusion> = Set(),
  implications: Map<Implication, LineNumber> = Map(),
  chains: Map<Chain, LineNumber> = Map(),
}

pub fn Definitions.is_category(self, id: TermId) -> Bool { @terms.get(id) is some(:category(_)) }

// The key of the category's name, or none if the term isn't a category.
pub spec fn key_of(stated: Definitions, category: TermId) -> Text? {
  if stated.terms.get(category) is some(:category(spelling)) { name_key(spelling) } else { none }
}

// Returns the categories in the order that they were declared.
pub fn Definitions.categories(self) -> List<TermId> { @terms.ids().filter(id => @is_category(id)) }

pub fn Definitions.find_category(self, name: Str) -> TermId? {
  claim terminates

  key = name_key(name)
  @categories().first_where(id => {
    @terms.get(id) is some(:category(declared)) and name_key(declared) == key
  })
}

pub fn Definitions.relation_text(self, relation: RelationId) -> Text {
  written(@relation_names[Int(relation)])
}

// Returns the term as it would be written in a file.
pub fn Definitions.text(self, id: TermId) -> Text {
  decreases (Int(id), 0)

  match @term(id) {
    :anything => "anything"
    :nothing => "nothing"
    :category(name) => written(name)
    :both(_, _) => @joined_parts(id).map(part => @part_text(part)).join(" and ")
    :related(relation, kind) => @related_text(relation, kind)
  }
}

pub fn Definitions.related_text(self, relation: RelationId, kind: TermId) -> Text {
  decreases (Int(kind), 2)

  "{@relation_text(relation)} some {@part_text(kind)}"
}

// Returns the term with its verb, as in "is Bundle" or "contains some Lens".
pub fn Definitions.predicate_text(self, id: TermId) -> Text {
  if @term(@joined_parts(id)[0]) is :related(_, _) { @text(id) } else { "is {@text(id)}" }
}

pub fn Definitions.part_text(self, id: TermId) -> Text {
  decreases (Int(id), 1)

  if @term(id) is :both(_, _) { "({@text(id)})" } else { @text(id) }
}

// "A and B and C" nests to the left, as deep as it's long, so this doesn't recurse.
fn Definitions.joined_parts(self, id: TermId) -> List<TermId> {
  claim if @terms.get(id) is some(:both(_, _)) {
    every part in result { part < id }
  }

  var parts = List<TermId>(), rest = id
  while @term(rest) is :both(left, right) {
    invariant rest <= id and every part in parts { part < id }
    decreases Int(rest)

    parts.push(right)
    rest = left
  }

  parts.push(rest)
  parts.reverse()
  parts
}

fn Definitions.term(self, id: TermId) -> read Term {
  @terms.get(id) else panic("every id comes from these terms")
}
