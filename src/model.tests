// A slow, plain classifier for tests to compare with, and random catalogs to try it on. It uses no
// rules of inference. It makes up one listing for each category, and gives it only what the
// statements force it to have.
import random

pub const names: List<Text> = ["A", "B", "C", "D", "E", "F"]
const relations: List<Text> = ["r", "s", "t"]

type Kind = anything | nothing | named(Text) | all_of(List<Kind>) | with_part(Text, Kind)

// What one line of a file says.
type Statement =
  | category(Text)
  | category_is(Text, Kind)
  | category_means(Text, Kind)
  | relation(Text)
  | each_is(Kind, Kind)
  | exclusive(List<Kind>)
  | implies(Text, Text)
  | chain(Text, Text, Text)

pub type Catalog { statements: List<Statement> }

fn bare_catalog() -> Catalog {
  Catalog {
    statements: names.map(name => Statement.category(name))
      + relations.map(name => Statement.relation(name)),
  }
}

// A few categories, with statements of every sort about them.
pub fn random_catalog(seed: Int) -> Catalog {
  var rng = random.new(seed), statements = bare_catalog().statements
  for _ in 0..rng.between(2, 12) {
    name = Kind.named(names[rng.below(names.size)])
    kind = random_kind(edit rng, 2)
    match rng.below(5) {
      0 | 1 => statements.push(:each_is(name, kind))
      2 | 3 => statements.append([:each_is(name, kind), :each_is(kind, name)])
      else => statements.push(:each_is(random_kind(edit rng, 2), kind))
    }
  }

  for _ in 0..rng.below(3) {
    var kinds = List<Kind>()
    for _ in 0..2 + rng.below(2) { kinds.push_unique(random_kind(edit rng, rng.below(2))) }
    if kinds.size > 1 { statements.push(:exclusive(kinds)) }
  }

  for _ in 0..rng.below(4) {
    picked = List.filled_by(3, _ => relations[rng.below(relations.size)])
    statements.push(match rng.below(3) {
      0 => :implies(picked[0], picked[1])
      1 => :chain(picked[0], picked[0], picked[0])
      else => :chain(picked[0], picked[1], picked[2])
    })
  }

  Catalog { statements }
}

// Many categories with several parents or another name, which `random_catalog` seldom makes. The
// lines are in any order.
pub fn random_hierarchy(seed: Int) -> Catalog {
  tangled(seed, ["Top", "Tool", "本", `"some"`, "C#", "Lens", "Lenses", "Kit", "Zoom", "Set"])
}

// The same, where a few of the categories are helpers, or most of them.
pub fn random_with_helpers(seed: Int) -> Catalog {
  var rng = random.new(-seed)
  share = 0.1 + 0.7 * rng.float()
  tangled(seed, List.filled_by(12, at => {
    if rng.chance(share) { "{if at % 3 == 0 { "＿" } else { "_" }}H{at}" } else { "K_{at}" }
  }))
}

pub fn is_helper(name: Str) -> Bool { name.starts_with("_") or name.starts_with("＿") }

fn tangled(seed: Int, all: [Text]) -> Catalog {
  var rng = random.new(seed), statements: List<Statement> = [:relation("r"), :category(all[0])]
  for at in 1..all.size {
    parts = List.filled_by(1 + rng.below(3), _ => {
      earlier = Kind.named(all[rng.below(at)])
      if rng.chance(0.15) { Kind.with_part("r", earlier) } else { earlier }
    })

    kind = if parts is [only] { only } else { Kind.all_of(parts) }
    statements.push(match rng.below(10) {
      0..=1 => :category(all[at])
      2..=6 => :category_is(all[at], kind)
      else => :category_means(all[at], kind)
    })
  }

  rng.shuffle(edit statements)
  var kinds = all.map(name => Kind.named(name))
  rng.shuffle(edit kinds)
  if rng.chance(0.3) { statements.push(:each_is(kinds[0], kinds[1])) }
  if rng.chance(0.3) { statements.push(:exclusive([kinds[2], kinds[3]])) }
  Catalog { statements }
}

// Returns the catalog as an editor might leave it, with some of its categories and rules taken out,
// and perhaps in another order. So two revisions of one catalog differ in both directions.
pub fn Catalog.revised(self, seed: Int) -> Catalog {
  var rng = random.new(seed), statements = List<Statement>()
  gone = @categories().filter(_ => rng.chance(0.06))
  for statement in @statements {
    is_cut = rng.chance(0.12) or gone.any(name => statement.mentions(name))
    match statement {
      :relation(_) => statements.push(statement)
      :category(name) | :category_is(name, _) | :category_means(name, _) => {
        if not gone.has(name) {
          statements.push(if is_cut { :category(name) } else { statement })
        }
      }
      else => if not is_cut { statements.push(statement) }
    }
  }

  if rng.chance(0.5) { rng.shuffle(edit statements) }
  Catalog { statements }
}

fn Statement.mentions(self, name: Str) -> Bool {
  match self {
    :category_is(_, kind) | :category_means(_, kind) => kind.mentions(name)
    :each_is(narrow, broad) => narrow.mentions(name) or broad.mentions(name)
    :exclusive(kinds) => kinds.any(kind => kind.mentions(name))
    :category(_) | :relation(_) | :implies(_, _) | :chain(_, _, _) => false
  }
}

fn Kind.mentions(self, name: Str) -> Bool {
  match self {
    :anything | :nothing => false
    :named(other) => other == name
    :all_of(parts) => parts.any(part => part.mentions(name))
    :with_part(_, part) => part.mentions(name)
  }
}

// Two versions of a catalog of either sort.
pub fn random_versions(seed: Int) -> (Catalog, Catalog) {
  catalog = if seed % 2 == 0 { random_catalog(seed) } else { random_hierarchy(seed) }
  (catalog.revised(2 * seed), catalog.revised(2 * seed + 1))
}

// Lines that each declare a new category, and say only what it is.
pub fn random_leaves(seed: Int) -> Text {
  var rng = random.new(-seed), statements = List<Statement>()
  for at in 0..20 {
    statements.push(:category_is("Leaf{at}", random_kind(edit rng, 2)))
  }

  Catalog { statements }.text()
}

fn random_kind(edit rng: random.Rng, depth: Int) -> Kind {
  match rng.below(if depth == 0 { 30 } else { 70 }) {
    0 => if rng.chance(0.3) { :nothing } else { :anything }
    1..=29 => :named(names[rng.below(names.size)])
    30..=44 => :all_of(List.filled_by(2 + rng.below(2), _ => random_kind(edit rng, depth - 1)))
    else => :with_part(relations[rng.below(relations.size)], random_kind(edit rng, depth - 1))
  }
}

fn Kind.text(self) -> Text {
  match self {
    :anything => "anything"
    :nothing => "nothing"
    :named(name) => name
    :all_of(parts) => "({parts.map(part => part.text()).join(" and ")})"
    :with_part(relation, part) => "{relation} some {part.text()}"
  }
}

pub fn Catalog.text(self) -> Text {
  lines = @statements.map(statement => match statement {
    :category(name) => "category {name}"
    :category_is(name, kind) => "category {name} is {kind.text()}"
    :category_means(name, kind) => "category {name} means {kind.text()}"
    :relation(name) => "relation {name}"
    :each_is(narrow, broad) => "every {narrow.text()} is {broad.text()}"
    :exclusive(kinds) => "exclusive {kinds.map(kind => kind.text()).join(", ")}"
    :implies(narrow, broad) => "{narrow} implies {broad}"
    :chain(first, second, whole) if first == second and second == whole => "transitive {whole}"
    :chain(first, second, whole) => "{first} then {second} implies {whole}"
  })

  lines.join("\n")
}

// Returns the catalog with just the lines that have these numbers.
pub fn Catalog.only(self, lines: [Int]) -> Catalog {
  Catalog { statements: lines.map(line => @statements[line - 1]) }
}

pub fn declarations() -> Text { bare_catalog().text() + "\n" }

// Returns the names in the order that they're declared.
pub fn Catalog.categories(self) -> List<Text> {
  @statements.filter_map(statement => match statement {
    :category(name) | :category_is(name, _) | :category_means(name, _) => name
    else => none
  })
}

// A listing is known by the text of the kind that it was made up for.
pub type Market {
  listings: Set<Text> = Set(),
  labels: Set<(Text, Text)> = Set(),
  links: Set<(Text, Text, Text)> = Set(),
  impossible: Set<Text> = Set(),
}

pub fn Catalog.market(self) -> Market { @market_with(@categories().map(name => Kind.named(name))) }

pub fn Catalog.market_for(self, name: Str) -> Market { @market_with([:named(name)]) }

fn Catalog.market_with(self, kinds: [Kind]) -> Market {
  var market = Market {}, before = -1
  for kind in kinds { market.make_up(kind) }
  while market.extent() != before {
    before = market.extent()
    for statement in @statements { market.enforce(statement) }
    for (listing, _, part) in market.links.keys() {
      if market.impossible.has(part) { market.impossible.add(listing) }
    }
  }

  market
}

pub fn Market.is_impossible(self, name: Str) -> Bool { @impossible.has(name) }

pub fn Market.is_under(self, narrow: Str, broad: Str) -> Bool { @fits(narrow, :named(broad)) }

fn Market.extent(self) -> Int {
  @listings.size + @labels.size + @links.size + @impossible.size
}

fn Market.enforce(edit self, statement: Statement) {
  match statement {
    :category(_) | :relation(_) => {}
    :category_is(name, kind) => @enforce(:each_is(:named(name), kind))
    :category_means(name, kind) => {
      @enforce(:each_is(:named(name), kind))
      @enforce(:each_is(kind, :named(name)))
    }
    :each_is(narrow, broad) => for listing in @listings.keys() {
      if @fits(listing, narrow) { @make_fit(listing, broad) }
    }
    :exclusive(kinds) => for listing in @listings.keys() {
      if kinds.count(kind => @fits(listing, kind)) > 1 { @impossible.add(listing) }
    }
    :implies(narrow, broad) => for (from, by, to) in @links.keys() {
      if by == narrow { @links.add((from, broad, to)) }
    }
    :chain(first, second, whole) => for (from, by, middle) in @links.keys() {
      for to in @listings {
        if by == first and @links.has((middle, second, to)) { @links.add((from, whole, to)) }
      }
    }
  }
}

fn Market.fits(self, listing: Str, kind: Kind) -> Bool {
  match kind {
    :anything => true
    :nothing => false
    :named(name) => @labels.has((Text(listing), name))
    :all_of(parts) => parts.all(part => @fits(listing, part))
    :with_part(relation, part) =>
      @links.any(((from, by, to)) => { from == listing and by == relation and @fits(to, part) })
  }
}

fn Market.make_up(edit self, kind: Kind) {
  if @listings.add(kind.text()) { @make_fit(kind.text(), kind) }
}

fn Market.make_fit(edit self, listing: Str, kind: Kind) {
  match kind {
    :anything => {}
    :nothing => @impossible.add(listing)
    :named(name) => @labels.add((Text(listing), name))
    :all_of(parts) => for part in parts { @make_fit(listing, part) }
    :with_part(relation, part) => {
      @make_up(part)
      @links.add((Text(listing), relation, part.text()))
    }
  }
}

// How the categories of a catalog are related. An undeclared or impossible one is under no other.
pub type Tree { market: Market, pub readonly declared: List<Text> }

pub fn Catalog.tree(self) -> Tree { Tree { market: @market(), declared: @categories() } }

pub fn Tree.is_impossible(self, name: Str) -> Bool {
  @declared.has(name) and @market.is_impossible(name)
}

pub fn Tree.is_possible(self, name: Str) -> Bool {
  @declared.has(name) and not @market.is_impossible(name)
}

pub fn Tree.is_under(self, narrow: Str, broad: Str) -> Bool {
  @market.is_under(narrow, broad) and @is_possible(narrow) and @declared.has(broad)
}

pub fn Tree.is_equivalent(self, name: Str, other: Str) -> Bool {
  @is_under(name, other) and @is_under(other, name)
}

// Returns the names that are equivalent to this one, in the order that they have in `all`.
pub fn Tree.members(self, name: Str, all: [Text]) -> List<Text> {
  all.filter(other => @is_equivalent(name, other))
}

// Returns the members of each group that has more than one, in that order too.
pub fn Tree.duplicates(self, all: [Text]) -> List<List<Text>> {
  all.filter_map(name => {
    members = @members(name, all)
    if members.size > 1 and members[0] == name { members } else { none }
  })
}

// Returns the direct parents, by all of their names.
pub fn Tree.parents(self, name: Str) -> List<Text> {
  @narrowest(@declared.filter(other => @is_under(name, other) and not @is_under(other, name)))
}

// Leaves out each that's strictly broader than another.
pub fn Tree.narrowest(self, all: [Text]) -> List<Text> {
  all.filter(far => not all.any(near => @is_under(near, far) and not @is_under(far, near)))
}

// Whether a derivation's sentence follows from just the cited ones and that line of the catalog.
pub fn Catalog.supports(self, sentence: Str, cited: [Text], line: Int?) -> Bool {
  var statements = cited.map(each => read_sentence(each)).map(((a, b)) => Statement.each_is(a, b))
  if line is some(number) { statements.push(@statements[number - 1]) }

  (narrow, broad) = read_sentence(sentence)
  market = Catalog { statements }.market_with([narrow])
  market.impossible.has(narrow.text()) or market.fits(narrow.text(), broad)
}

// Returns what the sentence is about, and what that's said to be. This doesn't use the program's
// parser, and knows only names that have no spaces.
fn read_sentence(sentence: Str) -> (Kind, Kind) {
  spaced = sentence.replace("nothing can be ", "no ").replace("(", "( ").replace(")", " )")
  var words = spaced.words().map(word => Text(word)).reversed()
  is_denial = eat(edit words, "no")
  expect is_denial or eat(edit words, "every")

  narrow = read_part(edit words)
  _ = eat(edit words, "is")
  broad = if is_denial { Kind.nothing } else { read_kind(edit words) }
  expect words.is_empty()
  (narrow, broad)
}

// The next word is the list's last.
fn eat(edit words: List<Text>, word: Str) -> Bool {
  if words.last() != word { return false }
  _ = words.pop()
  true
}

fn read_kind(edit words: List<Text>) -> Kind {
  var parts: List<Kind> = [read_part(edit words)]
  while eat(edit words, "and") { parts.push(read_part(edit words)) }
  if parts is [only] { only } else { :all_of(parts) }
}

fn read_part(edit words: List<Text>) -> Kind {
  word = words.pop() else panic("the sentence is cut short")
  if eat(edit words, "some") { return :with_part(word, read_part(edit words)) }
  if word == "anything" { return :anything }
  if word == "nothing" { return :nothing }
  if word != "(" { return :named(word) }

  inner = read_kind(edit words)
  expect eat(edit words, ")")
  inner
}
