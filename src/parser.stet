// Reads a definitions file, which has a statement on each line. README.md describes them.
import ./definitions { Chain, Definitions, Exclusion, Implication, Inclusion, LineNumber }
import ./names { name_key, written }
import ./terms { RelationId, TermId }
import ./tokens { Located, Mistake, Token }

// Each "some" and each pair of parentheses is one level.
const max_nesting = 1000

pub data LineMistake { line: LineNumber, mistake: Mistake }

// Holds one mistake for every line that has any, in order.
pub data Refused { mistakes: List<LineMistake> }

// The tokens of one line that haven't been read yet.
type Line { number: LineNumber, rest: [Located], end_column: Int }

type Declared<Id> { id: Id, line: LineNumber }

// The names are kept by their `name_key`.
type Parser {
  stated: Definitions = Definitions {},
  categories: Map<Text, Declared<TermId>> = Map(),
  relations: Map<Text, Declared<RelationId>> = Map(),
}

pub fn parse(text: Str) -> Definitions {
  claim terminates

  var parser = Parser {}, mistakes = List<LineMistake>()
  lines = text.lines()

  // The names are collected first, since a line may use one that's declared further down.
  for index, source in lines { parser.declare(tokens.before_mistake(source), index + 1) }
  for index, source in lines {
    parser.read_line(source, index + 1) catch mistake {
      mistakes.push(LineMistake { line: index + 1, mistake })
    }
  }

  if not mistakes.is_empty() { fail Refused { mistakes } }
  take parser.stated
}

fn Parser.declare(edit self, found: [Token], line: LineNumber) {
  [:keyword(keyword), :name(name), ..] = found else return
  key = name_key(name)
  if keyword == :category and not @categories.has(key) {
    @categories[key] = Declared { id: @stated.terms.add(:category(name)), line }
  } else if keyword == :relation and not @relations.has(key) {
    @relations[key] = Declared { id: RelationId(u32(@stated.relation_names.size)), line }
    @stated.relation_names.push(name)
  }
}

fn Parser.read_line(edit self, source: Str, number: LineNumber) {
  found = tokens.split(source)
  if found.is_empty() { return }

  var line = Line { number, rest: found, end_column: source.char_count() + 1 }
  @read_statement(edit line) catch TooDeep(_) { fail line.mistake("this is nested too deeply") }
  if not line.rest.is_empty() { fail line.expected("the end of the line") }
}

fn Parser.read_statement(edit self, edit line: Line) {
  if line.eat(:keyword(:category)) {
    @read_category(edit line)
  } else if line.eat(:keyword(:relation)) {
    _ = line.read_new_name(@relations, "relation")
  } else if line.eat(:keyword(:for_every)) {
    narrow = @read_description(edit line)
    if not line.eat_is() { fail line.expected(`"is"`) }
    @include(narrow, @read_description(edit line), line.number)
  } else if line.eat(:keyword(:exclusive)) {
    @read_excluded_kind(edit line)
    line.read(:comma, "a comma and another kind")
    @read_excluded_kind(edit line)
    while line.eat(:comma) {
      decreases line.rest.size

      @read_excluded_kind(edit line)
    }
  } else if line.eat(:keyword(:transitive)) {
    relation = @read_relation(edit line)
    chain = Chain { first: relation, second: relation, whole: relation }
    _ = @stated.chains.get_or_insert(chain, line.number)
  } else if line.rest.get(1)?.token is some(:keyword(:implies | :then)) {
    @read_relation_rule(edit line)
  } else {
    fail line.expected(`a statement, such as "category Lens" or "every Zoom is Lens"`)
  }
}

fn Parser.read_category(edit self, edit line: Line) {
  category = line.read_new_name(@categories, "category")
  if line.eat_is() {
    @include(category, @read_description(edit line), line.number)
  } else if line.eat(:keyword(:means)) {
    meaning = @read_description(edit line)
    @include(category, meaning, line.number)
    @include(meaning, category, line.number)
  } else if not line.rest.is_empty() {
    fail line.expected(`"is", "means" or the end of the line`)
  }
}

// "New, Used and Junk" could be three kinds or two, so an "and" has to be in parentheses.
fn Parser.read_excluded_kind(edit self, edit line: Line) {
  claim line.rest.size <= old line.rest.size

  column = line.column()
  line.refuse_and()
  kind = @read_part(edit line)
  line.refuse_and()
  if not @stated.exclusions.add(Exclusion { line: line.number, kind }) {
    fail Mistake { column, message: "{@stated.text(kind)} is listed twice" }
  }
}

fn Parser.read_relation_rule(edit self, edit line: Line) {
  first = @read_relation(edit line)
  next = if line.eat(:keyword(:then)) { @read_relation(edit line) } else { none }
  line.read(:keyword(:implies), `"implies"`)
  implied = @read_relation(edit line)
  if next is some(second) {
    _ = @stated.chains.get_or_insert(Chain { first, second, whole: implied }, line.number)
  } else {
    _ = @stated.implications.get_or_insert(
      Implication { narrow: first, broad: implied },
      line.number,
    )
  }
}

fn Parser.read_relation(self, edit line: Line) -> RelationId {
  line.read_name(@relations, "relation").id
}

fn Parser.include(edit self, narrow: TermId, broad: TermId, line: LineNumber) {
  _ = @stated.inclusions.get_or_insert(Inclusion { narrow, broad }, line)
}

fn Parser.read_description(edit self, edit line: Line) -> TermId {
  claim line.rest.size <= old line.rest.size

  var whole = @read_part(edit line)
  while line.eat(:keyword(:also)) {
    decreases line.rest.size

    next = @read_part(edit line)
    whole = @stated.terms.add(:both(whole, next))
  }

  whole
}

fn Parser.read_part(edit self, edit line: Line) -> TermId {
  max_depth max_nesting + 1  // The innermost name takes a call too.
  claim line.rest.size <= old line.rest.size

  if line.eat(:keyword(:anything)) { return @stated.terms.add(:anything) }
  if line.eat(:keyword(:nothing)) { return @stated.terms.add(:nothing) }
  if line.eat(:open) {
    inner = @read_description(edit line)
    line.read(:close, `"and" or ")"`)
    return inner
  }

  if not line.is_at_relation() { return line.read_name(@categories, "category").id }

  relation = @read_relation(edit line)
  line.read(:keyword(:at_least_one), `"some"`)
  kind = @read_part(edit line)
  @stated.terms.add(:related(relation, kind))
}

fn Line.eat(edit self, token: Token) -> Bool {
  if @rest.first()?.token != token { return false }
  @rest = @rest[1..]
  true
}

// A relation can be the verb itself, as in "every Kit contains some Lens".
fn Line.eat_is(edit self) -> Bool { @eat(:keyword(:is_a)) or @is_at_relation() }

fn Line.is_at_relation(self) -> Bool { @rest.get(1)?.token == :keyword(:at_least_one) }

fn Line.read(edit self, token: Token, description: Str) {
  if not @eat(token) { fail @expected(description) }
}

fn Line.refuse_and(self) {
  if @rest.first()?.token == :keyword(:also) {
    fail @mistake(
      `"and" is ambiguous here: put a comma between kinds, or parentheses around a single kind`
    )
  }
}

fn Line.read_name<Id: Plain>(edit self, known: Map<Text, Declared<Id>>, sort: Str) -> Declared<Id> {
  some(:name(name)) = @rest.first()?.token else fail @expected("a {sort}")
  declared =
    known.get(name_key(name)) else fail @mistake("the {sort} {written(name)} isn't declared")
  @rest = @rest[1..]
  declared
}

// Reads the name that this line declares.
fn Line.read_new_name<Id: Plain>(edit self, known: Map<Text, Declared<Id>>, sort: Str) -> Id {
  column = @column()
  declared = @read_name(known, sort)
  if declared.line != @number {
    fail Mistake { column, message: "this {sort} is already declared on line {declared.line}" }
  }

  declared.id
}

fn Line.column(self) -> Int { @rest.first()?.column else @end_column }

fn Line.mistake(self, message: Str) -> Mistake { Mistake { column: @column(), message } }

fn Line.expected(self, description: Str) -> Mistake {
  next = @rest.first() else return @mistake("expected {description}")
  @mistake("expected {description}, but found {token_text(next.token)}")
}

fn token_text(token: Token) -> Text {
  match token {
    :keyword(keyword) => "the keyword \"{keyword.text}\""
    :name(name) => written(name)
    :open => `"("`
    :close => `")"`
    :comma => "a comma"
  }
}
