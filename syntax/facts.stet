// Expands the tokens of one statement into its triples.

import ../types/limits { Limit }
import ../types/positions { Position }
import ../types/problems { Expected, Problem }
import ../types/statements { Origin, Triple }
import ../types/terms { Term, rdf }
import ../rules/blanks { is_within, numbered_within }
import ../rules/graphs
import ../rules/names
import ../rules/sizes
import ./input { Input }
import ./places { Destination }
import ./scope { Scope }
import ./tokens { Kind }

// `generated_count` is how many anonymous things the document has, up to this statement's end.
pub data Expansion { triples: List<Triple>, generated_count: Int }

pub fn expand(
  take input: Input,
  scope: Scope,
  generated_count: Int,
  limit: Limit?,
  destination: Destination,
  needs_period: Bool,
) -> Expansion fails Problem {
  proved require generated_count + input.tokens.size <= Int.max_value()
  proved require input.at == 0
  claim if succeeds { names.may_give_facts(input.tokens, scope, needs_period) }
  claim if succeeds { graphs.are_all_in(result.triples, destination) }
  claim if succeeds { sizes.fits(sizes.of_facts(result.triples), limit) }
  claim if succeeds {
    generated_count <= result.generated_count <= generated_count + input.tokens.size
      and numbered_within(result.triples, generated_count, result.generated_count)
  }

  claim if succeeds {
    every triple in result.triples { names.is_as_written(input.tokens, scope, triple) }
  }

  claim if succeeds {
    blanks.are_introduced_once(result.triples) and blanks.have_one_origin(result.triples)
  }

  var expander = Expander {
    input,
    scope,
    limit,
    destination,
    needs_period,
    earlier_count: generated_count,
    generated_count,
  }

  expander.read_statement()
  Expansion { triples: expander.triples, generated_count: expander.generated_count }
}

// Each method has its own short claim about `remaining`, since `stet add` only uses those to see
// that the loops end.
type Expander {
  input: Input,
  scope: read Scope,
  limit: Limit?,
  destination: Destination,
  needs_period: Bool,
  earlier_count: Int,
  generated_count: Int,
  triples: List<Triple> = [],
  size: Int = 0,  // What the triples add up to. It's only kept if there's a limit.
  origins: ProofOnly<List<Position>> = proof_only([]),  // Where each name was generated.
}
  claim @generated_count == @earlier_count + @origins.size
  claim @earlier_count + @input.tokens.size <= Int.max_value() and @spare_tokens() >= 0
  claim numbered_within(@triples, @earlier_count, @generated_count)
  claim every triple in @triples { @has_origins(triple) }
  claim every token in @input.tokens[..@input.at] { names.has_meaning(token, @scope) }
  claim blanks.are_introduced_once(@triples)
  claim every triple in @triples { names.is_as_written(@input.tokens, @scope, triple) }
  claim if @limit is some(limit) { 0 <= @size <= limit and @size == sizes.of_facts(@triples) }
  claim graphs.are_all_in(@triples, @destination)
  claim every method {
    @limit == old @limit and @destination == old @destination and @needs_period == old @needs_period
  }
  claim every method {
    @earlier_count == old @earlier_count and (old @origins).is_prefix_of(@origins)
  }
  claim every method {
    @input.tokens == old @input.tokens
      and @input.at >= old @input.at
      and identical(@scope, old @scope)
  }

// A name is only generated for a token that has been read and has none, so there can't be too many.
spec fn Expander.spare_tokens(self) -> Int { @input.at - (@generated_count - @earlier_count) }

// Whether the statement's period has just been read, or it needs none and has no more tokens.
spec fn Expander.has_ended(self) -> Bool {
  @input.tokens.get(@input.at - 1)?.kind == :period
    or (not @needs_period and @input.at == @input.tokens.size)
}

// Whether the outermost group is the statement, or else that has just ended.
spec fn Expander.awaits_period(self, open: [Slot]) -> Bool {
  if open.first() is some(slot) { slot.group == :statement } else { @has_ended() }
}

// Whether a term can be in this statement's triples.
spec fn Expander.may_use(self, mention: Mention) -> Bool {
  @has_origin(mention.term, mention.position)
}

spec fn Expander.has_origin(self, term: Term, position: Position) -> Bool {
  number = blanks.number_of(term) else return true
  @origins.get(number - @earlier_count - 1) == position
}

spec fn Expander.has_origins(self, triple: Triple) -> Bool {
  @has_origin(triple.subject, triple.origin.subject)
    and @has_origin(triple.value, triple.origin.value)
}

spec fn Expander.is_written(self, mention: Mention) -> Bool {
  names.has_term(@input.tokens, @scope, mention.term, mention.position)
}

// Whether a value that's written would make a good triple here.
spec fn Expander.may_fill(self, slot: Slot) -> Bool {
  @may_use(slot.subject)
    and if slot.group == :list {
      names.is_generated(slot.subject.term, @scope) and slot.property.iri == names.rdf_first
    } else {
      @is_written(slot.subject)
        and names.has_property(@input.tokens, @scope, slot.property.iri, slot.property.position)
    }
}

// Whether this group can be about this subject.
spec fn Expander.may_open(self, group: Group, subject: Mention) -> Bool {
  @may_use(subject)
    and @is_written(subject)
    and (group != :list or names.is_generated(subject.term, @scope))
}

// A term and where it was written.
type Mention { term: Term, position: Position }
type Property { iri: Text, position: Position }

type Group = statement | brackets | list

// A subject or a value. `opens` is the group that describes it, if that comes next.
type Node { mention: Mention, opens: Group? = none }

// The subject and property that a group's next value belongs to. In a list, the subject is a cell.
type Slot { group: Group, subject: Mention, property: Property }

fn Expander.read_statement(edit self) fails Problem {
  claim if succeeds { @has_ended() }

  subject = @read_node(:subject)
  if subject.opens is some(group) {
    @read_group(group, subject.mention)
    if group == :brackets and @eat_closer(:period) { return }
  }

  @read_group(:statement, subject.mention)
}

// Reads a group to its end, with the groups inside it. The open ones are kept in a list and not on
// the call stack, so that nesting needs no limit.
fn Expander.read_group(edit self, group: Group, subject: Mention) fails Problem {
  proved require @may_open(group, subject)
  claim if succeeds { group != :statement or @has_ended() }

  var open: List<Slot> = [@first_slot(group, subject)]
  while open.last() is some(slot) {
    decreases @input.remaining()
    invariant every each in open { @may_fill(each) }
    invariant group != :statement or @awaits_period(open)

    value = @read_value(if slot.group == :list { :value_or_list_end } else { :value })
    @add(@triple_of(slot.subject, slot.property, value.mention))
    if value.opens is some(inner) {
      open.push(@first_slot(inner, value.mention))
    } else {
      @close_groups(edit open)
    }
  }
}

// Reads what follows a value, until the innermost group is ready for another or none is open.
fn Expander.close_groups(edit self, edit open: List<Slot>) fails Problem {
  proved require every each in open { @may_fill(each) }
  proved require @spare_tokens() > 0
  claim if succeeds { @input.remaining() <= old @input.remaining() }
  claim if succeeds {
    every each in open { @may_fill(each) }
  }

  claim if succeeds and (old self).awaits_period(old open) { @awaits_period(open) }

  while not open.is_empty() and not @advance(edit open[open.size - 1]) { _ = open.pop() }
}

fn Expander.first_slot(edit self, group: Group, subject: Mention) -> Slot fails Problem {
  proved require @may_open(group, subject)
  claim if succeeds { @may_fill(result) }
  claim if succeeds { @input.remaining() <= old @input.remaining() }

  property = if group == :list { @list_property("first") } else { @read_property() }
  Slot { group, subject, property }
}

// Reads what follows a value, and readies the slot for the next. Returns false if its group ends.
fn Expander.advance(edit self, edit slot: Slot) -> Bool fails Problem {
  proved require @may_fill(slot), @spare_tokens() > 0
  claim slot.group == old slot.group
  claim if succeeds and slot.group == :statement { result or @has_ended() }
  claim if succeeds { @input.remaining() <= old @input.remaining() }
  claim if succeeds {
    if result { @may_fill(slot) } else { @spare_tokens() > 0 }
  }

  match slot.group {
    :statement => @advance_properties(edit slot, :period, :separator_or_period)
    :brackets => @advance_properties(edit slot, :close_bracket, :separator_or_bracket)
    :list => @advance_list(edit slot)
  }
}

fn Expander.advance_properties(edit self, edit slot: Slot, closer: Kind, expected: Expected) -> Bool
    fails Problem {
  proved require closer is :period | :close_bracket
  claim if succeeds { @input.remaining() <= old @input.remaining() }

  if @input.eat(:comma) { return true }
  var has_semicolon = false
  while @input.eat(:semicolon) {
    decreases @input.remaining()

    has_semicolon = true
  }

  if @eat_closer(closer) { return false }
  if not has_semicolon { fail @input.unexpected(expected) }
  slot.property = @read_property()
  true
}

// Moves past the token that ends a group, and returns whether the group has ended.
fn Expander.eat_closer(edit self, closer: Kind) -> Bool {
  proved require closer is :period | :close_bracket
  claim @input.remaining() <= old @input.remaining()

  @input.eat(closer) or (not @needs_period and closer is :period and @input.remaining() == 0)
}

fn Expander.advance_list(edit self, edit slot: Slot) -> Bool fails Problem {
  proved require slot.group == :list, @may_fill(slot), @spare_tokens() > 0
  claim if succeeds { @input.remaining() <= old @input.remaining() }

  rest = @list_property("rest")
  has_more = not @input.eat(:close_list)
  cell = Mention {
    term: if has_more { @generate(rest.position) } else { empty_list() },
    position: rest.position,
  }

  @add(@triple_of(slot.subject, rest, cell)) catch too_large {
    fail if has_more { @mistake_at_item() else too_large } else { too_large }
  }

  slot = Slot { group: :list, subject: cell, property: @list_property("first") }
  has_more
}

// The link to a list's next cell is added before its item is read. If no good item starts there,
// the list has no such cell, so that's the problem and not the link's size.
fn Expander.mistake_at_item(edit self) -> Problem? {
  position = @input.position()
  _ = @read_value(:value_or_list_end) catch problem {
    return if problem.position == position { problem } else { none }
  }

  none
}

fn Expander.list_property(self, name: Str) -> Property {
  Property { iri: "{rdf}{name}", position: @input.position() }
}

fn empty_list() -> Term { :iri("{rdf}nil") }

fn Expander.generate(edit self, origin: Position) -> Term {
  proved require @spare_tokens() > 0
  require @generated_count < Int.max_value()
  claim blanks.number_of(result) == @generated_count
    and names.is_generated(result, @scope)
    and @generated_count == old @generated_count + 1
  claim @has_origin(result, origin)

  @generated_count += 1
  @origins = proof_only(@origins + [origin])
  :blank(terms.anonymous(@generated_count, @scope.stem))
}

// Each triple is counted before it's kept, so a statement that's too large is never all in memory.
fn Expander.add(edit self, take triple: Triple) fails Problem {
  proved require @has_origins(triple), graphs.is_in(triple, @destination)
  proved require if blanks.number_of(triple.value) is some(number) {
    is_within(triple.subject, @earlier_count, number - 1)
      and numbered_within(@triples, @earlier_count, number - 1)
  }

  proved require names.is_as_written(@input.tokens, @scope, triple)
  claim succeeds == sizes.fits(sizes.of_facts(old @triples) + sizes.of_triple(triple), @limit)

  if @limit is some(limit) {
    @size = limits.add(@size, limits.size_of(triple), limit, triple.origin.value)
  }

  @triples.push(triple)
}

fn Expander.triple_of(self, subject: Mention, property: Property, value: Mention) -> Triple {
  origin = Origin {
    subject: subject.position,
    property: property.position,
    value: value.position,
    graph: @destination.origin,
  }

  Triple {
    subject: subject.term,
    property: property.iri,
    value: value.term,
    origin,
    graph: @destination.graph,
  }
}

fn Expander.read_property(edit self) -> Property fails Problem {
  claim if succeeds {
    names.has_property(@input.tokens, @scope, result.iri, result.position)
  }

  claim if succeeds { @input.remaining() <= old @input.remaining() }

  position = @input.position()
  iri = if @input.eat(:keyword_a) { "{rdf}type" } else { @input.read_iri(@scope, :property) }
  Property { iri, position }
}

fn Expander.read_value(edit self, expected: Expected) -> Node fails Problem {
  claim if succeeds {
    is_within(result.mention.term, old @generated_count, @generated_count)
  }

  claim if succeeds { @may_open(result.opens else :statement, result.mention) }
  claim if succeeds { @input.remaining() < old @input.remaining() }
  claim if succeeds { result.opens is not none or @spare_tokens() > 0 }

  position = @input.position()
  literal = @input.read_literal(@scope) else return @read_node(expected)
  Node { mention: Mention { term: :literal(literal), position } }
}

// Reads anything that can be a subject. Of a bracket or a list that isn't empty, it only reads the
// opening.
fn Expander.read_node(edit self, expected: Expected) -> Node fails Problem {
  claim if succeeds { @may_open(result.opens else :statement, result.mention) }
  claim if succeeds { @input.remaining() < old @input.remaining() }

  position = @input.position()
  var opens: Group? = none
  term = if @input.eat(:open_bracket) {
    if not @input.eat(:close_bracket) { opens = :brackets }
    @generate(position)
  } else if @input.eat(:open_list) {
    if not @input.eat(:close_list) { opens = :list }
    if opens is none { empty_list() } else { @generate(position) }
  } else {
    @input.read_name(@scope, expected)
  }

  Node { mention: Mention { term, position }, opens }
}
