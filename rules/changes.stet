// What a statement may change in the state that it passes on. These are only for claims.

import ../types/statements { Content }
import ../syntax/document { Document }
import ./blanks
import ./sizes

// Whether `after` is the state that a statement with this content should leave.
pub spec fn are_right(before: Document, after: Document, content: Content) -> Bool {
  after.limit == before.limit
    and after.format == before.format
    and after.scope.stem == before.scope.stem
    and match content {
      :broken(_) => identical(after, before)
      :facts(triples) => identical(after.scope, before.scope)
        and after.generated_count >= before.generated_count
        and blanks.numbered_within(triples, before.generated_count, after.generated_count)
        and blanks.are_introduced_once(triples)
        and blanks.have_one_origin(triples)
        and sizes.fits(sizes.of_facts(triples), after.limit)
      :opening(graph) => identical(after.scope, before.scope)
        and if graph is some(named) and blanks.number_of(named.name) is some(number) {
          number == before.generated_count + 1 and after.generated_count == number
        } else {
          after.generated_count == before.generated_count
        }
      :closing => identical(after, before)
      :base(base) => after.scope.base == base
        and sizes.fits(sizes.of_scope(after.scope), after.limit)
        and identical(after.scope.prefixes, before.scope.prefixes)
        and after.generated_count == before.generated_count
      :prefix(prefix, namespace) => after.scope.base == before.scope.base
        and sizes.fits(sizes.of_scope(after.scope), after.limit)
        and after.generated_count == before.generated_count
        and after.scope.prefixes.get(prefix) == namespace
        and every other: Text {
          other == prefix or after.scope.prefixes.get(other) == before.scope.prefixes.get(other)
        }
    }
}
