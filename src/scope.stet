// The products that a search ranks: those that pass the filter and aren't pinned. The claims call
// each live one a *match*.
import ./catalog { Product }
import ./filter { Check, passes, row_passes }
import ./number_set { NumberSet, Range }
import ./rows { Rows }
import ./scores { Id }

pub data Scope { filter: List<Check> = [], pinned: NumberSet? = none }

pub spec fn Scope.admits(self, product: Product) -> Bool {
  passes(product, @filter) and not (@pinned is some(ids) and ids.holds(product.id))
}

pub fn Scope.new(filter: [Check], pinned: [Id]) -> Scope {
  claim every product: Product {
    result.admits(product) == (passes(product, filter) and not pinned.has(product.id))
  }

  if pinned.is_empty() { return Scope { filter: copy filter } }
  Scope { filter: copy filter, pinned: NumberSet.of(pinned.map(id => Range { low: id, high: id })) }
}

pub inline fn Scope.admits_all(self) -> Bool { @filter.is_empty() and @pinned is none }

pub inline fn Scope.is_pinned(self, id: Id) -> Bool { @pinned is some(ids) and ids.has(id) }

pub inline fn Scope.admits_row(self, rows: Rows, row: Int) -> Bool {
  claim every product: Product {
    if rows.is_product(row, product) { result == @admits(product) }
  }

  row_passes(rows, row, @filter) and not (@pinned is some(ids) and ids.has(rows.ids.get(row)))
}
