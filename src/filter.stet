// A filter is a list of checks. A product matches it by passing them all.
import ./catalog { Product }
import ./number_set { NumberSet, Range, is_in_any }
import ./refusal { Refusal }
import ./rows { Rows }

// The name is `id`, or a measure's.
pub data Condition { name: Text, allowed: NumberSet }

pub fn Condition.negated(self) -> Condition {
  Condition { name: @name, allowed: @allowed.complement() }
}

pub type Field = id | measure(column: Int)

// A condition, with its field in place of its name.
pub data Check { field: Field, allowed: NumberSet }

pub spec fn Check.is_passed_by(self, product: Product) -> Bool {
  match @field {
    :id => @allowed.holds(product.id)
    :measure(column) => @allowed.holds(product.value(column))
  }
}

pub spec fn passes(product: Product, filter: [Check]) -> Bool {
  every check in filter { check.is_passed_by(product) }
}

// The conditions just as they were given, with a check for each.
pub spec fn by_field(conditions: [Condition], measures: [Text]) -> [Check] {
  require measures.size <= Int.max_value()
  claim result.size == conditions.size

  conditions.map(condition => Check {
    field: if condition.name == "id" {
      :id
    } else {
      :measure(measures.find(condition.name) else -1)
    },
    allowed: condition.allowed,
  })
}

// Returns a filter that has one check for each name.
pub fn filter_for(conditions: [Condition], measures: [Text]) -> List<Check> {
  claim if succeeds {
    every product: Product {
      passes(product, result) == passes(product, by_field(conditions, measures))
    }
  }

  checks = conditions.map(condition => Check {
    field: field_named(condition.name, measures),
    allowed: condition.allowed,
  })

  merged(checks)
}

fn merged(checks: [Check]) -> List<Check> {
  claim every product: Product { passes(product, result) == passes(product, checks) }

  var filter = List<Check>(), fields = List<Field>()
  for at, check in checks {
    invariant every done in 0..at { fields.has(checks[done].field) }
    invariant every product: Product {
      passes(product, filter)
        == every each in checks { not fields.has(each.field) or each.is_passed_by(product) }
    }

    if fields.has(check.field) { continue }
    fields.push(check.field)
    filter.push(merged_for(check.field, checks))
  }

  filter
}

// Returns one check that stands for all those of a field.
fn merged_for(field: Field, checks: [Check]) -> Check {
  claim every product: Product {
    result.is_passed_by(product)
      == every check in checks { check.field != field or check.is_passed_by(product) }
  }

  var refused = List<Range>()
  for at, check in checks {
    invariant every number in Int.min_value()..=Int.max_value() {
      is_in_any(refused, number)
        == any done in checks[..at] { done.field == field and not done.allowed.holds(number) }
    }

    if check.field == field { refused.extend(check.allowed.complement().ranges) }
  }

  Check { field, allowed: NumberSet.of(refused).complement() }
}

fn field_named(name: Text, measures: [Text]) -> Field {
  if name == "id" { return :id }
  :measure(measures.find(name) else fail Refusal.unknown_measure(name))
}

pub fn row_passes(rows: Rows, row: Int, filter: [Check]) -> Bool {
  claim every product: Product {
    if rows.is_product(row, product) { result == passes(product, filter) }
  }

  filter.all(check => match check.field {
    :id => check.allowed.has(rows.ids.get(row))
    :measure(column) => check.allowed.has(rows.columns[column].get(row))
  })
}
