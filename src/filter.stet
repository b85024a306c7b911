// A filter is a list of checks. A product matches it by passing them all.
import ./catalog { Product }
import ./number_set { NumberSet }
import ./rows { Rows }
import ./store { Refusal }

// The name is `id`, or a measure's.
pub data Condition { name: Text, allowed: NumberSet }

pub fn Condition.negated(self) -> Condition {
  Condition { name: @name, allowed: @allowed.complement() }
}

pub type Field = id | measure(column: Int)

// A condition, with its field in place of its name.
pub data Check { field: Field, allowed: NumberSet }

pub spec fn Check.is_passed_by(self, product: Product) -> Bool {
  match @field {
    :id => @allowed.holds(product.id)
    :measure(column) => @allowed.holds(product.value(column))
  }
}

pub spec fn passes(product: Product, filter: [Check]) -> Bool {
  every check in filter { check.is_passed_by(product) }
}

// The conditions just as they were given, with a check for each.
pub spec fn by_field(conditions: [Condition], measures: [Text]) -> [Check] {
  conditions.map(condition => Check {
    field: if condition.name == "id" {
      :id
    } else {
      :measure(measures.find(condition.name) else -1)
    },
    allowed: condition.allowed,
  })
}

// Returns a filter that has one check for each name.
pub fn filter_for(conditions: [Condition], measures: [Text]) -> List<Check> {
  claim if succeeds {
    every product: Product {
      passes(product, result) == passes(product, by_field(conditions, measures))
    }
  }

  var filter = List<Check>()
  for name, alike in conditions.group_by(condition => condition.name) {
    refused = NumberSet.of(alike.flat_map(condition => condition.allowed.complement().ranges))
    filter.push(Check { field: field_named(name, measures), allowed: refused.complement() })
  }

  filter
}

fn field_named(name: Text, measures: [Text]) -> Field {
  if name == "id" { return :id }
  :measure(measures.find(name) else fail Refusal.unknown_measure(name))
}

pub fn row_passes(rows: Rows, row: Int, filter: [Check]) -> Bool {
  filter.all(check => match check.field {
    :id => check.allowed.has(rows.ids.get(row))
    :measure(column) => check.allowed.has(rows.columns[column].get(row))
  })
}
