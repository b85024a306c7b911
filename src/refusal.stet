import ./scores { Id }

// A request that doesn't fit the store. Nothing was changed.
pub type Refusal =
  | not_a_store
  | folder_in_use
  | bad_measure_name(Text)
  | unknown_measure(Text)
  | repeated_measure(Text)
  | incomplete_product(id: Id, measure: Text)
  | unknown_product(Id)
