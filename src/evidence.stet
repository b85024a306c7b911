// What a query has learned so far, and the bounds on scores that follow from it.
//
// A query reads one *lane* for each measure that it weighs. A lane is that measure's index in
// ranking order: the most points first, and equal points by identifier.
//
// The claims are about any product that the evidence `allows`, which is one that contradicts
// nothing that has been read. Each method that learns something claims that it rules out no real
// product, so the bounds hold for all of those.
import ./scores { Id, Points, Scored }

// The least and the most points that any product has in a lane.
pub data Span { floor: Points, ceiling: Points }

// No product that the lane hasn't shown yet is ahead of `frontier`.
data Lane { floor: Points, frontier: Scored }

// A product as it really is, with its points in each lane.
pub data Product { id: Id, points: List<Points> }

// A product's points in each lane, where they're known.
pub type Known = List<Points?>

// A product ranks no worse than `lower`, and no better than `upper`.
pub data Bounds { lower: Scored, upper: Scored }

pub fn Bounds.is_exact(self) -> Bool { @lower == @upper }

pub type Evidence {
  lanes: List<Lane>,
  pub readonly seen: Map<Id, Known> = Map(),
  may_have_unseen: Bool = true,
}
  claim every _, known in @seen { known.size == @lanes.size }

// Whether `place` is at least as good as the product's true place.
pub spec fn is_upper_bound(place: Scored, product: Product) -> Bool {
  score = product.points.sum()
  score < place.score or (score == place.score and product.id >= place.id)
}

spec fn Lane.allows(self, known: Points?, id: Id, points: Points) -> Bool {
  if known is some(value) { return points == value }
  @floor <= points and not Scored { id, score: points }.is_ahead_of(@frontier)
}

spec fn Evidence.known_at(self, id: Id, lane: Int) -> Points? { try (try @seen.get(id)).get(lane) }

pub spec fn Evidence.allows(self, product: Product) -> Bool {
  product.points.size == @lanes.size
    and (@may_have_unseen or @seen.has(product.id))
    and every at in 0..@lanes.size {
      @lanes[at].allows(@known_at(product.id, at), product.id, product.points[at])
    }
}

pub fn Evidence.new(spans: [Span]) -> Evidence {
  claim every product: Product {
    if product.points.size == spans.size
        and every at, span in spans { span.floor <= product.points[at] <= span.ceiling } {
      result.allows(product)
    }
  }

  Evidence {
    lanes: spans.map(span => Lane {
      floor: span.floor,
      frontier: Scored { id: Int.min_value(), score: span.ceiling },
    }),
  }
}

pub fn Evidence.lane_count(self) -> Size { @lanes.size }

// Records a lane's next entry.
pub fn Evidence.record_entry(edit self, lane: Size, id: Id, points: Points) {
  require lane < @lane_count()

  // A sorted lane has already shown each other product, or has it further on.
  claim every product: Product {
    if (old self).allows(product)
        and if product.id == id {
          product.points[lane] == points
        } else {
          (old self).known_at(product.id, lane) is not none
            or Scored { id, score: points }.is_ahead_of(Scored {
              id: product.id,
              score: product.points[lane],
            })
        } {
      @allows(product)
    }
  }

  lane_count = @lanes.size
  @lanes[lane].frontier = Scored { id, score: points }
  @seen.get_or_insert_by(id, () => List.filled(lane_count, none))[lane] = points
}

// Records that a lane has ended. Each lane lists every product, so they've all been seen.
pub fn Evidence.record_end(edit self) {
  claim every product: Product {
    if (old self).allows(product) and (old @seen).has(product.id) { @allows(product) }
  }

  @may_have_unseen = false
}

// Records a product that was looked up directly.
pub fn Evidence.record_product(edit self, found: Product) {
  require found.points.size == @lane_count()
  claim every product: Product {
    if (old self).allows(product) and (product.id != found.id or product == found) {
      @allows(product)
    }
  }

  @seen[found.id] = found.points.map(points => some(points))
}

// Returns the best place that a product could have if no lane has shown it, or none if there's no
// such product. To reach that score it has to match every lane's frontier, so its identifier comes
// after theirs. That lets a query stop in the middle of a long run of ties.
pub fn Evidence.unseen_bound(self) -> Scored? {
  claim every product: Product {
    if @allows(product) and not @seen.has(product.id) {
      result is some(bound) and is_upper_bound(bound, product)
    }
  }

  if not @may_have_unseen { return none }
  var bound = Scored { id: Int.min_value(), score: 0 }
  for at, lane in @lanes {
    invariant every product: Product {
      if @allows(product) and not @seen.has(product.id) {
        score = product.points[..at].sum()
        score < bound.score or (score == bound.score and product.id >= bound.id)
      }
    }

    bound = Scored { id: max(bound.id, lane.frontier.id), score: bound.score + lane.frontier.score }
  }

  bound
}

// Returns none for a product that hasn't been seen.
pub fn Evidence.bounds(self, id: Id) -> Bounds? {
  claim (result is not none) == @seen.has(id)
  claim if result is some(bounds) { bounds.lower.id == id and bounds.upper.id == id }

  claim every product: Product {
    if @allows(product) and product.id == id and result is some(bounds) {
      bounds.lower.score <= product.points.sum() <= bounds.upper.score
    }
  }

  known = try @seen.get(id)
  var lower = i128(0), upper = i128(0)
  for at, lane in @lanes {
    invariant every product: Product {
      if @allows(product) and product.id == id { lower <= product.points[..at].sum() <= upper }
    }

    lower += known[at] else lane.floor
    upper += if known[at] is some(points) { points } else { lane.frontier.score }
  }

  Bounds { lower: Scored { id, score: lower }, upper: Scored { id, score: upper } }
}
