// Picks out the few entries of a stretch that a search has to examine, which are its *survivors*.
part proofs/sifter

import ./catalog { Product }
import ./lane { Stretch }
import ./row_scores { ScoredRow }
import ./sieve { Sieve, are_deficits_fair }
import ./source { Source }

pub type Sifter { sieve: Sieve, pub readonly survivors: List<Int> = [] }

// Whether the sieve has fair deficits for each of the source's lanes.
pub spec fn Sifter.suits(self, source: Source) -> Bool {
  @sieve.deficits().size == source.terms.size
    and (not source.is_faithful or every lane, term in source.terms {
      are_deficits_fair(
        @sieve.deficits()[lane],
        source.codebooks[lane],
        term.weight,
        source.ceilings[lane],
      )
    })
}

pub fn Sifter.new(source: Source) -> Sifter {
  claim result.suits(source)

  var sieve = Sieve.new()
  for at, term in source.terms {
    sieve.add_measure(source.codebooks[at], term.weight, source.ceilings[at])
  }

  Sifter { sieve }
}

// Lists the candidates' entries, in ranking order, that could be better than `best_loser`. That has
// already lost, so its bound holds for all the others.
pub fn Sifter.sift(edit self, source: Source, lane: Int, stretch: Stretch, best_loser: ScoredRow?) {
  proved require @suits(source) and source.can_trust_stretch(lane, stretch)
  claim @suits(source) and @has_kept_contenders(source, lane, stretch, best_loser?.score)

  @survivors.clear()
  if best_loser is some(loss) {
    @drop_losers(source, lane, stretch, loss.score)
  } else {
    for at in stretch.from..stretch.to {
      invariant every listed: Int { @survivors.has(listed) == (stretch.from <= listed < at) }

      @survivors.push(at)
    }
  }

  page = source.lanes[lane].page
  if not source.scope.admits_all() {
    @survivors.retain(at => source.screen.is_candidate(page.row(at)))
  }

  prove @has_kept_contenders(source, lane, stretch, best_loser?.score)

  // This puts the highest value first. `~` reverses the order as `-` would, but can't overflow on
  // the lowest Int. The sort is stable, so equal values stay in order of row.
  if stretch.is_falling { @survivors.sort_by(at => ~page.value(at)) }
}

// The survivors are in the stretch, and include each match that could score as much as `loss`.
pub spec fn Sifter.has_kept_contenders(
  self,
  source: Source,
  lane: Int,
  stretch: Stretch,
  loss: i128?,
) -> Bool {
  (every at in @survivors { stretch.from <= at < stretch.to })
    and (not source.is_faithful or every at in stretch.from..stretch.to {
      @survivors.has(at)
        or not source.is_match_at(lane, at)
        or (loss is some(limit) and source.product_at(lane, at).score(source.terms) < limit)
    })
}

// Lists the entries as survivors, apart from some whose products score less than `loss`.
fn Sifter.drop_losers(edit self, source: Source, lane: Int, stretch: Stretch, loss: i128) {
  proved require @suits(source)
    and source.can_trust_stretch(lane, stretch)
    and @survivors.is_empty()
  claim @sieve.deficits() == (old @sieve).deficits()
  claim @has_kept_contenders(source, lane, stretch, loss)

  Stretch { from, to, .. } = stretch
  scale = source.ceilings.sum() - loss
  best = source.entry_at(lane, stretch.best())
  allowance = scale - (source.ceilings[lane] - best.score)

  // A product whose deficits in the other lanes are over the allowance scores less than `loss`.
  prove every at in from..to {
    if source.is_faithful and source.is_match_at(lane, at) {
      deficit = deficit_of(source, source.product_at(lane, at), lane, source.terms.size)
      deficit >= 0
        and (deficit <= allowance or source.product_at(lane, at).score(source.terms) < loss)
    }
  } by {
    deficits_add_up(source, source.product_at(lane, at), lane, source.terms.size)
  }

  if allowance < 0 { return }
  @sieve.begin(to - from, allowance, scale)
  for other in 0..source.lanes.size {
    invariant @sieve.deficits() == (old @sieve).deficits()
    invariant @sieve.size() == to - from and @sieve.too_much() > allowance
    invariant if source.is_faithful {
      every at in from..to {
        not source.is_match_at(lane, at)
          or @sieve.counted(at - from)
            <= deficit_of(source, source.product_at(lane, at), lane, other)
      }
    }

    if other == lane { continue }
    if source.carried_codes(lane, other) is some(codes) {
      @sieve.add_codes(other, codes[from..to])
    } else {
      codes = List.filled_by(to - from, at => source.code_at(lane, from + at, other))
      @sieve.add_codes(other, codes)
    }
  }

  @sieve.list_survivors(from, edit @survivors)
}
