// Groups the wet cells into bands.

// The cells from `first` to `last`, both included, counted from the bottom.
pub data Band { first: Size, last: Size }

// Says that every cell of the band is wet, and that it can't be made longer at either end.
pub spec fn is_maximal_run(band: Band, wet: [Bool]) -> Bool {
  band.first <= band.last < wet.size
    and (every i in band.first..=band.last { wet[i] })
    and (band.first == 0 or not wet[band.first - 1])
    and (band.last == wet.size - 1 or not wet[band.last + 1])
}

pub spec fn are_sorted_and_disjoint(bands: [Band]) -> Bool {
  every j in 0..bands.size {
    every i in 0..j { bands[i].last < bands[j].first }
  }
}

pub spec fn is_marked(bands: [Band], cell: Int) -> Bool {
  any band in bands { band.first <= cell <= band.last }
}

// Takes a flag for each cell, from the bottom up.
pub fn find(wet: [Bool]) -> List<Band> {
  claim every band in result { is_maximal_run(band, wet) }
  claim are_sorted_and_disjoint(result)
  claim every i in 0..wet.size {
    if wet[i] { is_marked(result, i) }
  }

  var bands = List<Band>(), first = 0
  for at, is_wet in wet {
    // The cells from `first` up to `at` are the run so far. The finished bands all lie below it.
    invariant every band in bands { is_maximal_run(band, wet) and band.last < first }
    invariant every i in first..at { wet[i] }
    invariant if first < at { at < wet.size and wet[at] }
    invariant every i in 0..first {
      if wet[i] { is_marked(bands, i) }
    }

    continues_above = at + 1 < wet.size and wet[at + 1]
    if is_wet and continues_above { continue }
    if is_wet { bands.push(Band { first, last: at }) }
    first = at + 1
  }

  bands
}
