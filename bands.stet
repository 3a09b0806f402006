// Counts low floor in part, by the rules' height bands.
//
// A room's floor "after bands" is its usable floor, with each band counted at its percentage.
// That's before any share by use, so it's what the room would include if it were living space.

import ./rules { HeightBand }
import ./statement { Band, RoomStatement }

// Returns the bands that a room has floor in. `rising` are the rules' bands, lowest first.
// `reaching` has the floor that reaches `min_height`, and then that which reaches each band's top.
pub fn find_bands(min_height: Int, rising: [HeightBand], reaching: [Int]) -> List<Band> {
  require reaching.size == rising.size + 1
  claim lists_bands(result, min_height, rising, reaching)

  var bands = List<Band>()
  for i, band in rising {
    invariant every done in bands {
      any k in 0..i { is_band_at(k, done, min_height, rising, reaching) }
    }

    invariant bands.map(done => done.below)
      == range_list(0, i).filter(k => reaching[k] != reaching[k + 1]).map(k => rising[k].below)
    invariant bands.sum(done => done.area) == reaching[0] - reaching[i]
    invariant bands.sum(done => done.area * done.percent) == hundredths_in(rising[..i], reaching)

    from = if i == 0 { min_height } else { rising[i - 1].below }
    area = reaching[i] - reaching[i + 1]
    if area != 0 {
      bands.push(Band { from, below: band.below, percent: band.percent, area })
    }
  }

  bands
}

// Adds each band's area at its percentage to the floor above the bands, and rounds down once.
pub fn area_after_bands(usable: Int, bands: [Band]) -> Int {
  claim result == after_bands_by_rule(usable, bands)
  claim if every band in bands { band.area >= 0 and 0 <= band.percent <= 100 } {
    usable - bands.sum(band => band.area) <= result <= usable
  }

  above = usable - bands.sum(band => band.area)
  above + bands.sum(band => band.area * band.percent) / 100
}

pub spec fn after_bands_by_rule(usable: Int, bands: [Band]) -> Int {
  usable - bands.sum(band => band.area) + bands.sum(band => band.area * band.percent) / 100
}

pub spec fn after_bands_of(line: RoomStatement) -> Int { line.usable - line.excluded.reduced }

pub spec fn after_bands_of_each(lines: [RoomStatement]) -> [Int] {
  lines.map(line => after_bands_of(line))
}

// Each band that has floor is listed once, in order, and nothing else is.
pub spec fn lists_bands(
  bands: [Band],
  min_height: Int,
  rising: [HeightBand],
  reaching: [Int],
) -> Bool {
  opaque

  if reaching.size != rising.size + 1 { return false }
  with_floor = range_list(0, rising.size).filter(i => reaching[i] != reaching[i + 1])

  bands.map(band => band.below) == with_floor.map(i => rising[i].below)
    and (every band in bands {
      any i in 0..rising.size { is_band_at(i, band, min_height, rising, reaching) }
    })
    and bands.sum(band => band.area) == reaching[0] - reaching[rising.size]
    and bands.sum(band => band.area * band.percent) == hundredths_in(rising, reaching)
}

spec fn is_band_at(
  i: Int,
  band: Band,
  min_height: Int,
  rising: [HeightBand],
  reaching: [Int],
) -> Bool {
  band.from == (if i == 0 { min_height } else { rising[i - 1].below })
    and band.below == rising[i].below
    and band.percent == rising[i].percent
    and band.area == reaching[i] - reaching[i + 1]
}

// What a room's usable floor counts for, in hundredths and with no rounding.
pub spec fn hundredths(rising: [HeightBand], reaching: [Int]) -> Int {
  hundredths_in(rising, reaching) + 100 * reaching[rising.size]
}

// The same, for just the floor that's in the bands.
spec fn hundredths_in(rising: [HeightBand], reaching: [Int]) -> Int {
  last = rising.size - 1
  if last < 0 or reaching.size <= rising.size { return 0 }
  hundredths_in(rising[..last], reaching)
    + (reaching[last] - reaching[last + 1]) * rising[last].percent
}

// Rounding the floor that reaches a height moves some into the band below, which counts for less.
// The floor above these bands counts at `top_percent`.
pub proof fn more_floor_never_counts_less(
  rising: [HeightBand],
  rounded: [Int],
  exact: [Int],
  scale: Int,
  top_percent: Int,
) {
  require rising.size < rounded.size == exact.size
  require every i, area in rounded { area * scale <= exact[i] }
  require every i in 1..rising.size { rising[i - 1].percent <= rising[i].percent }
  require top_percent >= 0 and every band in rising { band.percent >= 0 }
  require rising.is_empty() or rising[rising.size - 1].percent <= top_percent
  claim (hundredths_in(rising, rounded) + top_percent * rounded[rising.size]) * scale
    <= hundredths_in(rising, exact) + top_percent * exact[rising.size]

  last = rising.size - 1
  if last >= 0 {
    more_floor_never_counts_less(rising[..last], rounded, exact, scale, rising[last].percent)

    // This is why the percentages have to rise: it's what rounding at this band's top costs.
    prove (top_percent - rising[last].percent) * (exact[last + 1] - rounded[last + 1] * scale) >= 0
  }
}

pub proof fn one_list_of_bands(
  a: [Band],
  b: [Band],
  min_height: Int,
  rising: [HeightBand],
  reaching: [Int],
) {
  require lists_bands(a, min_height, rising, reaching)
    and lists_bands(b, min_height, rising, reaching)
  require every i in 1..rising.size { rising[i - 1].below < rising[i].below }
  claim a == b
}
