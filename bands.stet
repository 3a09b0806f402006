// Counts low floor in part, by the rules' height bands.

import ./rules { HeightBand }
import ./statement { Band }

// Returns the bands that a room has floor in. `rising` are the rules' bands, lowest first.
// `reaching` has the floor that reaches `min_height`, and then the floor that reaches each's top.
pub fn find_bands(min_height: Int, rising: [HeightBand], reaching: [Int]) -> List<Band> {
  require reaching.size == rising.size + 1

  var bands = List<Band>()
  for i, band in rising {
    from = if i == 0 { min_height } else { rising[i - 1].below }
    area = reaching[i] - reaching[i + 1]
    if area != 0 {
      bands.push(Band { from, below: band.below, percent: band.percent, area })
    }
  }

  bands
}

// Adds each band's area at its percentage to the floor above the bands, and rounds down once.
pub fn area_after_bands(usable: Int, bands: [Band]) -> Int {
  above = usable - bands.sum(band => band.area)
  above + bands.sum(band => band.area * band.percent) / 100
}
