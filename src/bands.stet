// Turns a score into a strength band.
import ./scoring { Bits }

// From the weakest to the strongest.
pub type Band = weak | fair | good | strong

// The score at which each band begins.
pub data Bands { fair: Bits = 24, good: Bits = 36, strong: Bits = 48 }
  where fair <= good <= strong, "must rise from fair to good to strong"

pub fn Bands.least_bits(self, band: Band) -> Bits {
  match band {
    :weak => 0
    :fair => @fair
    :good => @good
    :strong => @strong
  }
}

pub fn Bands.band_of(self, bits: Int) -> Band {
  claim every band: Band {
    if bits >= 0 { (Int(result) >= Int(band)) == (bits >= @least_bits(band)) }
  }

  if bits >= @strong { return :strong }
  if bits >= @good { return :good }
  if bits >= @fair { :fair } else { :weak }
}

expect [0, 23, 24, 35, 36, 47, 48].map(bits => Bands {}.band_of(bits))
  == [:weak, :weak, :fair, :fair, :good, :good, :strong]
