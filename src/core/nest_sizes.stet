// Checks that a posted nest fits together. Crates nest like dolls: each holds one other directly,
// which has to be smaller.
import ./network { CrateSize }

pub type NestSizes { pub readonly inward: List<CrateSize> = [] }
  // Each crate is smaller than every one that's around it.
  claim every inner in 0..@inward.size {
    every outer in 0..inner { @inward[inner] < @inward[outer] }
  }

pub fn NestSizes.new() -> NestSizes {
  claim result.inward.is_empty()

  NestSizes {}
}

// Puts a crate in the innermost one. Returns false if it doesn't fit.
pub fn NestSizes.put_inside(edit self, size: CrateSize) -> Bool {
  claim result == every around in old @inward { size < around }
  claim @inward == if result { old @inward + [size] } else { old @inward }

  if @inward.last() is some(innermost) and size >= innermost { return false }
  @inward.push(size)
  true
}
