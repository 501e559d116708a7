// A nest that packer.stet has chosen, and when it may leave.
import ./cover { Supply }
import ./network { CrateSize, size_count }

// A spare crate, and the position of the want that it's sent for.
pub data Item { crate: Supply, want: Size }

pub data Nest {
  lane: Size,
  lead: Size,        // The want that it was started for.
  earliest: Moment,  // It can leave at any time from `earliest` to `latest`.
  latest: Moment,
  by_size: [Item?; size_count] = [none; size_count],  // One of each at most, so that they nest.
  is_idle: Bool = true,  // None of its crates has a journey to finish first.
}

const longest_wait = 24h

// The soonest that it may be dated. A journey can run late, so a nest that waits for one shares its
// slack between that and its own.
pub fn Nest.not_before(self) -> Moment {
  require @earliest <= @latest

  // Waiting never makes it late, and leaves its own journey at least as much slack as it takes.
  claim @earliest <= result <= @latest and result - @earliest <= @latest - result
  claim result - @earliest == if @is_idle { 0h } else { 1h * min((@latest - @earliest) / 2h, 24) }

  if @is_idle { return @earliest }
  slack_hours = (@latest - @earliest) / 1h
  @earliest + min(1h * (slack_hours / 2), longest_wait)
}

// From the outermost inward.
pub fn Nest.items(self) -> List<Item> { @by_size.filter_map(item => item).reversed() }

pub fn Nest.outer_size(self) -> CrateSize {
  1 + (@by_size.find_last_where(item => item is not none) else panic("a nest has a crate"))
}
