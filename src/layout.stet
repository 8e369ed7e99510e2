// Where things are in the picture, in pixels from its top left, and the colors that they share.
import ./rhythm { Foot }

pub const tile = 30
pub const bay = 240  // Each worker has one, with his tub in the middle.
pub const margin = 30
pub const height = 750

pub const wall_foot = 570
pub const rim = 510  // The workers stand at this height.
pub const partition_top = 478
pub const partition_half_width = 16
pub const tub_foot = 622

pub fn width(workers: Int) -> Int { workers * bay + 2 * margin }
pub fn tub_x(worker: Int) -> Int { margin + worker * bay + bay / 2 }

// Where a foot comes down, from the middle of the tub. The workers face us.
pub fn foot_x(foot: Foot) -> Int {
  if foot is :left { 24 } else { -24 }
}

pub const ink = "#3d2f3a"
pub const cream = "#fffaf0"
pub const gold = "#f2b632"
pub const terracotta = "#c8623f"
pub const purple = "#8a4aa0"
pub const teal = "#2f6f73"
pub const water = "#6fc3dc"
