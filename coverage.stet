// Picks the transmitters for a warning: they reach every target region, and wake as few people
// outside it as possible.

pub module

import ./regions

pub type Region = regions.Region
pub type Regions = regions.Regions
