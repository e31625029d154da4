// Learns which optional features break with each peer, keeps the most valuable set that works, and
// tries the dropped features again later.

pub module

import ./core/catalog

pub type Feature = catalog.Feature
pub type InvalidFeatures = catalog.InvalidFeatures
