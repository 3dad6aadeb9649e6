// Each bay makes necklaces from its own family of beads, so a glance tells where a bead belongs.
pub table Family | title: Str {
  ember          | "Ember"
  ocean          | "Ocean"
  meadow         | "Meadow"
}

pub table Bead | family: Family {
  heart        | :ember
  star         | :ember
  hexagon      | :ember
  drop         | :ocean
  pearl        | :ocean
  diamond      | :ocean
  leaf         | :meadow
  flower       | :meadow
  butterfly    | :meadow
}

pub fn Family.beads(self) -> List<Bead> { Bead.all.filter(bead => bead.family == self) }
