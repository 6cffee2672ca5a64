// All that's worked out from the inputs, which is what both reports show.
import ./balance { Survey }
import ./changeover { Changeover }
import ./installation { Installation }
import ./quote { Cost }
import ./season { Season }
import ./weather { Bin }

pub data Findings {
  installation: Installation,
  season: Season,
  survey: Survey,
  cost: Cost?,              // This needs prices.
  changeover: Changeover?,  // This needs prices and a furnace.
}

pub fn Findings.of(take installation: Installation, bins: [Bin]) -> Findings {
  Installation { pump, house, .. } = installation
  backup = installation.backup_in_use()
  season = Season.of(pump, house, backup, bins)
  survey = Survey.of(pump, house, backup)
  cost = installation.prices.map(prices => Cost.of(season.energy, backup.kind, prices))
  changeover: Changeover? = match (backup.kind, installation.prices) {
    (:furnace(efficiency), some(prices)) => Changeover.of(pump, house, efficiency, prices)
    else => none
  }

  Findings { installation, season, survey, cost, changeover }
}
