// What's the same for every sensor in a run.
import ./greenhouse { Period }
import ./neighbors { Margin, max_offers }
import ./season { Season }

// With `fixed`, the first collectors keep the job for as long as they can, and nobody follows them.
pub table Policy | title: Str         | offers: Size {
  taking_turns   | "taking turns"     | max_offers
  fixed          | "fixed collectors" | 0
}

pub data Rules { policy: Policy, upload_every: Period, margin: Margin, season: Season? = none }

pub fn Rules.is_season(self) -> Bool { @season is not none }
