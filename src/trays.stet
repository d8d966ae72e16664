// How a sample is sown, and what makes a laboratory's counts for it valid.
import json { Json }

pub const max_trays = 40
pub const max_seeds_per_tray = 1_000
pub const max_seeds = max_trays * max_seeds_per_tray

pub type TrayCount = Int where 1 <= it <= max_trays
pub type TraySize = Int where 1 <= it <= max_seeds_per_tray

// A number of seeds in one tray, and in a whole sample.
pub type InTray = Int where 0 <= it <= max_seeds_per_tray
pub type Seeds = Int where 0 <= it <= max_seeds

// Every laboratory in a round sows each sample like this, so their counts can be compared directly.
pub data Sowing is Json { trays: TrayCount = 4, seeds_per_tray: TraySize = 100 }

pub data Tray is Json { normal: InTray, abnormal: InTray, ungerminated: InTray }

// A whole sample's counts.
pub data Totals is Json { normal: Seeds, abnormal: Seeds, ungerminated: Seeds }

// `tray` counts from 1.
pub type Miscount = wrong_number_of_trays | wrong_sum(tray: Int)

pub fn Sowing.seeds(self) -> Seeds { @trays * @seeds_per_tray }

// Returns the first thing that's wrong with these counts, or none if they're valid.
pub fn Sowing.miscount(self, trays: [Tray]) -> Miscount? {
  claim (result is none)
    == (trays.size == @trays and every tray in trays {
      tray.normal + tray.abnormal + tray.ungerminated == @seeds_per_tray
    })

  if trays.size != @trays { return :wrong_number_of_trays }
  for at, tray in trays {
    counted = tray.normal + tray.abnormal + tray.ungerminated
    if counted != @seeds_per_tray { return :wrong_sum(tray: at + 1) }
  }

  none
}

pub fn totals(trays: [Tray]) -> Totals {
  require trays.size <= max_trays
  claim result.normal == trays.sum(tray => tray.normal)
  claim result.abnormal == trays.sum(tray => tray.abnormal)
  claim result.ungerminated == trays.sum(tray => tray.ungerminated)

  Totals {
    normal: Seeds(trays.sum(tray => tray.normal)),
    abnormal: Seeds(trays.sum(tray => tray.abnormal)),
    ungerminated: Seeds(trays.sum(tray => tray.ungerminated)),
  }
}

// Valid counts account for every seed in the sample, which is the number that scoring goes by.
pub proof fn valid_counts_cover_the_sample(sowing: Sowing, trays: [Tray]) {
  require sowing.miscount(trays) is none
  claim trays.sum(tray => tray.normal + tray.abnormal + tray.ungerminated) == sowing.seeds()
}
