// The three percentages that a visitor sets, which say what suits a dye and what counts as a leak.

pub type Percent = Decimal(1)
pub type Limit = Percent where 0 <= it <= 100
pub type MinSignal = Percent where 0.1 <= it <= 100
pub type MinShare = Percent where 0 <= it <= 100

pub data Settings {
  limit: Limit = 5,           // the cross-talk above which it's a leak
  min_signal: MinSignal = 1,  // the least that a channel has to see of a dye to suit it
  min_share: MinShare = 50,   // how much of the dye's brightest signal it has to get as well
}

pub const defaults = Settings {}
