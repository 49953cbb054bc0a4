// The estimates as whole numbers, so that the decisions that rest on them are exact.
import ./optics { Optics }
import ./settings { Settings }

// `full_signal` is all of a dye's light under one laser at its peak. A channel's lasers add up, and
// there are fewer than ten million wavelengths that they can have.
pub type Signal = Int where 0 <= it <= 10_000_000 * full_signal
pub const full_signal = 100_000_000

pub data Signals { by_dye: List<List<Signal>>, channel_count: Size }
  where every row in by_dye { row.size == channel_count }

// Whether there's a row for each dye and a column for each channel, and each cell is that pair's.
pub spec fn Signals.are_estimates_of(self, optics: Optics) -> Bool {
  @by_dye.size == optics.dyes.size
    and @channel_count == optics.channels.size
    and every dye, row in @by_dye {
      every channel, signal in row { signal == rounded(optics.signal(dye, channel)) }
    }
}

pub fn Signals.estimate(optics: Optics) -> Signals {
  claim result.are_estimates_of(optics)

  channel_count = optics.channels.size
  by_dye = List.filled_by(optics.dyes.size, dye => {
    List.filled_by(channel_count, channel => rounded(optics.signal(dye, channel)))
  })

  Signals { by_dye, channel_count }
}

fn rounded(share: F64) -> Signal {
  (share * F64(full_signal)).round().to_int() else panic("each laser adds at most 1 to a share")
}

pub fn Signals.dye_count(self) -> Size { @by_dye.size }

// The signals of just these dyes, in this order.
pub fn Signals.of_dyes(self, dyes: [Size]) -> Signals {
  Signals { by_dye: dyes.map(dye => @by_dye[dye]), channel_count: @channel_count }
}

// The minimum signal, in a Signal's units.
pub fn floor(settings: Settings) -> Signal { settings.min_signal.units * (full_signal / 1000) }

// The least signal with which a channel suits a dye.
pub fn Signals.needed(self, dye: Size, settings: Settings) -> Signal {
  brightest = @by_dye[dye].max() else return floor(settings)

  // Rounding may have raised the brightest signal by half a unit, and lowered another by as much.
  // Without allowing for that, 1/3 would be less than half of 2/3.
  max(floor(settings), (settings.min_share.units * (2 * brightest - 1) - 1000).ceil_div(2000))
}

pub fn percent_text(signal: Signal) -> Text {
  "{(F64(signal) * 100.0 / F64(full_signal)).to_fixed(1)}%"
}
