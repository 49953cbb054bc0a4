// Which dye has which channel. Whatever chooses them, it can't break the claims on this type.

// A dye has at most one channel, since it has one entry.
pub type Assignment { pub readonly channel_of: List<Size?>, pub readonly channel_count: Size }
  claim every own in @channel_of {
    if own is some(channel) { channel < @channel_count }
  }
  // No channel is used twice.
  claim every a in 0..@channel_of.size {
    every b in 0..@channel_of.size {
      if a != b and @channel_of[a] is not none { @channel_of[a] != @channel_of[b] }
    }
  }

pub fn Assignment.empty(dye_count: Size, channel_count: Size) -> Assignment {
  Assignment { channel_of: List.filled(dye_count, none), channel_count }
}

pub fn Assignment.dye_in(self, channel: Size) -> Size? { @channel_of.find(channel) }

pub fn Assignment.is_used(self, channel: Size) -> Bool { @channel_of.has(channel) }

pub fn Assignment.left_out_count(self) -> Size { @channel_of.count(own => own is none) }

// Gives a dye a channel that's free, or with none takes its channel away.
pub fn Assignment.set(edit self, dye: Size, own: Size?) {
  require if own is some(channel) { channel < @channel_count and not @is_used(channel) }

  @channel_of[dye] = own
}
