// The instrument has two channels, one for each photon of a pair.

pub type Channel = a | b

// One value for each channel.
pub data Both<T> { a: T, b: T }

pub fn Both.at(self, channel: Channel) -> edit T {
  match channel {
    :a => @a
    :b => @b
  }
}
