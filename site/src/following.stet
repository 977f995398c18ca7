// Which calf is being followed, and how closely.
import ./camera { Camera }
import ./herd
import ./pair { Pair }
import ./span { Span }
import ./winding

// The calf is given by its place in herd.pairs. With no calf, there's nothing to be close to.
data Followed { calf: Int, is_close: Bool }

var followed: Followed? = none

pub live followed_calf: Int? = @followed?.calf
pub live followed_pair: Pair? = @followed_calf.map(index => herd.pairs[index])
pub live is_close: Bool = @followed?.is_close else false
pub live close_pair: Pair? = if @is_close { @followed_pair } else { none }

pub live camera_now: Camera = if @close_pair is some(pair) {
  Camera.close_on(Span.of(pair, winding.now))
} else {
  Camera.wide(winding.now)
}

pub fn follow(calf: Int?) {
  @followed = calf.map(index => Followed { calf: index, is_close: @is_close })
}

// The pairs are in the order in which they meet, so this starts with the next calf to be found.
pub fn follow_next() {
  first_lost = herd.pairs.partition_point(pair => pair.meets <= winding.now)
  follow((@followed_calf.map(index => index + 1) else first_lost) % herd.pairs.size)
}

pub fn toggle_closeness() {
  if edit @followed is some(current) { current.is_close = not current.is_close }
}
