// Which calf is being followed, and how closely, or else which family is picked out.
import ./camera { Camera, Framing }
import ./family { Family }
import ./herd
import ./pair { Pair }
import ./span { Span }
import ./winding

// The calf is given by its place in herd.pairs. With no calf, there's nothing to be close to.
pub type Subject = whole_herd | calf(index: Int, framing: Framing) | family(Family)

pub fn Subject.framing(self) -> Framing {
  if self is :calf(_, framing) { framing } else { :wide }
}

pub var subject = Subject.whole_herd

pub live has_subject = @subject is not :whole_herd
pub live picked_family: Family? = if @subject is :family(family) { family } else { none }
pub live followed_calf: Int? = if @subject is :calf(index, _) { index } else { none }
pub live followed_pair: Pair? = @followed_calf.map(index => herd.pairs[index])
pub live framing: Framing = @subject.framing()

pub live camera_now: Camera = match (@framing, @followed_pair) {
  (:close, some(pair)) => Camera.close_on(Span.of(pair, winding.now))
  else => Camera.wide(winding.now)
}

// Following none lets go of a family as well.
pub fn follow(calf: Int?) {
  @subject = if calf is some(index) { :calf(index, @framing) } else { :whole_herd }
}

pub fn toggle_family(family: Family) {
  @subject = if @picked_family == family { :whole_herd } else { :family(family) }
}

// The pairs are in the order in which they meet, so this starts with the next calf to be found.
pub fn follow_next() {
  first_lost = herd.pairs.partition_point(pair => pair.meets <= winding.now)
  follow((@followed_calf.map(index => index + 1) else first_lost) % herd.pairs.size)
}

pub fn toggle_framing() {
  index = @followed_calf else return
  @subject = :calf(index, if @framing is :wide { :close } else { :wide })
}
