// An invitation to follow a calf, or the story of the one that's being followed.
import ./braid { Braid }
import ./day { Tick }
import ./following
import ./herd
import ./pair { Pair }
import ./room { Room }
import ./span { Span }
import ./story
import ./winding

pub view CalfPanel() {
  live is_following = following.followed_pair is not none

  <section class="calf-panel" aria-label="The calves">
    <div class="story">
      if following.followed_pair is some(pair) {
        <Biography pair={pair} now={winding.now}/>
      } else {
        <p class="of-calves">
          "{story.of_calves(herd.pairs, winding.now)} Touch a calf to see the pair’s paths."
        </p>
      }
      <Room class="room" sentences={story.all_of_pairs}/>
    </div>
    <div class="row">
      <button on.click={following.follow_next()}>
        if @is_following { "Another calf" } else { "Follow a calf" }
      </button>
      if @is_following {
        <button class="closer" on.click={following.toggle_framing()}>
          if following.framing is :close { "See it all" } else { "Look closer" }
        </button>
        <button on.click={following.follow(none)}>"Let go"</button>
      }
    </div>
  </section>
}

view Biography(pair: Pair, now: Tick) {
  <div class="biography {pair.mother.family.name}">
    <div class="heading">
      <h2 aria-live="polite">{pair.calf_name}</h2>
      <p class="distance">{story.of_distance(Span.of(pair, now).millimeters())}</p>
    </div>
    <Braid pair={pair} now={now}/>
    <p class="stage">{story.of_pair(pair, now)}</p>
    <p class="key">
      <span class="of-calf">"its path"</span> <span class="of-mother">"its mother’s"</span>
    </p>
    <div class="milestones">
      for (title, tick) in story.milestones(pair) key title {
        <button class="plain" class.passed={now >= tick} on.click={winding.rush_to(tick)}>
          "{title} " <time>{day.clock(tick)}</time>
        </button>
      }
    </div>
  </div>
}
