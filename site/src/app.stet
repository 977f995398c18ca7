import widgets/shortcuts { Command, Listener }
import ./calf_panel { CalfPanel }
import ./clock_panel { ClockPanel }
import ./day { dawn, dusk, minute }
import ./following
import ./grip
import ./light { Daylight }
import ./picture { Picture }
import ./tally_panel { TallyPanel }
import ./winding

// Nothing on the page goes by the real time or by chance, and only the reel counts frames.
claim never uses Clock
claim never uses Timer
claim never uses Random
claim never uses Window.next_frame except [winding.keep_moving]

type Shortcut = earlier | later | to_dawn | to_dusk | let_go

const commands: List<Command<Shortcut>> = [
  Command { id: :earlier, label: "A minute earlier", keys: "left" },
  Command { id: :later, label: "A minute later", keys: "right" },
  Command { id: :to_dawn, label: "Dawn", keys: "home" },
  Command { id: :to_dusk, label: "Dusk", keys: "end" },
  Command { id: :let_go, label: "Let go", keys: "escape" },
]

var listener = Listener()

fn press_key(event: KeyEvent) {
  shortcut = @listener.press(event, commands) else return
  match shortcut {
    :earlier => winding.turn(-minute)
    :later => winding.turn(minute)
    :to_dawn => winding.jump_to(dawn)
    :to_dusk => winding.jump_to(dusk)
    :let_go => following.follow(none)
  }
}

view Page() {
  <main class="light" on.keydown={press_key(event)} on.pointerdown={grip.watch_for_pinch(event)}>
    <Daylight sun={winding.sun_now}/>
    <header>
      <h1>"Unstirring the Herd"</h1>
      <p>
        "Today five families sort their reindeer. "
        "Stir the herd clockwise to wind the day forward, or the other way to wind it back."
      </p>
    </header>
    <Picture/>
    <ClockPanel/>
    <CalfPanel/>
    <TallyPanel tally={winding.tally}/>
  </main>
}
