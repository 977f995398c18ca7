import ./clock_panel { ClockPanel }
import ./picture { Picture }

view Page() {
  <main class="light">
    <header>
      <h1>"Unstirring the Herd"</h1>
      <p>"Five families’ reindeer have grazed as one herd since summer. Today they’re sorted."</p>
    </header>
    <Picture/>
    <ClockPanel/>
  </main>
}
