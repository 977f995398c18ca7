// The key to the colors, which is also a running sum of the herd.
import ./animal { Tally }
import ./family { Family }
import ./following

pub view TallyPanel(tally: Tally) {
  <section class="tally-panel" aria-label="The count">
    <dl>
      <div class="corral">
        <Count count={tally.in_corral} most={tally.total()}>"In the corral"</Count>
      </div>
      for family in Family.all {
        <div class="{family.name}">
          <Count count={tally.in_pen(family)} most={family.head_count()}>
            <button
              class="plain"
              aria-pressed={following.picked_family == family}
              on.click={following.toggle_family(family)}
            >
              {family.title}
            </button>
          </Count>
        </div>
      }
      <div class="total"><dt>"The whole herd"</dt><dd>"{tally.total()}"</dd></div>
    </dl>
  </section>
}

view Count(count: Int, most: Int, children: view()) {
  <dt style.--filled="{count * 100 / most}%">children()</dt>
  <dd>"{count}"</dd>
}
