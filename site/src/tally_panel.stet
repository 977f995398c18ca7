// The key to the colors, which is also a running sum of the herd.
import ./animal { Tally }
import ./family { Family }

pub view TallyPanel(tally: Tally) {
  <section aria-label="The count">
    <dl>
      <div class="corral">
        <Count name="In the corral" count={tally.in_corral} most={tally.total()}/>
      </div>
      for family in Family.all {
        <div class="{family.name}">
          <Count name={family.title} count={tally.in_pen(family)} most={family.head_count()}/>
        </div>
      }
      <div class="total"><dt>"The whole herd"</dt><dd>"{tally.total()}"</dd></div>
    </dl>
  </section>
}

view Count(name: Str, count: Int, most: Int) {
  <dt style.--filled="{count * 100 / most}%">{name}</dt>
  <dd>"{count}"</dd>
}
