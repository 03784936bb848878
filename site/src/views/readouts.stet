// The figures that are chalked on the blackboard.
import ../rules/notes
import ../rules/pitch { pitch }
import ../state/desk

pub view Readouts() {
  live hertz = pitch(desk.strip.setup)

  <dl>
    <div class="pitch">
      <dt>"Pitch"</dt>
      <dd class="figure">"{@hertz.to_fixed(1)} Hz"</dd>
      <dd>{notes.describe(@hertz)}</dd>
    </div>
    <div class="slaps">
      <dt>"Slaps"</dt>
      <dd class="figure">{desk.strip.contacts.with_commas()}</dd>
      <dd class="total">"{desk.strip.total_contacts.with_commas()} in all"</dd>
      if desk.strip.setup.coin is not none or desk.strip.clinks > 0 {
        <dd class="clinks">"and {desk.strip.clinks.with_noun("coin clink", "coin clinks")}"</dd>
      }
    </div>
  </dl>
}
