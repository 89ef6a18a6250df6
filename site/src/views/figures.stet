// The closing screen's figures, for a staircase or for a whole night.
import ../rules/outcome { in_seconds }
import ../rules/passengers { Tally }
import ../rules/staircases { depot }

pub view Riders(riders: Tally) {
  <dl class="figures">
    <div class="home"><dt>"Home"</dt><dd>"{riders.home} of {riders.total()}"</dd></div>
    <div class.astray={riders.astray > 0}><dt>"Astray"</dt><dd>"{riders.astray}"</dd></div>
    <div><dt>"In the {depot}"</dt><dd>"{riders.aboard}"</dd></div>
  </dl>
}

pub view Times(ticks: Int, conductor_ticks: Int) {
  <dl class="figures times">
    <div><dt>"Time"</dt><dd>{in_seconds(ticks)}</dd></div>
    <div><dt>"Conductor's time"</dt><dd>{in_seconds(conductor_ticks)}</dd></div>
  </dl>
}
