// Says where the charge is, and how near the air is to breaking down.
import ./storm/bolt { breakdown }
import ./storm/storm { Reading }

pub view Instruments(reading: Reading) {
  percent = (reading.strongest_field / breakdown * 100).to_int_clamped(0, 999)

  <section class="instruments" aria-label="Instruments">
    <dl>
      <div class="negative"><dt>"Small grains"</dt><dd>{signed(reading.small_grains)}</dd></div>
      <div class="positive"><dt>"Large grains"</dt><dd>{signed(reading.large_grains)}</dd></div>
      <div><dt>"Ground"</dt><dd>{signed(reading.ground)}</dd></div>
      <div class="total">
        <dt>"Total charge"</dt>
        <dd>{signed(reading.small_grains + reading.large_grains + reading.ground)}</dd>
      </div>
    </dl>
    <label>
      <span>"Field at {percent}% of breakdown"</span>
      <progress max="100" value={min(percent, 100)}></progress>
    </label>
  </section>
}

fn signed(charge: Int) -> Text {
  if charge == 0 {
    "0"
  } else if charge > 0 {
    "+{charge.with_commas()}"
  } else {
    "−{charge.abs().with_commas()}"
  }
}

expect [-1234, 0, 56].map(signed) == ["−1,234", "0", "+56"]
