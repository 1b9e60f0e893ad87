// The switch that makes a stage measured, and the fields for its scale and its salt meter.
import widgets/toasts
import ../rules/recipe { Measurement, Stage }
import ../rules/switching { switched }
import ../store
import ./numbers
import ./words

fn set_measured(id: Int, is_measured: Bool) {
  store.change(it => {
    it.product = switched(copy it.product, id, is_measured, it.pantry) catch refusal {
      return toasts.show(words.of_refused_switch(refusal), kind: :error)
    }
  })
}

fn record(id: Int, make_change: fn(edit Measurement)) {
  store.change_stage(id, it => if edit it.measured is some(measured) { make_change(edit measured) })
}

pub view Measurements(stage: Stage) {
  <label>
    <input
      type="checkbox"
      role="switch"
      checked={stage.measured is not none}
      on.change={set_measured(stage.id, checked)}
    />
    "Measured"
  </label>
  if stage.measured is some(measured) {
    <div class="measurements">
      <label>
        "Weight kept, g"
        <input
          inputmode="decimal"
          data-takes={numbers.takes_weight}
          value={measured.kept}
          on.change={record(stage.id, it => it.kept = value)}
        />
      </label>
      <label>
        "Salt reading, %"
        <input
          inputmode="decimal"
          placeholder="None"
          data-takes={numbers.takes_percent}
          value={measured.reading}
          on.change={record(stage.id, it => it.reading = value)}
        />
      </label>
      <p class="hint">
        "Weigh what's kept after trimming. The water is worked out from that, "
        "and the salt from the reading, if there is one."
      </p>
    </div>
  }
}
