// The fields for what a stage gains and loses.
import ../rules/balance { changes_in }
import ../rules/recipe { GramsOrZero, Matter, Stage }
import ../store
import ./numbers
import ./words

type Direction = loses | gains

table title(matter: Matter) -> Str {
  :water  => "Water"
  :salt   => "Salt"
  :solids => "Solids"
}

pub view Exchanges(stage: Stage) {
  <div class="exchanges">
    for matter in Matter.all {
      if stage.works_out(matter) {
        <WorkedOut stage={stage} matter={matter}/>
      } else {
        <Exchange stage={stage} matter={matter}/>
      }
    }
    <div class="exchange">
      <b>"Trimmed or left behind"</b>
      <span class="input">
        <input
          aria-label="Grams trimmed or left behind"
          inputmode="decimal"
          data-takes={numbers.takes_weight_or_zero}
          value={stage.waste}
          on.change={store.change_stage(stage.id, it => it.waste = value)}
        />
        <span>"g"</span>
      </span>
    </div>
  </div>
}

view WorkedOut(stage: Stage, matter: Matter) {
  live figure = words.of_change(
    changes_in(stage, store.current.pantry).shown(matter)
  ) catch problem {
    "Not known until {problem.stage_name} adds up"
  }

  <div class="exchange">
    <b class="matter matter-{matter.name}">{title(matter)}</b>
    <output aria-label="{title(matter)}, as worked out">{@figure}</output>
  </div>
}

view Exchange(stage: Stage, matter: Matter) {
  // Zero has no sign, so this remembers the direction until there's an amount.
  var chosen = Direction.loses
  live change = stage.change(matter)
  live amount: GramsOrZero = @change.abs()
  live direction: Direction = if @change == 0 {
    @chosen
  } else if @change > 0 {
    :gains
  } else {
    :loses
  }

  fn record(way: Direction, grams: GramsOrZero) {
    @chosen = way
    store.change_stage(
      stage.id,
      it => it.change(matter) = if way == :gains { grams } else { -grams },
    )
  }

  <div class="exchange">
    <b class="matter matter-{matter.name}">{title(matter)}</b>
    <select
      aria-label="{title(matter)} gained or lost"
      value={@direction}
      on.change={record(value, @amount)}
    >
      <option value="loses">"Loses"</option>
      <option value="gains">"Gains"</option>
    </select>
    <span class="input">
      <input
        aria-label="{title(matter)} in grams"
        inputmode="decimal"
        data-takes={numbers.takes_weight_or_zero}
        value={@amount}
        on.change={record(@direction, value)}
      />
      <span>"g"</span>
    </span>
  </div>
}
