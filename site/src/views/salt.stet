// The finished saltiness, against its target.
import ../rules/flattened { Entry }
import ../rules/saltiness { Saltiness, Verdict }
import ../rules/shares { Hundredths, percent_of }
import ../store
import ./numbers

table describe(verdict: Verdict) -> Str {
  :under  => "Under target"
  :within => "On target"
  :over   => "Over target"
}

pub view SaltCard(salt: Saltiness) {
  <section class="card stack">
    <SaltGauge salt={salt}/>
    <dl class="facts">
      <div><dt>"Sodium in 100 g"</dt><dd>"{salt.sodium_mg_per_100g.with_commas()} mg"</dd></div>
      <div><dt>"Salt in its liquid"</dt><dd>"{salt.percent_of_liquid}%"</dd></div>
    </dl>
    if not salt.sources.is_empty() { <Sources sources={salt.sources}/> }
  </section>
}

pub view SaltGauge(salt: Saltiness) {
  live least = store.current.least_salt
  live most = store.current.most_salt
  live verdict = salt.verdict(@least, @most)
  live scale_end = Hundredths.units(max(400, max(salt.percent.units, @most.units).round_up(100)))

  <h2>"Finished saltiness"</h2>
  <p class="row">
    <strong class="salt-figure">"{salt.percent}%"</strong>
    <span
      class="badge verdict"
      class.success={@verdict == :within}
      class.warning={@verdict != :within}
    >
      {describe(@verdict)}
    </span>
  </p>
  <div class="gauge" aria-hidden="true">
    <div
      class="band"
      style.left="{percent_of(@least.units, @scale_end.units)}%"
      style.width="{percent_of(@most.units - @least.units, @scale_end.units)}%"
    ></div>
    <div class="needle" style.left="{percent_of(salt.percent.units, @scale_end.units)}%"></div>
    <span>"0%"</span>
    <span>"{@scale_end.to_int(:down)}%"</span>
  </div>
  <div class="target">
    "Target"
    <input
      aria-label="Least salt, percent"
      inputmode="decimal"
      data-takes={numbers.takes_percent}
      value={@least}
      on.change={store.change(it => it.aim_from(value))}
    />
    "to"
    <input
      aria-label="Most salt, percent"
      inputmode="decimal"
      data-takes={numbers.takes_percent}
      value={@most}
      on.change={store.change(it => it.aim_up_to(value))}
    />
    "%"
  </div>
}

view Sources(sources: [Entry]) {
  live total = sources.sum(source => source.weight)

  <h3>"Where the salt comes from"</h3>
  <dl class="facts sources">
    for source in sources key source.name {
      share = percent_of(source.weight, @total)
      <div style.background-size="{share}% 3px"><dt>{source.name}</dt><dd>"{share}%"</dd></div>
    }
  </dl>
}
