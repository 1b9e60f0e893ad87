// The first screen: the batch as a map, with its saltiness and its allergens beside it.
import ../place
import ../rules/findings { Findings }
import ../rules/pantry { Allergen }
import ../store
import ./flow_map { FlowMap }
import ./plan_bar { PlanBar }
import ./salt { SaltCard }
import ./trails { Trails }

pub view Overview(findings: Findings) {
  <PlanBar scaled={findings.batch}/>
  <div id="map" class="with-aside">
    <section class="card stack">
      <hgroup>
        <h2>"How {store.current.name} comes together"</h2>
        <p>
          "Each ribbon is as thick as its weight. Click a stage to change its recipe."
          <span class="narrow-only">" Swipe sideways for the rest."</span>
        </p>
      </hgroup>
      if findings.batch is :scaled(production) {
        <FlowMap
          diagram={production.diagram}
          traced={place.traced}
          on.open={place.open_stage(value)}
        />
      } else {
        <p class="empty">"The map is drawn once the batch has a size."</p>
      }
    </section>
    <div class="stack">
      <AllergenCard allergens={findings.label.allergens}/>
      <SaltCard salt={findings.salt}/>
    </div>
  </div>
}

view AllergenCard(allergens: [Allergen]) {
  <section class="card stack">
    <h2>"Allergens"</h2>
    <div class="allergen-buttons">
      for allergen in allergens {
        <button
          class="small"
          aria-pressed={place.traced == allergen}
          on.click={place.trace(if place.traced == allergen { none } else { allergen })}
        >
          {allergen.label}
        </button>
      }
    </div>
    if place.traced is some(allergen) {
      <Trails allergen={allergen}/>
    } else if allergens.is_empty() {
      <p class="hint">"No ingredient in this recipe has an allergen recorded."</p>
    } else {
      <p class="hint">"Pick one to trace it to its source on the map."</p>
    }
  </section>
}
