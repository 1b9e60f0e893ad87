// Each way that an allergen reaches the pack.
import ../rules/pantry { Allergen }
import ../rules/tracing
import ../store

pub view Trails(allergen: Allergen) {
  <ul class="trails">
    for i, trail in tracing.trails(allergen, store.current.product, store.current.pantry) key i {
      <li>
        <span>
          <b>{trail.ingredient}</b> for j, hop in trail.route key j { " → {hop.stage_name}" }
        </span>
        if trail.route.first_where(hop => hop.role == :bath) is some(hop) {
          <small>"Drained off at {hop.stage_name}, and still declared."</small>
        }
      </li>
    }
  </ul>
}
