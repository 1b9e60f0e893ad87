// The whole recipe as one picture, from what's bought in to what's packed.
import ../rules/flow { Diagram, Node }
import ../rules/pantry { Allergen }
import ./words { rough_weight }

// The picture is stretched to fit the page. These are its own units, across.
const column_width = 200.0
const outlet_width = 110.0
const spill_width = 64.0

table Tone | label: Str {
  fresh    | "Under 1% salt"
  salted   | "1 to 3%"
  salty    | "3 to 10%"
  cured    | "10% or more"
  bath     | "Bath"
  spill    | "Discarded"
}

fn tone_of(node: Node) -> Tone {
  if node.role == :bath { return :bath }

  match node.salt.to_int(:down) {
    0 => :fresh
    1..=2 => :salted
    3..=9 => :salty
    else => :cured
  }
}

fn width_of(diagram: Diagram) -> F64 { F64(diagram.columns()) * column_width + outlet_width }

fn left_of(node: Node, diagram: Diagram) -> F64 {
  F64(diagram.columns() - node.column) * column_width
}

// A ribbon that's too thin to see is drawn as a hairline.
fn ribbon(node: Node, diagram: Diagram) -> Text {
  start = left_of(node, diagram)
  end = start + if node.column == 0 { outlet_width } else { column_width }
  bend = (start + end) / 2.0
  thickness = max(diagram.thickness(node.kept), 1.2)
  (from, to) = (node.top, node.joins_at)
  "M{start} {from} C{bend} {from} {bend} {to} {end} {to} v{thickness} "
    + "C{bend} {to + thickness} {bend} {from + thickness} {start} {from + thickness} Z"
}

// What's discarded pours from the lower part of a stage's bar.
fn spill(node: Node, diagram: Diagram) -> Text {
  thickness = max(diagram.thickness(node.discarded), 1.2)
  (across, down) = (min(thickness, spill_width) + 9.0, thickness + 6.0)
  "M{left_of(node, diagram)} {node.top + diagram.thickness(node.kept)} "
    + "q{across} 0 {across} {down} h{9.0 - across} q0 -6 -9 -6 Z"
}

fn is_faded(node: Node, traced: Allergen?) -> Bool {
  traced is some(allergen) and not node.allergens.has(allergen)
}

// With `traced`, all that doesn't carry that allergen fades.
pub view FlowMap(diagram: Diagram, traced: Allergen?, on.open: Int) {
  <div class="scroller">
    <div
      class="map"
      style.height="{diagram.height}px"
      style.--least-width="{width_of(diagram) * 0.78}px"
    >
      <svg
        viewBox="0 0 {width_of(diagram)} {diagram.height}"
        preserveAspectRatio="none"
        aria-hidden="true"
      >
        for i, node in diagram.nodes key i {
          <Stream node={node} diagram={diagram} traced={traced}/>
        }
      </svg>
      for i, node in diagram.nodes key i {
        <div
          class="node"
          class.faded={is_faded(node, traced)}
          style.left="{100.0 * left_of(node, diagram) / width_of(diagram)}%"
          style.top="{node.top}px"
          style.height="{diagram.thickness(node.kept + node.discarded)}px"
        >
          <NodeLabel node={node} on.open={on.open(value)}/>
        </div>
      }
    </div>
  </div>
  <ul class="legend">
    for tone in Tone.all { <li class="tone-{tone.name}">{tone.label}</li> }
  </ul>
}

view Stream(node: Node, diagram: Diagram, traced: Allergen?) {
  <g class.faded={is_faded(node, traced)}>
    if node.discarded > 0 { <path class="tone-spill" d={spill(node, diagram)}/> }
    <path class="ribbon tone-{tone_of(node).name}" d={ribbon(node, diagram)}/>
  </g>
}

view NodeLabel(node: Node, on.open: Int) {
  if node.stage_id is some(id) {
    <button
      class="plain stage"
      aria-label="Edit {node.name}"
      data-tip="{node.salt}% salt. Click to edit."
      on.click={on.open(id)}
    >
      <b>{node.name}</b> " " <span>{rough_weight(node.kept)}</span>
    </button>
    if node.discarded > 0 { <span class="lost">"−{rough_weight(node.discarded)}"</span> }
  } else {
    <span class="bought"><b>{node.name}</b> " " <span>{rough_weight(node.kept)}</span></span>
  }
}
