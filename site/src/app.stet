import ./rules/batch
import ./rules/flow
import ./rules/sample
import ./views/flow_map { FlowMap }

live diagram = flow.lay_out(
  sample.kimchi(),
  batch.for_order(sample.kimchi(), 1_000_000),
  sample.shelf,
) catch _ {
  panic("the sample is a possible recipe")
}

view Page() {
  <main class="flow">
    <h1>"Recipes Within Kimchi Recipes"</h1>
    <FlowMap diagram={@diagram} traced={none}/>
  </main>
}
