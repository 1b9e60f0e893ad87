// One stage's balance: what goes in, what's kept and what's discarded.
import ../rules/balance { Balance, Problem, follow }
import ../rules/food { Food, micrograms_per_tenth, weigh }
import ../rules/recipe { Matter, Stage }
import ../rules/shares { percent_of }
import ../store
import ./problem { ProblemNotice }
import ./words { trial_grams }

type Trial = balanced(Balance) | impossible(Problem)

// The micrograms of each Matter.
fn makeup(mixture: Food) -> List<Int> {
  [mixture.water, mixture.salt, mixture.solids].map(it => weigh(it))
}

pub view TrialBalance(stage: Stage) {
  live trial = Trial.balanced(follow(stage, store.current.pantry)) catch found {
    :impossible(found)
  }

  match @trial {
    :impossible(found) => <ProblemNotice problem={found}/>
    :balanced(sums) => {
      (going_in, kept) = (makeup(sums.going_in), makeup(sums.kept))
      <div class="heaps">
        <Heap title="Going in" parts={going_in} whole={going_in.sum()}/>
        <span class="sign">"="</span>
        <Heap title="Kept" parts={kept} whole={going_in.sum()}/>
        <span class="sign">"+"</span>
        <Heap
          title="Discarded"
          parts={List.filled_by(kept.size, i => going_in[i] - kept[i])}
          whole={going_in.sum()}
        />
      </div>
    }
  }
}

view Heap(title: Str, parts: [Int], whole: Int) {
  live total = parts.sum()

  <div class="heap">
    <small>{title}</small>
    <strong>{trial_grams(@total / micrograms_per_tenth)}</strong>
    <div class="bar" aria-hidden="true">
      for matter in Matter.all {
        <div
          class="matter-{matter.name}"
          style.width="{percent_of(parts[Int(matter)], whole)}%"
        ></div>
      }
    </div>
    if @total > 0 {
      <small class="makeup">
        "{percent_of(parts[Int(Matter.water)], @total)}% water, "
        "{percent_of(parts[Int(Matter.salt)], @total)}% salt"
      </small>
    }
  </div>
}
