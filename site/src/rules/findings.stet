// Everything that the page works out from a book.
import ./balance { Problem, follow }
import ./batch { Batch }
import ./book { Book }
import ./flow { Diagram }
import ./label { Label }
import ./plan { Snag }
import ./recipe { has_yields }
import ./saltiness { Saltiness }
import ./shares { Hundredths }

// The batch sheet and the map both show each stage's saltiness, which is kept by the stage's id.
pub data Production { batch: Batch, salt_by_stage: Map<Int, Hundredths>, diagram: Diagram }

pub type Scaled = scaled(Production) | snagged(Snag)
pub data Findings { salt: Saltiness, label: Label, batch: Scaled }
pub type Outcome = found(Findings) | stuck(Problem)

pub fn work_out(book: Book) -> Outcome {
  // The claims of `draft` and `Plan.scale` hold of what the page is given.
  claim if result is :found(found) {
    has_yields(book.product) and identical(found.label, label.draft(book.product, book.pantry))
  }

  claim if result is :found(found) and found.batch is :scaled(production) {
    identical(production.batch, book.plan.scale(book.product))
  }

  Outcome.found(Findings {
    salt: saltiness.estimate(follow(book.product, book.pantry).kept),
    label: label.draft(book.product, book.pantry),
    batch: scale(book),
  }) catch problem {
    :stuck(problem)
  }
}

fn scale(book: Book) -> Scaled fails Problem {
  made = book.plan.scale(book.product) catch snag { return :snagged(snag) }
  salt_by_stage = saltiness.by_stage(book.product, book.pantry)
  diagram = flow.lay_out(book.product, made, salt_by_stage, book.pantry)
  :scaled(Production { batch: made, salt_by_stage, diagram })
}
