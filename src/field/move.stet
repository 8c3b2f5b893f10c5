// What a correction does to one weight. It's previewed, saved, carried out and maybe undone.
import sql { Row }
import ./sheet { Sheet }

// A plot that's none means that the weight is off the plots. Moving a dismissed weight overturns
// that dismissal, so it's another move if the dismissal is another.
pub data Move { weighing_id: Int, from_plot: Text?, to_plot: Text?, dismissal_id: Int? }
pub Move is Row

pub spec fn Move.describes(self, before: Sheet, after: Sheet, index: Int) -> Bool {
  before.weights.get(index) is some(weight)
    and after.weights.get(index) is some(moved)
    and @weighing_id == weight.id
    and @from_plot == before.label_at(weight.stop)
    and @to_plot == after.label_at(moved.stop)
    and @dismissal_id == weight.dismissal_id
}
