import ./helpers { slow_tune }
import ./plan { Plan }
import ./tuning { Tuning }

test "reversals and breaths are counted, and a breath isn't a reversal" {
  (notes, counts) = each(("C D E F G A B C5", (6, 0)), ("C:6 C:6 D:6", (1, 1)), ("", (0, 0)))
  plan = Plan.of(Tuning.one_row.buttons(), slow_tune(notes), :medium) else panic("it can be played")
  moves = as_planned(plan.moves)
  expect (reversals(moves), breaths(moves)) == counts
}
