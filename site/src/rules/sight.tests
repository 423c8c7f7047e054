import ./helpers { slow_tune }
import ./plan { Plan }
import ./shown { as_planned }
import ./tuning { Tuning }

// From the left, the widths are 67, a rest's 18 and 42, twice a breath's 64 and 160, and 96.
const notes = "D - D:1/4 C:6 C:4 D+F+A:1/4"

test "a move, its lit part and the moves around it are measured from the chart's padding" {
  (index, is_breath, expected) = each(
    (0, false, [(2, 69), (2, 69), (2, 129)]),
    (1, false, [(87, 129), (69, 129), (2, 353)]),
    (3, true, [(353, 417), (353, 577), (69, 673)]),
    (3, false, [(417, 577), (353, 577), (69, 673)]),
    (4, false, [(577, 673), (577, 673), (129, 673)]),
  )

  plan = Plan.of(Tuning.one_row.buttons(), slow_tune(notes), :medium) else panic("it can be played")
  cue = Cue { index, move: plan.moves[index], is_breath }
  sight = Sight.of(as_planned(plan.moves), cue) else panic("the move is in the tune")
  expect [sight.lit, sight.move, sight.around].map(it => (it.start, it.end)) == expected
}
