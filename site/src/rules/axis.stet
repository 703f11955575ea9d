// The chart's scale, which has round steps and always takes in zero.
import ./amounts { Amount }

pub data Axis { low: Amount, high: Amount, step: Amount } where low < high and step > 0

const most_steps = 6

pub fn Axis.around(values: [Amount]) -> Axis {
  (least, most) = (min(0, values.min() else 0), max(0, values.max() else 0))
  step = round_step(most - least)
  low = (least - step + 1) / step * step
  Axis { low, high: max(low + step, (most + step - 1) / step * step), step }
}

fn round_step(range: Amount) -> Amount {
  var power: Amount = 1
  loop {
    for factor in [1, 2, 5] {
      if power * factor * most_steps >= range { return power * factor }
    }

    power *= 10
  }
}

pub fn Axis.ticks(self) -> List<Amount> {
  List.filled_by(Int((@high - @low) / @step) + 1, index => @low + @step * index)
}

// How far up the chart an amount is.
pub fn Axis.percent(self, amount: Amount) -> F64 { 100.0 * F64(amount - @low) / F64(@high - @low) }

expect Axis.around([748, 286]).ticks() == [0, 200, 400, 600, 800]
expect Axis.around([-6, 88]).ticks() == [-20, 0, 20, 40, 60, 80, 100]
expect Axis.around([-4]).ticks() == [-4, -3, -2, -1, 0]
expect Axis.around([0]).percent(0) == 0.0
