import ./helpers { rows_named, usual_errors }
import ./reading { Bearing, Length, Slope }
import ./row { Cell }
import ./slips { Written, slips_of }
import ./traverse { follow }

type Decimals = Int where 0 <= it <= 3

// A leg's readings, each with the decimals that it's written to.
data Readings { length: (Length, Decimals), bearing: (Bearing, Decimals), slope: (Slope, Decimals) }

fn Readings.written(self, field: Field) -> Written {
  (value, decimals): (Int, Int) = match field {
    :length => @length
    :bearing => @bearing
    :slope => @slope
  }

  step = Int(10).pow(3 - decimals)
  Written { field, value: value.ceil_div(step) * step, decimals }
}

test "a length is tried with as many decimals as any length has, and an angle with its own" (
  drawn: [Readings; 4],
) {
  var rows = rows_named("A-B B-C C-D D-A")
  for index, readings in drawn {
    for field in Field.all {
      typed = readings.written(field)
      rows[index] = rows[index].with_cell(field, Cell { text: typed.spell(typed.value) })
    }
  }

  most = drawn.map(readings => readings.length.1).max() else panic("there are four")
  tried = try_everything(rows, follow(rows).legs, usual_errors).map(suspect => suspect.correction)
  for index, readings in drawn {
    for field in Field.all {
      typed = readings.written(field)
      full = if field == :length { Written { ..typed, decimals: most } } else { typed }
      corrections = tried.filter(it => it.index == index and it.field == field)
      expect corrections.map(it => Written(field, it.text))
        == slips_of(full).map(slip => Written { ..full, value: slip.value })
      expect corrections.all(it => it.was == typed.spell(typed.value))
    }
  }
}
