// The roller's settings, while they're being typed.
import ./roller { Roller, max_clearance, max_lane_limit, max_lanes, max_length }

pub table Field | title: Str          | least: Int | most: Int {
  width         | "Width, mm"         | 1          | max_length
  circumference | "Circumference, mm" | 1          | max_length
  gap           | "Gap, mm"           | 0          | max_clearance
  strand        | "Strand width, mm"  | 0          | max_clearance
  lanes         | "Oven lanes"        | 1          | max_lanes
  lane_limit    | "Lane limit, cm²"   | 0          | max_lane_limit
}

pub data OutOfRange { field: Field }

// `typed` has the text of each field, in order.
pub data RollerForm { typed: List<Text> }

pub fn RollerForm.of(roller: Roller) -> RollerForm {
  values: List<Int> = [
    roller.width,
    roller.circumference,
    roller.gap,
    roller.strand,
    roller.lanes,
    roller.lane_limit,
  ]
  RollerForm { typed: values.map(value => "{value}") }
}

pub fn RollerForm.roller(self) -> Roller {
  Roller {
    width: @number(:width),
    circumference: @number(:circumference),
    gap: @number(:gap),
    strand: @number(:strand),
    lanes: @number(:lanes),
    lane_limit: @number(:lane_limit),
  }
}

fn RollerForm.number(self, field: Field) -> Int {
  if @typed[Int(field)].trim().to_int() is some(number) and field.least <= number <= field.most {
    return number
  }

  fail OutOfRange { field }
}

test "a roller comes back from its form" (roller: Roller) {
  expect RollerForm.of(roller).roller() == roller
}

test "a field has to be a whole number in its range" {
  field = each(Field.all)
  var form = RollerForm.of(Roller {})
  form.typed[Int(field)] = each("", "2.5", "{field.least - 1}", "{field.most + 1}")
  expect form.roller() fails OutOfRange { field }
}
