import ./builders { device, flag, float, integer, setting, writable_flag }
import ./write_helpers { house, set, shown, write_complaint }

test "the log says which change can't be made, and why" {
  expect write_complaint(house(0), [])
    == "bad register map: max_write_registers isn't from 1 to 123"
  expect write_complaint(house(), [("foxes", 0.0)]) == "can't set foxes: the map has no such name"
  expect write_complaint(house(), [("flock_age", 1.0)]) == "can't set flock_age: it isn't writable"
  expect write_complaint(house(), [("ration", 1.0), ("ration", 2.0)])
    == "can't set ration: it's given twice"
  expect write_complaint(house(1), [("ration", 1.0)])
    == "can't set ration: it has more registers than the device takes in one write"
  expect write_complaint(house(), [("heater", 1.0)])
    == "can't set heater: it's at a forbidden address"
  expect write_complaint(house(), [("brooder", 21.0)])
    == "can't set brooder: the number is outside its range, or would be once it's rounded"
  expect write_complaint(house(), [("airflow", 65_536.0)])
    == "can't set airflow: its registers can't hold the number"
  expect write_complaint(house(), [("airflow", 9999.0)])
    == "can't set airflow: the number would be stored as a missing-value code"
}

test "a flag's failure is told in a flag's words" {
  map = device([writable_flag("lights", 17, 0, [0x8000]), writable_flag("feeder", 17, 3)])
  expect write_complaint(map, [("lights", 0.0)])
    == "can't set lights: with its other bits, its register could be left holding a missing-value code"
  expect write_complaint(map, [("lights", 0.5)]) == "can't set lights: a flag takes only 1 or 0"
  expect shown(set(map, [("lights", 0.0), ("feeder", 1.0)]))
    == ["11 16 00 11 ff f6 00 08 da e9: lights 0, feeder 1"]
}

test "whatever stops a change, the message is true of that kind of setting and that number" {
  code = each(0, 1, 0x8000, 0xffff)
  format =
    each(integer(:uint16, missing: [code]), float(missing: [F32(code)]), flag(each(0, 15), [code]))
  number = each(-1.0, 0.0, 0.5, 1.0, 2.0, 32_768.0, 65_536.0, 1e39, 1e41)
  map = device([setting("s", 0, format, -1.0, 1e40)])

  is_true = match write_complaint(map, [("s", number)]).trim_prefix("can't set s: ") {
    "no complaint" => true
    "the number is outside its range, or would be once it's rounded" => number > 1e40
    "its registers can't hold the number" => match format {
      :integer(_) => not 0.0 <= number <= 65_535.0
      :float(_) => number > 3.5e38
      else => false
    }
    "the number would be stored as a missing-value code" => {
      format is not :flag(_)
        and (if format is :integer(_) { number.round() } else { number }) == F64(code)
    }
    "a flag takes only 1 or 0" => format is :flag(_) and number != 1.0 and number != 0.0
    "with its other bits, its register could be left holding a missing-value code" => {
      format is :flag(flag) and F64(code / 2.pow(flag.bit) % 2) == number
    }
    else => false
  }

  expect is_true
}
