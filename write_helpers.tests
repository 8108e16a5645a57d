// Two maps with settings, and shorthand for the tests of writes.

import ./builders { device, flag, float, forbid, integer, read_only, setting, writable_flag }
import ./formats { Scale }
import ./helpers { hex }
import ./register_map { RegisterMap }
import ./setting as setting_rules { Fault }
import ./write_error { BadChange, WriteError, write_error_text }
import ./write_request { WriteRequest }
import ./writes { Change, plan_writes }

// Its settings are all numbers.
pub fn house(max_write_registers: Int = 3) -> RegisterMap {
  tenths = integer(:int16, scale: Scale { divisor: 10 })
  from_fahrenheit = integer(:int16, scale: Scale { multiplier: 5, offset: -160, divisor: 9 })
  readings = [
    setting("target", 10, tenths, 15.0, 32.0),
    setting("night_offset", 11, tenths, -5.0, 5.0),
    setting("ration", 12, integer(:uint32, :low_first, Scale { divisor: 100 }), 0.0, 5000.0),
    setting("ammonia_alarm", 15, float(), 5.0, 25.1),
    setting("heater", 20, integer(:uint16), 0.0, 100.0),
    setting("brooder", 30, from_fahrenheit, 15.0, 21.0),
    setting("airflow", 40, integer(:uint16, missing: [9999]), 0.0, 70_000.0),
    read_only("flock_age", 50, integer(:uint16)),
  ]

  device(readings, [forbid(20, 20)], max_registers: 125, max_write_registers: max_write_registers)
}

// Its flags lie among numbers.
pub fn flag_house(max_write_registers: Int = 3) -> RegisterMap {
  tenths = integer(:int16, scale: Scale { divisor: 10 })
  readings = [
    setting("target", 10, tenths, 15.0, 32.0),
    writable_flag("feeder", 11, 3),
    writable_flag("lights", 11, 0),
    read_only("door_open", 11, flag(8)),
    setting("night_offset", 12, tenths, -5.0, 5.0),
    setting("alarm_reset", 13, flag(15), 1.0, 1.0),
    writable_flag("heater_on", 20, 0),
  ]

  RegisterMap { ..house(max_write_registers), readings }
}

pub fn set(map: RegisterMap, pairs: [(Str, F64)]) -> List<WriteRequest> fails WriteError {
  plan_writes(map, pairs.map(((name, number)) => Change { name, number }))
}

// Each request's frame, with the values that its settings will hold.
pub fn shown(requests: [WriteRequest]) -> List<Text> {
  requests.map(request => {
    settings = request.settings().map(each => "{each.name} {each.value}")
    "{hex(request.frame())}: {settings.join(", ")}"
  })
}

pub fn write_complaint(map: RegisterMap, pairs: [(Str, F64)]) -> Text {
  _ = set(map, pairs) catch problem { return write_error_text(problem) }
  "no complaint"
}

pub fn expect_fault(map: RegisterMap, pairs: [(Str, F64)], name: Str, fault: Fault) {
  is_flag = map.readings.any(reading => reading.name == name and reading.format is :flag(_))
  expect set(map, pairs) fails :bad_change(bad) and bad == BadChange { name, fault, is_flag }
}
