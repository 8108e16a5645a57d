// Turns changes to named settings into Modbus RTU writes.

part of henhouse

// A setting's name, and the number to give it, in the units that a poll returns.
pub data Change { name: Text, number: F64 }

pub type WriteError = bad_map(BadMap) | bad_change(BadChange)

pub data BadChange { name: Text, fault: Fault }

WriteError is Shown {
  fn text(self) -> Text {
    match self {
      :bad_map(problem) => "bad register map: {problem}"
      :bad_change(bad) => "can't set {bad.name}: {describe(bad.fault)}"
    }
  }
}

table describe(fault: Fault) -> Str {
  :unknown_name => "the map has no such name"
  :not_writable => "it isn't writable"
  :given_twice  => "it's given twice"
  :too_wide     => "it has more registers than the device takes in one write"
  :forbidden    => "it's at a forbidden address"
  :out_of_range => "the number is outside its range, or would be once it's rounded"
  :does_not_fit => "its registers can't hold the number"
  :missing_code => "the number would be stored as a missing-value code"
}

// Returns a message for a log.
export fn write_error_text(problem: WriteError) -> Text { "{problem}" }

// Returns the requests that make these changes, in order of address. If any change can't be made,
// there are no requests at all. The device confirms or refuses each request by itself.
export fn plan_writes(map: RegisterMap, changes: [Change]) -> List<WriteRequest> fails WriteError {
  map.check() catch problem { fail :bad_map(problem) }
  accepted = accept_all(map.readings, changes).sorted_by(each => each.setting.address)
  check_reach(map, accepted)
  group(map.unit, map.max_write_registers, accepted)
}

fn accept_all(readings: [Reading], changes: [Change]) -> List<Accepted> fails WriteError {
  var positions = Map<Text, Size>()
  for at, reading in readings { positions[reading.name] = at }

  var accepted = List<Accepted>(), given = Set<Text>()
  for change in changes {
    at = positions.get(change.name) else fail blame(change.name, :unknown_name)
    if given.has(change.name) { fail blame(change.name, :given_twice) }
    given.add(change.name)

    next = accept(readings[at], change.number) catch fault { fail blame(change.name, fault) }
    accepted.push(next)
  }

  accepted
}

// Checks that each setting could be written by itself. They're in order of address.
fn check_reach(map: RegisterMap, accepted: [Accepted]) fails WriteError {
  ranges = map.forbidden.filter(range => range.bank is :holding).sorted_by(range => range.first)

  var next_range = 0
  for each in accepted {
    setting = each.setting
    if setting.format.registers() > map.max_write_registers { fail blame(setting.name, :too_wide) }

    // As in `plan_bank`, only the first range that hasn't ended need be looked at.
    while next_range < ranges.size and ranges[next_range].last < setting.address { next_range += 1 }
    if ranges.get(next_range) is some(range) and range.first < setting.end() {
      fail blame(setting.name, :forbidden)
    }
  }
}

// Each request starts at the lowest setting that's left, and takes those after it until there's a
// gap or one doesn't fit. Unlike a read, it can't pass over a register that wasn't asked for.
fn group(unit: Unit, limit: Int, accepted: [Accepted]) -> List<WriteRequest> {
  var requests = List<WriteRequest>(), done = 0
  while done < accepted.size {
    start = accepted[done].setting.address
    var after = done + 1
    while after < accepted.size
        and accepted[after].setting.address == accepted[after - 1].setting.end()
        and accepted[after].setting.end() - start <= limit {
      after += 1
    }

    requests.push(WriteRequest(unit, accepted[done..after]))
    done = after
  }

  requests
}

fn blame(name: Str, fault: Fault) -> WriteError { :bad_change(BadChange { name, fault }) }
