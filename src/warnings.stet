// Words the warnings about a recording that has been read, and puts them in order.
import ./meter { Meter, Meters }
import ./samples { Samples }
import ./trace { Declaration, Trace }

// A doubt about a line, which doesn't keep its file from being used.
pub data Warning { file: Text, line_number: Int, message: Text }

// `meters` has those of each device that the trace declares.
pub fn gather(readings: Samples, events: Trace, meters: [Meters]) -> List<Warning> {
  var found = about_trace(events, meters)
  if negative_readings(readings) is some(first) { found.insert(0, first) }
  found
}

fn about_trace(events: Trace, meters: [Meters]) -> List<Warning> {
  file = events.file_name()
  var found = List<Warning>()
  for index, device in events.declarations() {
    if shortfall(file, device, "on_ua", meters[index].on) is some(warning) { found.push(warning) }
    if shortfall(file, device, "tail_ua", meters[index].tail) is some(warning) {
      found.push(warning)
    }

    if unknown_start(file, device) is some(warning) { found.push(warning) }
  }

  // A device's two shortfalls are on one line. The sort is stable, so on_ua stays before tail_ua.
  found.sort_by(warning => warning.line_number)
  found
}

fn negative_readings(readings: Samples) -> Warning? {
  Warning {
    file: readings.file_name(),
    line_number: try readings.first_negative_line,
    message: "negative readings count as 0; found {readings.negative_count}",
  }
}

fn shortfall(file: Str, device: Declaration, setting: Str, current: Meter) -> Warning? {
  percent = try current.shortfall()
  message = "{device.name} drew {percent}% of its {setting}; "
    + "look for a lost off, a tail_ms that's too long, or too low a sample rate"
  Warning { file, line_number: device.line_number, message }
}

fn unknown_start(file: Str, device: Declaration) -> Warning? {
  :first_off(line_number) = device.start else return none
  message = "{device.name} may have been on already; declare it with start=on or start=off"
  Warning { file, line_number, message }
}
