// Gathers the warnings about a recording that has been read, in the order that they're shown.
import ./lines { Warning }
import ./meter { Meters }
import ./samples { Samples }
import ./trace { Trace }

const shortfall_advice = "look for a lost off, a tail_ms that's too long, or too low a sample rate"

// `devices` are in the order of the trace's declarations.
pub fn gather(readings: Samples, events: Trace, devices: [Meters]) -> List<Warning> {
  var found = copy events.warnings
  for index, meters in devices {
    declared = events.declarations[index]
    for (setting, current) in [("on_ua", meters.on), ("tail_ua", meters.tail)] {
      percent = current.shortfall() else continue
      found.push(Warning {
        file: events.file_name(),
        line_number: declared.line_number,
        message: "{declared.name} drew {percent}% of its {setting}; {shortfall_advice}",
      })
    }
  }

  found.sort_by(warning => warning.line_number)
  if readings.warning() is some(first) { found.insert(0, first) }
  found
}
