// What happens when a phone gets in touch.
import error
import json { Json }
import ./phones { Celsius, Percent, Reading, Versions }
import ./state { State }
import ./versions { Version }

pub data Report is Json {
  version: Version,
  battery: Percent,
  temperature: Celsius,
  offered_versions: Versions = [],
}

// The phone's word on its version is final if it's newer, since a phone may update by itself.
pub fn record_report(edit state: State, name: Str, report: Report, now: Moment) {
  var phone = state.phone(name)
  if report.version < phone.specs.version {
    fail error.conflict("This phone is known to have a newer version.", code: "cannot_go_back")
  }

  phone.specs.version = report.version
  phone.offered = report.offered_versions.filter(version => version > report.version)
  phone.reading = Reading { at: now, battery: report.battery, temperature: report.temperature }
  state.phones.put(name, phone)
}
