// Values that the tests share.
import ./phones { Name, Phone, Specs }
import ./versions { Part, Version }

pub fn specs(model: Name, major: Part) -> Specs {
  Specs { system: "android", model, screen: 6.2, version: Version { major } }
}

pub fn phone(model: Name, major: Part) -> Phone { Phone { specs: specs(model, major) } }
