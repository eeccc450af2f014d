// What the lab knows about one phone.
import ./versions { Version }

// A name has one spelling, so that "Pixel 8" and "pixel-8" can't become two models.
pub type Name = Text where is_name(it), "must be 1 to 40 lower-case letters, digits or hyphens"

fn is_name(text: Str) -> Bool {
  1 <= text.size <= 40 and text.bytes.all(byte => byte is 'a'..='z' | '0'..='9' | '-')
}

// A screen's diagonal.
pub type Inches = Decimal(2) where 0 < it < 100

// Only the version ever changes.
pub data Specs { system: Name, model: Name, screen: Inches, version: Version }

pub fn Specs.at(self, version: Version) -> Specs {
  claim result.system == @system and result.model == @model and result.screen == @screen
  claim result.version == version

  Specs { ..self, version }
}

pub type Percent = Int where 0 <= it <= 100
pub type Celsius = Decimal(1) where -50 <= it <= 150

// A phone's battery and heat, as it reported them.
pub data Reading { at: Moment, battery: Percent, temperature: Celsius }

pub type Versions = List<Version> where it.size <= 20

// An upgrade that has been approved, and hasn't finished. Once it's issued, the phone has been told
// to install it, and it can't be withdrawn.
pub data Upgrade {
  to: Version,
  approved_by: Text,
  is_issued: Bool = false,
  approved_at: Moment? = none,  // none if it was saved by a build that didn't record that
}

pub type Reason = Text where 1 <= it.char_count() <= 200

// Why a phone is out of service, and which manager, if any, last said so.
pub data Bench { reason: Reason, by: Text?, since: Moment }

pub data Phone {
  specs: Specs,
  offered: Versions = [],  // the versions that it says it could install
  reading: Reading? = none,
  upgrade: Upgrade? = none,
  failed_upgrade: Version? = none,  // the last version that it tried and failed to install
  bench: Bench? = none,
  strikes: Size = 0,

  // Its failures since it last passed a job, was returned to service or was registered. They're
  // known by the id of the first one's job, which is never used again, where times can tie or go
  // back.
  streak: Text? = none,
}

// None of the phone's failures so far counts against it, now or when its second run passes.
pub fn Phone.cleared(self) -> Phone { Phone { ..self, strikes: 0, streak: none } }

pub fn Phone.is_upgrading(self) -> Bool { @upgrade is some(upgrade) and upgrade.is_issued }

// Installing drains and heats a phone, and one that dies partway may never start again.
pub fn Phone.is_fit_to_upgrade(self) -> Bool {
  @reading is some(reading) and reading.battery >= 50 and reading.temperature <= 40
}

// The version that the phone will have if its upgrade, if any, goes through.
pub fn Phone.planned_version(self) -> Version { @upgrade?.to else @specs.version }

pub fn Phone.planned_specs(self) -> Specs {
  claim result == if @upgrade is some(upgrade) { @specs.at(upgrade.to) } else { @specs }

  @specs.at(@planned_version())
}

// A phone that has been silent for this long may be broken or unplugged.
const silence_limit = 15m

// A report from the future, as after a fast clock is put right, mustn't keep a dead phone online.
pub fn Phone.is_online(self, now: Moment) -> Bool {
  claim result == (@reading is some(last) and -15m < now - last.at < 15m)

  @reading is some(reading) and -silence_limit < now - reading.at < silence_limit
}

// Online and in service. The lab's rules ask this, so they take a benched phone as offline.
pub fn Phone.is_available(self, now: Moment) -> Bool {
  claim result == (@bench is none and @reading is some(last) and -15m < now - last.at < 15m)

  @bench is none and @is_online(now)
}

// A phone and the name that it's stored under.
pub data Member { name: Text, phone: Phone }
