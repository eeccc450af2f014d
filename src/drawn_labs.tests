// The small labs that the tests of proposals and of the search draw.
import ./matching { Kind }
import ./phones { Phone, Specs }
import ./queue { Job }
import ./safety { Lab, Move }
import ./samples { benched, failed_on, job, lab_of, now, phone, upgrading }
import ./versions { Ceiling, Version }

// With so few models and versions, phones and jobs often overlap.
pub type Major = Int where 13 <= it <= 16
pub type Health = fine | flat | benched

pub data SmallUpgrade { is_issued: Bool, is_old: Bool }

pub data SmallPhone {
  is_pixel: Bool,
  major: Major,
  health: Health,
  upgrade: SmallUpgrade?,
  has_failed: Bool,
  omits_next: Bool,  // It offers only the version after the next.
}

pub data SmallKind { is_pixel_only: Bool, oldest: Major, is_wide: Bool }
pub type Phones = List<SmallPhone> where it.size <= 8
pub type Kinds = List<SmallKind> where it.size <= 6

pub type Place = Int where 0 <= it <= 2
pub data SmallPile { kind: SmallKind, failed_by: Place? }
pub type Piles = List<SmallPile> where it.size <= 6

pub fn SmallPhone.build(self) -> Phone {
  battery = if @health is :flat { 5 } else { 90 }
  var built = phone(if @is_pixel { "pixel" } else { "galaxy" }, @major, battery)
  if @health is :benched { built = benched(built) }
  if @has_failed { built.failed_upgrade = built.offered[0] }
  if @omits_next { built.offered = [built.offered[1]] }
  next = @upgrade else return built
  upgrading(built, @major + 1, if next.is_old { 2h } else { 2h - 1ms }, next.is_issued)
}

pub fn SmallKind.build(self) -> Kind {
  // The range ends exactly at a version that's offered, so that a move can land on its edge.
  newest = Version { major: if @is_wide { @oldest + 1 } else { @oldest } }
  versions = Kind { min_version: Version { major: @oldest }, max_version: Ceiling { newest } }
  if @is_pixel_only { Kind { ..versions, models: ["pixel"] } } else { versions }
}

pub fn SmallPile.build(self) -> List<Job> {
  one = job(@kind.build())
  List.filled(3, if @failed_by is some(i) { failed_on("p{i}", one) } else { one })
}

pub fn drawn_lab(phones: Phones, jobs: List<Job>, protected: Kinds) -> Lab {
  lab_of(phones.map(one => one.build()), jobs, protected.map(kind => kind.build()))
}

// ## A plain reading of the rules in README.md and NOTES.md

pub fn would_fit(name: Str, specs: Specs, one: Job) -> Bool {
  one.conditions.kind.includes(specs) and one.first_failure?.phone != name
}

pub fn is_safe_for(name: Text, to: Version, lab: Lab) -> Bool {
  safety.obstacles(Move { name, phone: lab.phones[name], to }, lab, now()).are_none()
}

// Every drawn phone is online, unless it's benched.
pub fn is_coming(name: Text, lab: Lab) -> Bool {
  one = lab.phones[name]
  one.upgrade is some(next)
    and one.bench is none
    and next.approved_at is some(approved_at)
    and approved_at + 2h > now()
    and (next.is_issued or is_safe_for(name, next.to, lab))
}

// The jobs that no phone would fit if the lab were left to itself.
pub fn without_a_phone(lab: Lab) -> List<Job> {
  lab.jobs.values().filter(wanting => not lab.phones.any((name, one) => {
    (would_fit(name, one.specs, wanting) and not one.is_upgrading())
      or (would_fit(name, one.planned_specs(), wanting) and is_coming(name, lab))
  }))
}
