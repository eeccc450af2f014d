import ./matching { Conditions }
import ./phones { Phone }
import ./samples { benched, between, failed_on, job, now, phone, upgrading, urgent }
import ./versions { Part }

fn rare() -> Phone { phone("pixel", 9) }
fn common() -> Phone { phone("pixel", 14) }
fn lab() -> List<Phone> { [rare(), common(), common()] }

// The phones are named p0, p1 and so on, and the first that equals `by` is the one that claims.
fn chosen(by: Phone, fleet: [Phone], jobs: List<(Text, Job)>) -> Text? {
  members = List.filled_by(fleet.size, i => Member { name: "p{i}", phone: fleet[i] })
  claimer = members.first_where(member => member.phone == by) else panic("it's one of the fleet")
  choose(claimer, members, Map.of_pairs(jobs), now())
}

test "a rare phone takes the job that needs it ahead of an older one" {
  jobs: List<(Text, Job)> = [("any", job(age: 10h)), ("old", job(between(9, 9)))]
  expect chosen(rare(), lab(), jobs) == "old"
  expect chosen(common(), lab(), jobs) == "any"
}

test "a rare phone leaves a job to commoner phones for five minutes" {
  expect chosen(rare(), lab(), [("any", job(age: 299s))]) is none
  expect chosen(rare(), lab(), [("any", job(age: 300s))]) == "any"
  expect chosen(rare(), lab(), [("any", job(age: -1h))]) == "any"
}

test "a job isn't left to phones that are flat, silent or just as rare" {
  other = each(phone("pixel", 14, battery: 5), Phone { ..common(), reading: none })
  expect chosen(rare(), [rare(), other, other], [("any", job())]) == "any"
  expect chosen(rare(), [rare(), common()], [("any", job())]) == "any"
}

test "a job isn't left to benched phones, and they don't make another phone common" {
  other = each(common(), benched(common()))
  expect chosen(rare(), [rare(), other, benched(common())], [("any", job())]) == "any"
}

test "jobs with plenty of phones go oldest first, and a tie goes to the first in the queue" {
  fleet = [rare(), common(), common(), common(), common()]
  expect chosen(common(), fleet, [("four", job(between(14, 14))), ("five", job(age: 1s))]) == "five"
  expect chosen(common(), fleet, [("first", job()), ("second", job())]) == "first"
}

// A job for a phone of this version that's cooler than any in these labs.
fn benchmark(major: Part) -> Job {
  Job { ..job(), conditions: Conditions { kind: between(major, major), max_temperature: 20 } }
}

test "a new job isn't left to commoner phones that pass over it" {
  jobs: List<(Text, Job)> = [("benchmark", benchmark(14)), ("any", job())]
  expect chosen(common(), lab(), jobs) is none
  expect chosen(rare(), lab(), jobs) == "any"
}

test "a benched phone isn't one of the four that stop a phone from being needed" {
  jobs: List<(Text, Job)> = [("benchmark", benchmark(14)), ("any", job(age: 1h))]
  expect chosen(common(), lab() + [common(), common()], jobs) == "any"
  expect chosen(common(), lab() + [common(), benched(common())], jobs) is none
}

test "a new job that only needed phones could run is still left to the commoner ones" {
  jobs: List<(Text, Job)> = [("at-9", benchmark(9)), ("at-14", benchmark(14)), ("any", job())]
  expect chosen(rare(), lab(), jobs) is none
  expect chosen(common(), lab(), jobs) == "any"
}

test "a new job isn't passed around a ring of spare, upgrading and needed phones" {
  (leaving, needed) = (upgrading(phone("pixel", 12), 13), common())
  fleet = [rare(), leaving, leaving, needed, needed, needed]
  jobs: List<(Text, Job)> = [("benchmark", benchmark(14)), ("any", job())]
  expect chosen(rare(), fleet, jobs) == "any" and chosen(needed, fleet, jobs) is none
  expect chosen(leaving, fleet, jobs) == "any"
}

test "a phone with an upgrade still counts as a copy of an identical one that has none" {
  leaving = upgrading(common(), 15)
  expect chosen(rare(), [rare(), common(), leaving], [("any", job())]) is none
  expect chosen(rare(), [rare(), leaving, leaving], [("any", job())]) == "any"
}

test "a job that has as few working phones as an older one goes first if it has fewer others" {
  fleet = [rare(), upgrading(common(), 15)]
  jobs: List<(Text, Job)> = [("any", job(age: 1h)), ("old", job(between(9, 9)))]
  expect chosen(rare(), fleet, jobs) == "old"
}

test "a phone with an upgrade counts itself, so three working phones make plenty" {
  held = upgrading(common(), 15)
  fleet = [held, rare(), common(), common(), common()]
  jobs: List<(Text, Job)> = [("four", job(between(14, 14), age: 1h)), ("five", job(age: 2h))]
  expect chosen(held, fleet, jobs) == "five"
  expect chosen(common(), fleet, jobs) == "four"
}

test "a job isn't given or left to the phone that failed it" {
  expect chosen(rare(), lab(), [("again", failed_on("p0", job(age: 1h)))]) is none

  flat = phone("pixel", 14, battery: 5)
  expect chosen(rare(), [rare(), common(), flat], [("any", job())]) is none
  expect chosen(rare(), [rare(), common(), flat], [("again", failed_on("p1", job()))]) == "again"
}

test "the phone that failed a job isn't counted among that job's phones" {
  jobs: List<(Text, Job)> = [("any", job(age: 1h)), ("again", failed_on("p0", job()))]
  expect chosen(common(), lab(), jobs) == "again"
}

test "a phone isn't needed for a job that it failed, unless another of that kind needs it" {
  again = ("again", failed_on("p0", benchmark(9)))
  smoke = ("any", job(age: 1h))
  expect chosen(rare(), lab(), [again, smoke]) == "any"
  expect chosen(rare(), lab(), [again, ("benchmark", benchmark(9)), smoke]) is none
}

test "an urgent job goes ahead of an older and narrower one, and isn't left to commoner phones" {
  jobs: List<(Text, Job)> = [("two", job(between(14, 14), age: 10h)), ("hotfix", urgent(job()))]
  expect chosen(each(common(), rare()), lab(), jobs) == "hotfix"
}

test "among urgent jobs, the narrowest goes first, then the oldest, then the first in the queue" {
  first = ("first", urgent(job()))
  older = ("older", urgent(job(age: 1s)))
  expect chosen(common(), lab(), [older, ("two", urgent(job(between(14, 14))))]) == "two"
  expect chosen(common(), lab(), [first, older]) == "older"
  expect chosen(common(), lab(), [first, ("second", urgent(job()))]) == "first"
}

test "a job's only working phone is saved from an urgent job that has another, for five minutes" {
  (age, first) = each((0s, "old"), (299s, "old"), (300s, "hotfix"), (1h, "hotfix"), (-1h, "hotfix"))
  jobs: List<(Text, Job)> = [("hotfix", urgent(job(age: age))), ("old", job(between(9, 9)))]
  expect chosen(rare(), [rare(), common()], jobs) == first
  expect chosen(rare(), lab() + [upgrading(rare(), 10)], jobs) == first
}

test "among urgent jobs that are five minutes old, the narrowest goes first, and then the oldest" {
  first = ("first", urgent(job(age: 5m)))
  older = ("older", urgent(job(age: 1h)))
  narrow = ("narrow", urgent(job(between(9, 9), age: 5m)))
  expect chosen(rare(), lab(), [older, narrow]) == "narrow"
  expect chosen(rare(), lab(), [first, older]) == "older"
}

test "an urgent job goes first on its only working phone, even ahead of one that has no other" {
  jobs: List<(Text, Job)> = [("old", job(between(9, 9), age: 1h)), ("hotfix", urgent(job()))]
  other = each(upgrading(common(), 15), benched(common()), phone("pixel", 14, battery: 5))
  expect chosen(rare(), [rare(), other], jobs) == "hotfix"
}

test "a needed phone passes over a new urgent job only if a spare phone could run it" {
  jobs: List<(Text, Job)> = [("benchmark", benchmark(9)), ("hotfix", urgent(job()))]
  expect chosen(rare(), lab(), jobs) is none and chosen(common(), lab(), jobs) == "hotfix"
  expect chosen(rare(), lab(), jobs + [("at-14", benchmark(14))]) == "hotfix"
}

test "a needed phone takes an urgent job once that's five minutes old" {
  too_warm = ("benchmark", benchmark(9))
  expect chosen(rare(), lab(), [too_warm, ("hotfix", urgent(job(age: 299s)))]) is none
  expect chosen(rare(), lab(), [too_warm, ("hotfix", urgent(job(age: 300s)))]) == "hotfix"
}
