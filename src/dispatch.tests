import ./samples { between, job, now, phone }

fn rare() -> Phone { phone("pixel", 9) }
fn common() -> Phone { phone("pixel", 14) }
fn lab() -> List<Phone> { [rare(), common(), common()] }

fn chosen(by: Phone, fleet: [Phone], jobs: List<(Text, Job)>) -> Text? {
  choose(by, fleet, Map.of_pairs(jobs), now())
}

test "a rare phone takes the job that needs it ahead of an older one" {
  jobs: List<(Text, Job)> = [("any", job(age: 10h)), ("old", job(between(9, 9)))]
  expect chosen(rare(), lab(), jobs) == "old"
  expect chosen(common(), lab(), jobs) == "any"
}

test "a rare phone leaves a job to commoner phones for five minutes" {
  expect chosen(rare(), lab(), [("any", job(age: 299s))]) is none
  expect chosen(rare(), lab(), [("any", job(age: 300s))]) == "any"
  expect chosen(rare(), lab(), [("any", job(age: -1h))]) == "any"
}

test "a job isn't left to phones that are flat, silent or just as rare" {
  other = each(phone("pixel", 14, battery: 5), Phone { ..common(), reading: none })
  expect chosen(rare(), [rare(), other, other], [("any", job())]) == "any"
  expect chosen(rare(), [rare(), common()], [("any", job())]) == "any"
}

test "jobs with plenty of phones go oldest first, and a tie goes to the first in the queue" {
  fleet = [rare(), common(), common(), common(), common()]
  expect chosen(common(), fleet, [("four", job(between(14, 14))), ("five", job(age: 1s))]) == "five"
  expect chosen(common(), fleet, [("first", job()), ("second", job())]) == "first"
}
