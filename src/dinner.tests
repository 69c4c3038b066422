import ./samples { hands, named, wait }

fn course_of(job: Job, shortcuts: [Shortcut] = []) -> Course {
  Course { dish: Dish { name: "Soup", jobs: [job] }, shortcuts }
}

test "the pace scales preparation, rounded up to a whole minute" {
  expect Pace.all.list().map(pace => course_of(hands(7)).minutes(0, pace)) == [6, 7, 11, 14]
  expect course_of(hands(1)).minutes(0, :quick) == 1
}

test "neither the pace nor a shortcut changes a cooking time" {
  var job = each(hands(12, :burner), hands(12, :oven), wait(12))
  job.quicker = Way { title: "Hurry", minutes: 1 }
  expect course_of(job, [:quicker(0)]).minutes(0, each(Pace.all)) == 12
}

test "recorded time is added after the pace" {
  var job = hands(10)
  job.usual.extra = 3
  expect course_of(job).minutes(0, :slow) == 23
}

test "a quicker time is taken off after the pace, but leaves at least a minute" {
  var job = hands(8)
  job.usual.extra = -3
  expect Pace.all.list().map(pace => course_of(job).minutes(0, pace)) == [3, 5, 9, 13]
  job.usual.extra = -12
  expect Pace.all.list().map(pace => course_of(job).minutes(0, pace)) == [1, 1, 1, 4]
}

test "a quicker time is never taken off cooking" {
  var job = each(hands(12, :burner), hands(12, :oven), wait(12))
  job.usual.extra = each(-1, -12, -1440)
  expect course_of(job).minutes(0, each(Pace.all)) == 12
}

test "a shortcut changes only its own job" {
  mash = Course { dish: named(["Mashed potatoes"])[0], shortcuts: [:quicker(0), :keep_warm] }
  expect [0, 1, 2, 3].map(job => mash.minutes(job, :steady)) == [3, 2, 22, 5]
  expect [0, 1, 2, 3].map(job => mash.may_wait(job)) == [45, 0, 4, 40]
}
