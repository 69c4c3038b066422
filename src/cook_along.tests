import ./dinner { Dinner }
import ./dishes { Dish }
import ./planner
import ./samples { dinner_of, hands, wait }

// The dough rises from 11:50 pm, and is worked from 11:58 pm to 12:01 am.
fn after_midnight(now: TimeOfDay) -> Text {
  dinner = dinner_of([Dish { name: "Dough", jobs: [wait(8), hands(3), wait(4)] }])
  plan = planner.find_plan(Dinner { ..dinner, mealtime: 5 }) else panic("no plan")
  describe(plan, timed_list.lines(plan), now).replace("\u{a0}", " ")
}

test "his hands are followed from the first line until dinner, even past midnight" {
  expect after_midnight(23 * 60 + 49) == "It's 11:49 pm."
  expect after_midnight(23 * 60 + 50)
    == "It's 11:50 pm. Your hands are free.\nNext, in 8 minutes: Dough: Work (3 min)"
  expect after_midnight(23 * 60 + 58)
    == "It's 11:58 pm. Now: Dough: Work (3 min)\nNext, in 7 minutes: Dinner"
  expect after_midnight(0) == "It's 12:00 am. Now: Dough: Work (3 min)\nNext, in 5 minutes: Dinner"
  expect after_midnight(1) == "It's 12:01 am. Your hands are free.\nNext, in 4 minutes: Dinner"
  expect after_midnight(4) == "It's 12:04 am. Your hands are free.\nNext, in 1 minute: Dinner"
  expect after_midnight(5) == "It's 12:05 am. It's time for dinner."
  expect after_midnight(6) == "It's 12:06 am."
}
