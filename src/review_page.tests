import ./cook { Cook, escape, left, right }
import ./plan { Plan }
import ./samples { bread }

fn after_peas() -> Cook {
  var cook = Cook()
  cook.tick(["Peas"])
  cook.press("\r\r\r\r\r\rr")
  cook
}

test "what took longer is allowed for in the next list" {
  var cook = after_peas()
  cook.press("{right}{right}\r10")
  expect cook.sees("planned 1 took 3") and cook.sees("planned 6 < took 10 >")
  cook.press("{escape}\r\r\r\r\r\r")
  expect cook.sees("5:46 pm DO Peas: Put the frozen peas on in a little water (3 min)")
  expect cook.sees("5:49 pm wait Peas: The peas come to a boil and cook (10 min)")
}

test "a cooking time can't be recorded as shorter than it's written" {
  var cook = after_peas()
  cook.press("\r{left}{left}3")
  expect cook.sees("Type a number from 6")
  cook.press("{escape}r")
  expect cook.sees("planned 6 as planned")
    and cook.app.notebook.dishes == Cook().app.notebook.dishes
}

test "a time that he rubs out, or that's refused, doesn't replace the one that he recorded" {
  var cook = after_peas()
  cook.press("9{escape}r")
  cook.press(each("5\x7f", "2000"))
  cook.press("{escape}r")
  expect cook.sees("planned 1 < took 9 >")
}

test "the moves that the plan adds can't be recorded, and don't change his dish" {
  var cook = Cook()
  cook.app.notebook.dishes = [bread]
  cook.press(" \r\r\r\r\r\r")
  expect cook.sees("Put it in the oven") and cook.app.notebook.dishes == [bread]
  cook.press("r")
  expect cook.screen.count("Bread:") == 2 and not cook.sees("the oven")
  cook.press("\r12{escape}e")
  expect cook.screen.count("Wait") == 2 and not cook.sees("Put it") and not cook.sees("Take it")
  expect cook.app.notebook.dishes[0].jobs.map(job => Int(job.usual.extra)) == [0, 2]
}

test "lateness is shown beside its job, and only what he then enters is recorded" {
  var cook = after_peas()
  plan = cook.app.notebook.last_plan else panic("no plan")
  var slots = copy plan.slots
  (slots[0].start, slots[0].late) = (-13, 5)
  cook.app.notebook.last_plan = Plan.checked(plan.dinner, slots)
  cook.press("{escape}r")
  expect cook.sees("(5 minutes late)") and cook.sees("planned 1 < as planned >")
  expect cook.app.notebook.dishes == Cook().app.notebook.dishes
  cook.press("4{escape}\r\r\r\r\r\r")
  expect cook.sees("5:49 pm DO Peas: Put the frozen peas on in a little water (4 min)")
}
