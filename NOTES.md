# Notes

## Open questions about the spec
None.

## Rules that must always hold
1. I'm never given two hands-on jobs at once.
2. Dishes share the oven only at the same temperature.
3. A cooking time is never shortened, whatever my pace, my shortcuts and the times that I record.
4. I never need more burners or pans than I have.
5. Every job of every dish is on the list, in order, and done by dinner. No food waits longer than
   it may.
6. No shortcut is taken unless I said yes, and if no plan is found, I'm told what clashes.
7. My dishes, and the times that I've recorded, aren't lost.
8. I never have to put food on the heat or take it off, before dinner, except in a hands-on job of
   that dish.
9. I'm never told to turn off heat that food still needs, and food never goes into an oven that's
   off.
10. Catching up never changes the time of anything that's settled, and never starts a job for my
    hands before I've finished the late one.
11. A list made by catching up keeps every rule that a fresh list keeps, from its first line to
    dinner.
12. Recording a time changes only that way of doing that job.
13. No job is ever given less than a minute.
14. A number that I type is taken as I typed it, or refused.
15. Editing never drops a way or a recorded time unless I removed it or was told.
16. The time that the page for recording shows is what the next list gives, at that pace, if I edit
    nothing more.

## Other rules
- A shortcut is a quicker way to do a preparation job, or finishing a dish early and keeping it
  warm.
- The form asks when he can start, which is now unless he says otherwise.
- He's never asked to break off a job, even to set the oven. So after a long stretch of hands-on
  work the oven may have stood hot and empty for all of it.
- A dish has one oven temperature, kept in Fahrenheit. There's one oven, with room for every dish.
- Setting the oven is a one-minute hands-on job, which the plan adds unless the oven is already on
  at that setting. It's in his last free minute that leaves 15 for the oven to heat or to cool.
  That's more than 45 minutes ahead only if no plan is found otherwise, or if the oven was turned
  off, since no job is moved for that.
- The plan adds a one-minute hands-on job, a move, just before a waiting job that's on the heat if
  the food wasn't already there, and before one that's off the heat if the job before was waiting on
  it. A move uses that oven or burner, and the waiting job follows at once. The earlier job's
  allowed wait runs up to the move. From a burner to the oven, or back, is one move.
- A move takes a minute at any pace, can't be recorded, and isn't added to the saved dish. Food that
  waits on the heat until dinner comes off at dinner.
- A list that was saved before moves were planned loads with the jobs and times that it had, so that
  one list can break rule 8 until he makes a new one. It says to turn things off only where its own
  jobs and settings allow.
- A pan, a burner or the oven's temperature is kept for food until its next job begins. After its
  last job they're kept until dinner, unless that job is hands-on. Pans are all alike.
- Food leaves the heat at the end of its last job there, if that's hands-on, and otherwise as its
  next job begins. That hands-on job's line says "Then turn off its burner." if it leaves at the
  end, or "Turn off its burner first." if at the beginning.
- The line says "Then turn off the oven." or "Turn off the oven first." only if that leaves the oven
  empty until dinner, or for more than 60 minutes. It's set again before more food goes in, even to
  the same temperature. Any free minute will do for that, even the one just after it's turned off,
  and if he has none, it stays on. A line that has happened keeps what it said, however long the
  oven turns out to be empty.
- Turning off takes no time, moves no job and never loses him a plan.
- Each job says how long the food may be left after it. If it's still on the heat, that's extra
  cooking.
- The pace is rounded up to a whole minute for each job, and recorded time counts after it.
- Only the last list can be seen again or recorded against. A job can't be recorded if its dish has
  been renamed since, or its title or minutes have been changed, or it has become cooking or stopped
  being cooking. Its row says "since edited" until he changes it back.
- He's asked only about shortcuts that would lead to a plan, one at a time. His answers last until
  he goes back to the form. A dish that ends by waiting on the heat is never kept warm.
- A quicker way for a job that isn't its dish's first can cause a clash. The first six such
  shortcuts in a dinner are tried in every combination, and any others only alone or all together.
- A quicker way is offered only if it takes less time than the usual one, at his pace and with his
  recorded times.
- A clash names dishes and limits that can't fit together as he has asked for them, with none to
  spare. If there are several clashes, it names one. When the shortcuts that are left wouldn't be
  enough, it names a clash that they wouldn't solve, with none to spare once they're taken.
- When the mealtime is earlier in the day than the start, typed or now, he's asked before planning
  whether dinner is the next day. N or Esc returns to "When is dinner?", with his answers and his
  last list kept. He isn't asked when he accepts a later mealtime that the form offered.
- If the start is now, and the mealtime goes by while he thinks about a question, he's sent back to
  choose another.
- A typed time is pm unless it ends in "a" or begins with 0. Only its digits, "a" and "p" are read.
- Where a number is wanted, typing that has anything but digits in it is refused. He's shown what he
  typed and what's wanted. Q quits on the pages that list it, and is just a letter in the editor.
  Text that the terminal marks as pasted is ignored there.
- While typing is refused he can't go on to another row, by Enter or by ↑ and ↓. He can rub it out,
  change the answer by ← or →, or leave the page.
- Typing that's all rubbed out, or that's refused, leaves the answer as it was before.
- The ticks and the start time aren't remembered between runs. Changes to a dish are saved only once
  he says to keep them.
- Two dishes can't have the same name, whatever its case.
- A damaged notebook is reported and left alone. Only one copy of the form can have a notebook open.

### Recorded times
- Only preparation can be recorded as quicker. Cooking is any job that's on a burner, in the oven or
  only waiting, so it includes hands-on ones such as putting the potatoes on.
- He can record from 1 minute for preparation, or from the job's own time for cooking, up to a day
  more than its own time. Any other time, typed or by an arrow, is refused with a reason.
- What's kept is the difference from the job's own time at that list's pace. It replaces the one
  before, and stays with a way whose title he rewrites. Recording leaves the last list as it is.
- While a way's minutes differ from what they were when he opened the job, the difference that it
  had then is cleared, and the editor says so. Putting the minutes back before he leaves the job
  restores it. A difference that he types in that visit, or reaches by the arrows, stays, even if
  it's the one that was there. Typing that's refused or rubbed out doesn't count.
- If the difference would leave less than a minute, the job gets one, and the page for recording
  shows 1. The whole difference is kept until he records a time there, even if that's 1.
- The editor shows a quicker time as "3 minutes less". There ← and → go through 0, to a day either
  way, but ← stops at 0 for cooking. A number that he types is extra time.
- If he changes a job into cooking, a quicker time is kept, but doesn't count unless he changes it
  back. The editor says so.
- A job keeps its quicker way, and that way's time, while it's cooking. Until it stops being cooking
  that way is hidden in the editor, and is never offered or used for a new dinner.

### The clock
- The list's page shows the time. From the first line until dinner it also says what his hands
  should be doing, or that they're free, and what's next for them, or dinner, in how many minutes.
- While that page is open, the bell rings once as each DO line or dinner falls due. It doesn't ring
  for a time gone by, nor for the minute in which he opens the page. Only he moves the highlight.

### Running late
- L on a DO line asks how many minutes late he'll finish that job, from 1 to 60, and shows the time
  that makes. The answer starts at 5, or at how overdue the job is by the clock, if that's 6 to 60.
  On another line, L tells him to choose a DO line, whatever has fallen due.
- If a DO line below his has fallen due, and it's less than two hours after the list's dinner, L
  first asks whether he has begun any job below his. It shows his job, and the latest DO line that
  had fallen due when he pressed L. N goes on to how late he is. Y returns to the list and tells him
  to choose the job that he's on, Esc just returns, and Enter doesn't answer.
- On a list that lasts over 22 hours, those two hours can also be the first of the list. He's asked
  then too, as if it were after dinner.
- These are then settled:
  - the lines above it, which keep their times and what they said to turn off;
  - his job, which keeps its start, and has his hands and its pan, burner or oven until its new end.
    On its line "Turn off the oven first." has happened, but "Then turn off the oven." is decided
    afresh;
  - a wait that was due to begin before that end, unless an earlier job of its dish is his late one
    or isn't settled.
- The rest is planned afresh from that end, whatever the clock says, with the dishes, kitchen and
  shortcuts of the list. Food has been waiting meanwhile. An oven that's on isn't set again for the
  same temperature, and one that he turned off is.
- If dinner can't stay at its time, he's asked about shortcuts that would keep it. A settled job
  can't change its way, but a finished dish can be kept warm.
- Failing that, he's offered the earliest later mealtime, to the minute, at most two hours after the
  list's. It needs no shortcut beyond those that he has agreed to, if there's such a time. Otherwise
  he's asked about its shortcuts once he accepts it, and a no may lead to a later offer still.
- If there's no plan, he's told what clashes, which always includes the dish of his late job. He's
  also told the latest time to come back to each dish that's on the heat, soonest first. That's when
  it next needs his hands, after every wait that it's allowed. The dish of his late job is one of
  them if it stays on the heat when that job ends.
- On a list that was saved before moves were planned, the jobs that are planned afresh get their
  moves. If food has already gone on or off the heat without one, there's no plan, and he's told
  why.
- Nothing changes until there's a new list. Esc, or N to a later mealtime, returns to the list as it
  was, and his answers are forgotten.
- The new list is the last list, with the highlight on his late job, whose line shows
  "(8 min, 5 late)". If he presses L again, lateness above that line stays, on it adds up, and below
  it is forgotten. A mealtime that he accepted stays, as do shortcuts.
- Being late changes no dish, no recorded time, and not the mealtime on the form. The page for
  recording shows the lateness beside the job, unless that's a move or setting the oven, which
  aren't on that page.
