# Notes

## Rules that must always hold
1. I'm never given two hands-on jobs at once.
2. Dishes share the oven only at the same temperature.
3. A cooking time is never shortened, whatever my pace, my shortcuts and the times that I record.
4. I never need more burners or pans than I have.
5. Every job of every dish is on the list, in order, and done by dinner. No food waits longer than
   it may.
6. No shortcut is taken unless I said yes, and if no plan is found, I'm told what clashes.
7. My dishes, and the times that I've recorded, aren't lost.
8. I never have to put food on the heat or take it off, before dinner, except in a hands-on job of
   that dish.
9. I'm never told to turn off heat that food still needs, and food never goes into an oven that's
   off.
10. Catching up never changes the time of anything that's settled, and never starts a job for my
    hands before I've finished the late one.
11. A list made by catching up keeps every rule that a fresh list keeps, from its first line to
    dinner.
12. Recording a time changes only that way of doing that job. The one exception is a dish that has
    two jobs with the same title and minutes: if I remove the first before I record, its row records
    for the second.
13. No job is ever given less than a minute.
14. A number that I type is taken as I typed it, or refused.
15. Editing never drops a way or a recorded time unless I removed it or was told.
16. The time that the page for recording shows is what the next list gives, at that pace, if I edit
    nothing more.

## Other rules

### The form
- He starts now unless he says otherwise. If the mealtime then goes by while he thinks about a
  question, he's sent back to choose another.
- N or Esc at the question about the next day returns to "When is dinner?", with his answers kept.
  It isn't asked about a later mealtime that the form offered, or when he's catching up.
- A typed time is pm unless it ends in "a" or begins with 0. Only its digits, "a" and "p" are read.
- A number is refused if it's out of range or has anything but digits in it, and he's shown what he
  typed and what's wanted. Text that the terminal marks as pasted is ignored there.
- Typing that's refused or all rubbed out counts for nothing, so the earlier answer stands. While
  it's refused, Enter, ↑ and ↓ don't leave the row, but he can rub it out, use ← or →, or leave the
  page.
- Q quits on the pages that list it, and is just a letter in the editor.
- The ticks and the start time aren't remembered between runs.
- Two dishes can't have the same name, whatever its case.
- A damaged notebook is reported and left alone. Only one copy of the form can have a notebook open.

### The plan
- He's never asked to break off a job, even to set the oven. So after a long stretch of hands-on
  work the oven may have stood hot and empty for all of it.
- A dish has one oven temperature, kept in Fahrenheit. There's one oven, with room for every dish,
  and pans are all alike.
- Setting the oven is a one-minute hands-on job, which the plan adds unless the oven is already on
  at that setting. It's in his last free minute that leaves 15 for the oven to heat or to cool.
  That's more than 45 minutes ahead only if no plan is found otherwise, or if the oven was turned
  off.
- The plan adds a hands-on job, a move, just before a waiting job that's on the heat if the food
  wasn't already there, and before one that's off the heat if the job before was waiting on it. A
  move uses that oven or burner, and isn't added to the saved dish. The earlier job's allowed wait
  runs up to the move. From a burner to the oven, or back, is one move.
- Food that's left on the heat after a job, as long as that job allows, goes on cooking. If it waits
  there until dinner, it comes off at dinner.
- Food leaves the heat at the end of its last job there, if that's hands-on, and otherwise as its
  next job begins. That hands-on job's line says "Then turn off its burner." if it leaves at the
  end, or "Turn off its burner first." if at the beginning. Turning off takes no time, moves no job
  and never loses him a plan.
- The line says "Then turn off the oven." or "Turn off the oven first." only if that leaves the oven
  empty until dinner, or for more than 60 minutes. Any free minute will do to set it again, even the
  one just after it's turned off, and if he has none, it stays on.
- A list that was saved before moves were planned keeps its jobs and times, so it can break rule 8.
  It says to turn things off only where its own jobs and settings allow. If he catches up on it, the
  jobs that are planned afresh get their moves, but if food has already gone on or off the heat
  without one, there's no plan, and he's told why.

### Shortcuts and clashes
- A shortcut is a quicker way to do a preparation job, or finishing a dish early and keeping it
  warm. A quicker way is offered only if it takes less time than the usual one, at his pace and with
  his recorded times.
- He's asked only about shortcuts that would lead to a plan, one at a time. His answers last until
  he goes back to the form or the list.
- A quicker way for a job that isn't its dish's first can cause a clash. The first six such
  shortcuts in a dinner are tried in every combination, and any others only alone or all together.
- A clash names dishes and limits that can't fit together as he has asked for them, with none to
  spare. If there are several clashes, it names one. When the shortcuts that are left wouldn't be
  enough, it names a clash that they wouldn't solve, with none to spare once they're taken.

### Recorded times
- Only the last list can be seen again or recorded against, and its moves and settings of the oven
  can't be recorded. Nor can a job if its dish has been renamed since, or its title or minutes have
  been changed, or it has become cooking or stopped being cooking. Its row says "since edited" until
  he changes it back.
- He can record from 1 minute for preparation, or from the job's own time for cooking, up to a day
  more than its own time. Any other time, typed or by an arrow, is refused with a reason.
- What's kept is the difference from the job's own time at that list's pace. It replaces the one
  before, and stays with a way whose title he rewrites. Where rule 13 gives the job a minute, the
  whole difference is kept until he records a time there, even if that's 1.
- While a way's minutes differ from what they were when he opened the job, the difference that it
  had then is cleared, and the editor says so. Putting the minutes back before he leaves the job
  restores it. A difference that he types in that visit, or reaches by the arrows, stays, even if
  it's the one that was there.
- The editor shows a quicker time as "3 minutes less". There ← and → go through 0, to a day either
  way, but ← stops at 0 for cooking. A number that he types is extra time.
- While a job is cooking, it keeps any quicker time and quicker way in case he changes it back. The
  editor says that the time doesn't count, and hides the way.

### The clock
- From the list's first line until dinner, its page says what his hands should be doing, or that
  they're free, and in how many minutes their next job or dinner is due.
- The bell rings only while that page is open. It doesn't ring for a time gone by, nor for the
  minute in which he opens the page. Only he moves the highlight.

### Running late
- L on a DO line asks how many minutes late he'll finish that job, from 1 to 60, and shows the time
  that makes. The answer starts at 5, or at how overdue the job is by the clock, if that's 6 to 60.
  On another line, L tells him to choose a DO line, whatever has fallen due.
- If a DO line below his has fallen due, and it's less than two hours after the list's dinner, L
  first asks whether he has begun any job below his. On a list of over 22 hours, he's asked even if
  those two hours are also its first. It shows his job, and the latest DO line that had fallen due
  when he pressed L. N goes on to how late he is. Y returns to the list and tells him to choose the
  job that he's on, Esc just returns, and Enter doesn't answer.
- These are then settled:
  - the lines above it, which keep their times and what they said to turn off, however long the oven
    turns out to be empty;
  - his job, which keeps its start, and has his hands and its pan, burner or oven until its new end.
    On its line "Turn off the oven first." has happened, but "Then turn off the oven." is decided
    afresh;
  - a wait that was due to begin before that end, unless an earlier job of its dish is his late one
    or isn't settled.
- The rest is planned afresh from that end, whatever the clock says. Food has been waiting
  meanwhile.
- If dinner can't stay at its time, he's asked about shortcuts that would keep it. A settled job
  can't change its way, but a finished dish can be kept warm.
- Failing that, he's offered the earliest later mealtime, to the minute, at most two hours after the
  list's. It needs no shortcut beyond those that he has agreed to, if there's such a time. Otherwise
  he's asked about its shortcuts once he accepts it, and a no may lead to a later offer still.
- If there's no plan, he's told what clashes, which always includes the dish of his late job. He's
  also told the latest time to come back to each dish that's on the heat, soonest first. That's when
  it next needs his hands, after every wait that it's allowed. The dish of his late job is one of
  them if it stays on the heat when that job ends.
- Esc, or N to a later mealtime, returns to the old list.
- The new list has the highlight on his late job, whose line shows "(8 min, 5 late)". The page for
  recording shows that lateness beside the job too. If he presses L again, lateness above that line
  stays, on it adds up, and below it is forgotten. A mealtime that he accepted stays.
