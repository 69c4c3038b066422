# Dinner Timing Form

A gentle form for the terminal. Tick what's for dinner, and give your mealtime, burners, pans and
pace. It works backward from the mealtime to an order of jobs that one beginner can manage:

    Dinner at 6:00 pm: Baked salmon and Peas

     5:27 pm  DO    Set the oven to 375°F (190°C)
     5:28 pm  free  Your hands are free until 5:39 pm
     5:39 pm  DO    Baked salmon: Lay the salmon on foil, with butter and lemon
                    (4 min)
     5:43 pm  DO    Baked salmon: Put the salmon in the oven (1 min)
     5:44 pm  wait  Baked salmon: The salmon bakes (15 min)
     …
     6:00 pm  EAT   Dinner is ready. Check that the stove is all off.

If a dish has no job for putting it on the heat or taking it off, the list gives you a minute for
that. It says when to turn off each burner, and the oven too if that will be empty until dinner or
for over an hour.

If things won't fit, the form names the clash, and asks about any shortcuts or later mealtime that
would help. Afterward, press R to record how long the jobs took, and the next list allows for that.
Preparation can be recorded as quicker, down to a minute, but a cooking time is never shortened.

It starts with twelve dishes. N adds one, E edits one and X removes one. Each page shows its keys.
Numbers are typed as digits alone, so `4.5`, `1 hour` and `200C` are refused. If you correct a job's
minutes, the time that you recorded for it is cleared, and the editor says so.

While you cook, the list's page shows the time, what your hands should be doing and what's next. The
terminal's bell rings as each DO line, or dinner, falls due.

If you're running late, press L on that DO line and say by how many minutes. What has happened keeps
its time, and the rest is planned afresh, with shortcuts or a later mealtime if you agree to them.
If there's no way, you're told what clashes, and when to come back to anything that's on the heat.
Esc leaves the list as it was. If a later DO line has fallen due, you're first asked whether you've
begun a later job, in case the highlight is on the wrong line.

## Running it

    stet build -o tmp/dinner
    tmp/dinner                  # opens the form
    tmp/dinner --print          # prints the last list

Your dishes, kitchen and last list are saved as they change, in `dinner/notebook.json` under
`$XDG_DATA_HOME` or `~/.local/share`. `--folder FOLDER` keeps the notebook somewhere else.

## Limits
- There's no date, so a plan lasts less than a day. A start that you type may have gone by, and
  nothing warns you that the list's first jobs have too. The bell goes by the time of day, so it
  rings for yesterday's list if you open that.
- A change of the clocks isn't allowed for: a dish that cooks through the night when they go forward
  gets an hour less, if you go by the clock.
- No other temperature comes between a dish's two bakes, even if the oven is off meanwhile. So a pie
  that cools for two hours between them clashes with a cake that could have been baked then.
- No time is allowed for washing a pan, or for an oven that takes more than 15 minutes to heat.
- A pan that goes into the oven is counted as free, since a job can't be both in a pan and in the
  oven. So the list may want that pan for another dish.
- Nothing warns you if you're very late to take food off the heat. It's planned like any other late
  job, though the food may go on cooking.
- Once catching up has made a new list, you can't go back to the old one.
- If a dish has two jobs with the same title and minutes, and you remove the first before you record
  your times, its row records for the second. The second's own row says "since edited".
- The notebook is read only when the form opens. So quit before you restore a backup or edit it by
  hand, or the next save will replace it without warning.
- Q doesn't ask first while "Not saved yet" is showing. It tries once more, and if that fails, it
  tells you that your changes weren't saved. A folder that's removed while the form is open isn't
  made again, so all of your dishes would be lost.
- The search gives up after 500 dead ends, and the clash then says "that I tried". That's rare, but
  it misses a few plans for six or more of the first dishes, and may miss the earliest mealtime when
  you're late. With 40 dishes, looking for shortcuts after an hour's lateness can take over a
  minute.

## What's proved
The proofs about keys say what can't happen. That each key does its job is only tested. So is what
the pages show, such as whether a question names the right shortcut or time.

**Times.** A job is cooking if it's on a burner, in the oven, or only waiting. It's given its
written time plus any extra that's kept for it, and never less, at every pace and with any
shortcuts. Any other job is given its time at your pace, rounded up, plus or minus the difference
that's kept for it, and always at least a minute. Only a hands-on job can also have lateness added,
and a list that's planned from the form has none.

The time that the page for recording has for a job is the one described above, for that way of doing
it at that list's pace, however you've edited the dish since. So it's what the next list gives. It's
only tested that this is the time that you typed, which rows say "since edited", and which job a row
belongs to if several are alike.

**Shortcuts.** A shortcut is agreed to only when you press Y on the page that asks about it, and a
yes never carries over to another dinner. A plan made from the form has just those shortcuts, and
the dishes, kitchen, start and mealtime that are on the form. A cooking job's quicker way is never
used, and isn't among the shortcuts that are found for its dish.

**The day.** If you give a mealtime that's earlier in the day than your start, nothing is planned
until you press Y to say that dinner is the next day. That doesn't apply to a later mealtime that
the form offers, or to catching up. It's only tested that you aren't asked when there's no need.

**Catching up.** You're asked about a hands-on job of the list that you were looking at. The new
list has that list's dishes and kitchen, and its shortcuts plus just those that you said Y to.
Dinner is put back only by a Y on the page that offers it, by the minutes that were offered. Nothing
in your notebook changes but the last list, and that only as the new one is shown. It's only tested
that the job is the one under the highlight, that its lateness is the one that you gave, and that
Esc keeps the old list.

If a later job for your hands has fallen due, and it's less than two hours after dinner, you aren't
asked how late you are until you press N to say that you've begun no later job. No answer to that
question changes your notebook. It's only tested that you aren't asked when there's no need.

**The list.** Every job of the plan has a line at its start, in order of time. The line says whether
it needs your hands, and gives the dish, the way that you agreed to do it, its minutes and any
lateness. Each time that the plan sets the oven, a line gives that temperature in Fahrenheit. No
other line gives you a job. The rest is only tested: that no line is repeated, Celsius, lateness in
setting the oven, the notes about free hands and keeping warm, and turning the lines into clock
times on the screen or on paper.

**Turning off.** The plan turns off a burner only when its dish has finished there, and the oven
only when all the food that has gone in has finished there. Any food that goes in later has the oven
set for it again, at least 15 minutes before. It's only tested that things are turned off whenever
they can be, and that the list's words match the plan.

**Your dishes.** Whatever key you press, they change in only three ways, and each leaves all the
rest as it was:
- on the page for recording, one way of doing one job gets a new recorded time, and your last list
  stays as it is;
- after a Y, the dish in the editor is kept;
- after a Y, the selected dish is removed.

Putting an edited job back in its dish leaves the other jobs, and keeps the job's times, effort and
place as they were in the editor. It keeps its quicker way too, cooking or not, unless that way's
title is blank. It's only tested that the editor opens the dish that you chose and changes just what
you ask it to, that names and titles are kept, and that a recorded time is cleared just when you
change its minutes and are told.

**The notebook's file.** What's written for a notebook loads as just the same notebook, unless two
dishes have one name, which no key can bring about. Nothing is saved unless the file could be read,
or was missing, when the form opened. When saves happen, and what a crash or a bad disk leaves, is
only tested.

## What's checked on every plan
Each plan goes through a check when it's made or loaded. If it fails, the program stops, and you
never see that plan. It's proved that in a plan which passes:
- you never have two hands-on jobs at once, or need more burners or pans than you have;
- every job of every dish is there once, in order, between your start and dinner, with exactly the
  time described above and any lateness that it shows;
- no job has less than a minute, not counting lateness;
- a job that's added to move food takes your hands for one minute and any lateness, just before the
  job that it's for;
- no food is left longer than its job allows, before its next job or dinner, and it may be on the
  heat for that time. A finished dish waits longer only if you've agreed to keep it warm, and never
  if it ends by waiting on the heat;
- food counts as using its pan, burner or oven for all of that wait, unless its dish has ended with
  a hands-on job;
- dishes are in the oven together only at the same temperature. It was set to that at least 15
  minutes before each went in, and hasn't been set to another since.

A new plan has one more check. It's proved that in one which passes, food goes on the heat, and
comes off it before dinner, only in a hands-on job of its dish. A list that an earlier version saved
needn't pass, and keeps the jobs and times that it had.

A plan made by catching up has all of those checks, from its first line to dinner, and another. It
takes as settled your late job, the lines above it, and any wait that begins by itself before you
finish. It's proved that in one which passes:
- all that's settled keeps its time by the clock and its lateness, but for your late job, which ends
  later by just the minutes that are added to it;
- everything else begins once you've finished that job, and isn't late;
- the jobs above yours turn off just what they did, and so does the start of yours.

A clash is checked too. It's proved that its dishes are from your dinner, with your shortcuts,
kitchen and time, and that the search found no way to fit them within the limits that it names.
That doesn't prove that there's no way.

## What's only tested
- That a plan is found when there is one, and so that a clash can't be got round. The search is
  compared with trying every start on small dinners, and has to find a plan for any dish alone.
- That the printed list keeps all of the rules. A test cooks from its text a minute at a time: for
  every menu of up to three first dishes that has a plan, for made-up dishes with recorded times and
  shortcuts, and after answering the form's questions from the screen.
- That you can catch up whenever there's a way, which is compared with trying every start on small
  dinners. The same cook follows lists that were caught up on several times over.
- That the mealtime that you're offered when you're late is the earliest, and needs no new shortcut
  if it can, which is compared with trying every minute. The times to come back to the heat.
- That a number is taken as you typed it, or else is refused and changes nothing, on every row that
  asks for one.
- The clock, what it says is due, and the bell.
- That your work is saved as it changes and when you quit. A kill, a power cut or a disk fault
  during a save leaves the old notebook or the new one.
- That the oven isn't set sooner than it need be, or set again to the same temperature while it's
  on.
- That a clash has no dish or limit to spare, and its wording.
- That a shortcut or a later mealtime is offered if one would help, which is compared with trying
  every choice of shortcuts on small dinners.

## The code
| In src/ | What it has |
|-|-|
| dishes, first_dishes, dinner | Dishes, and what's asked for |
| plan | The rules that every plan keeps, and their check |
| network, search, planner | Finding the times |
| clash, advice | What to say if they can't be found |
| setback | What's settled when you run late, and its check |
| timed_list, heat, words, review | The list, when to turn things off, and recording how it went |
| cook_along | What's due by the clock |
| notebook, storage, drafts, app | The state of the form, and its file |
| view, widgets, fields, and the pages | The screen and its keys |
