# Dinner Timing Form

This is a gentle form for the terminal, for a beginner who can cook each dish alone but can't get
them ready together. You tick what's for dinner, and give your mealtime, burners, pans and pace. It
works backward from the mealtime to a timed list, which never needs your hands for two jobs at once.

## Planning a dinner
Build the program and open the form. `--folder` keeps this example apart from your own dishes.

    stet build -o tmp/dinner
    tmp/dinner --folder tmp/example

1. Press ↓ and Space to tick Baked salmon. Press ↓ nine more times and Space to tick Peas, and then
   press Enter.
2. Press Enter to keep dinner at 6:00 pm. Type `1` and Enter to say that you can start at 1:00 pm.
3. Press Enter three times, to keep 4 burners, 2 pans and a steady pace. The list appears.
4. Press Q to quit.

You can print the last list at any time:

    tmp/dinner --folder tmp/example --print

A DO line needs your hands, and a wait line doesn't.

    Dinner at 6:00 pm: Baked salmon and Peas

     5:27 pm  DO    Set the oven to 375°F (190°C)
     5:28 pm  free  Your hands are free until 5:39 pm
     5:39 pm  DO    Baked salmon: Lay the salmon on foil, with butter and lemon
                    (4 min)
     5:43 pm  DO    Baked salmon: Put the salmon in the oven (1 min)
     5:44 pm  wait  Baked salmon: The salmon bakes (15 min)
     5:44 pm  free  Your hands are free until 5:51 pm
     5:51 pm  DO    Peas: Put the frozen peas on in a little water (1 min)
     5:52 pm  wait  Peas: The peas come to a boil and cook (6 min)
     5:52 pm  free  Your hands are free until 5:58 pm
     5:58 pm  DO    Peas: Drain the peas into a bowl (1 min). Turn off its burner
                    first.
     5:59 pm  DO    Baked salmon: Check that it flakes, and take it out (1 min).
                    Then turn off the oven.
     6:00 pm  EAT   Dinner is ready. Check that the stove is all off.

## Using it
Each page shows its keys, and [NOTES.md](NOTES.md) has the finer rules.

- **If things won't fit,** the form names the clash, and asks about any shortcuts or later mealtime
  that would help.
- **While you cook,** the list's page shows the time, what your hands should be doing and what's
  next. The terminal's bell rings as each DO line, or dinner, falls due.
- **If you're running late,** press L on that DO line and say by how many minutes. What has happened
  keeps its time, and the rest is planned afresh.
- **Afterward,** press R to record how long the jobs took, and the next list allows for that.
- **To change the twelve first dishes,** press N to add one, E to edit one or X to remove one.

Your dishes, kitchen and last list are saved as they change. Without `--folder`, they're in
`dinner/notebook.json`, under `$XDG_DATA_HOME` or `~/.local/share`.

## Limits
- There's no date, so a plan lasts less than a day. A start that you type may have gone by, and
  nothing warns you that the list's first jobs have too. The bell goes by the time of day, so it
  rings for yesterday's list if you open that.
- A change of the clocks isn't allowed for: a dish that cooks through the night when they go forward
  gets an hour less, if you go by the clock.
- No other temperature comes between a dish's two bakes, even if the oven is off meanwhile. So a pie
  that cools for two hours between them clashes with a cake that could have been baked then.
- No time is allowed for washing a pan, or for an oven that takes more than 15 minutes to heat.
- A pan that goes into the oven is counted as free, since a job can't be both in a pan and in the
  oven. So the list may want that pan for another dish.
- Nothing warns you if you're very late to take food off the heat. It's planned like any other late
  job, though the food may go on cooking.
- Once catching up has made a new list, you can't go back to the old one.
- If a dish has two jobs with the same title and minutes, and you remove the first before you record
  your times, its row records for the second. The second's own row says "since edited".
- The notebook is read only when the form opens. So quit before you restore a backup or edit it by
  hand, or the next save will replace it without warning.
- Q doesn't ask first while "Not saved yet" is showing. It tries once more, and if that fails, it
  tells you that your changes weren't saved. A folder that's removed while the form is open isn't
  made again, so all of your dishes would be lost.
- The search gives up after 500 dead ends, and the clash then says "that I tried". That's rare, but
  it misses a few plans for six or more of the first dishes, and may miss the earliest mealtime when
  you're late. With 40 dishes, looking for shortcuts after an hour's lateness can take over a
  minute.

## What's proved
The proofs about keys say what can't happen. They don't say that a key does its job.

- **Times.** A cooking job, which is one that's on a burner, in the oven or only waiting, gets its
  written time plus any extra that's kept for it. Any other job gets its time at your pace, rounded
  up, plus or minus the difference that's kept, and at least a minute. The page for recording has
  that same time for any job that can be recorded, at its list's pace, whatever you've edited since.
- **The form.** A plan has just the form's dishes, kitchen, start and mealtime, and no lateness. If
  the mealtime that you give is earlier in the day than your start, nothing is planned until you
  press Y to say that dinner is the next day.
- **Shortcuts.** A plan takes only those that you pressed Y to, and a yes never carries over to
  another dinner. A cooking job's quicker way is never used, or found as a shortcut for its dish.
- **Catching up.** You're asked about a hands-on job of the list that you were looking at. If a
  later one has fallen due, and it's less than two hours after dinner, you must first press N to say
  that you've begun none. The new list has the old one's dishes, kitchen and shortcuts, and any more
  that you said Y to. Dinner is put back only by a Y, and by the minutes that were offered. Only
  your last list changes in the notebook, and only as the new one is shown.
- **The list.** Every job has a line at its start, in order of time, and no other line gives you
  one. It says whether it needs your hands, and gives the dish, the way that you agreed to, its
  minutes and any lateness. A line for setting the oven gives its temperature in Fahrenheit.
- **Turning off.** The plan turns off a burner or the oven only once the food there has finished.
  The oven is set again at least 15 minutes before any more goes in.
- **Your dishes.** A key can only record a time for one way of one job, or after a Y keep the dish
  in the editor or remove the selected one. Recording leaves the last list as it is. An edited job
  goes back into its dish with the editor's times, effort and place, and the other jobs stay. It
  keeps its quicker way unless that way's title is blank.
- **The file.** What's written loads as the same notebook, unless two dishes have one name, which no
  key can bring about. Nothing is saved unless the file could be read, or was missing, at the start.

## What's checked on every plan
The search for a plan isn't proved. Each plan is checked when it's made or loaded, and if it fails,
the program stops without showing it. These are proved of a plan that passes:

- You never have two hands-on jobs at once, or need more burners or pans than you have.
- Every job is there once, in order, between your start and dinner. It has exactly the time above,
  and only a hands-on job has lateness too. A job that's added to move food takes your hands for a
  minute and any lateness, just before the job that it's for.
- No food is left longer than its job allows, unless you agreed to keep a finished dish warm, and
  that doesn't end by waiting on the heat. It keeps its pan, burner or oven while it's left, unless
  its dish has ended with a hands-on job.
- Dishes share the oven only at one temperature. It was set to that at least 15 minutes before each
  went in, and hasn't been set to another since.
- In a new plan, food goes on the heat, and comes off before dinner, only in a hands-on job of its
  dish. A list that an earlier version saved isn't checked for this.
- After catching up, all that's settled keeps its time and its lateness, but for the minutes that
  are added to your late job. Everything else begins once you've finished that, and isn't late. The
  jobs above yours turn off just what they did, and so does the start of yours.

A clash is checked too. Its dishes, shortcuts, kitchen and time are your dinner's, and the search
found no way to fit them within the limits that it names. That doesn't prove that there's no way.

## What's only tested
- **Finding a plan.** On small dinners, planning and catching up are compared with trying every
  start, and the offers with trying every choice of shortcuts and, when you're late, every minute.
  Tests check that any dish fits alone, that a clash has no dish or limit to spare, and that the
  oven isn't set too soon or without need.
- **The printed list.** A test cooks from its text a minute at a time, for first dishes, made-up
  ones, and lists that were caught up on. Only tests cover its clock times, Celsius, lateness in
  setting the oven, and the notes on free hands, keeping warm and turning off. They also check that
  no line is repeated, and that the heat is turned off whenever it can be.
- **The pages.** Tests check that each key does its job, that a question names the right shortcut or
  time, and that you aren't asked one without need. They cover the wording of a clash, the clock and
  the bell, and that a number is taken as you typed it or else refused.
- **Running late.** Tests check that the job is the one under the highlight, that its lateness is
  what you gave, that Esc keeps the old list, and the times to come back to the heat.
- **Recording and editing.** Tests check that a recorded time is the one that you typed, which job a
  row belongs to, and which rows say "since edited". They check that the editor opens the dish that
  you chose, keeps its name and titles, changes just what you ask, and says when it clears a time.
- **Saving.** Tests check that your work is saved as it changes and when you quit, and that a kill,
  a power cut or a disk fault leaves the old notebook or the new one.

## The code
`stet prove --thorough` proves the claims, and `stet test --thorough --scripts` runs the tests.

| In src/ | What it has |
|-|-|
| dishes, first_dishes, dinner | Dishes, and what's asked for |
| plan | The rules that every plan keeps, and their check |
| network, search | Finding times for events that compete |
| agenda, oven, planner | A dinner's tasks, when to set the oven, and making a fresh plan |
| setback, catching_up | What's settled when you run late, and planning around it |
| outset | The choice between a fresh plan and catching up |
| clash, advice | What to say if no plan is found |
| timed_list, heat, words | The list, and when to turn things off |
| cook_along, bell | What's due by the clock |
| recording | Recording how long the jobs took |
| notebook, storage | What's remembered, and its file |
| app, planning, editor, drafts | The state of the form, and what planning and editing do to it |
| view, widgets, fields, and the pages | The screen and its keys |
| promises | What the claims about keys mean |
| main | The command line, the terminal and saving |
| cook.tests, samples.tests | The keyboard and the dishes that the tests share |
| follower.tests | A cook who follows a printed list, and checks every rule |
| old_notebooks/ | Files that earlier versions saved, for the tests |

The scripts in test/ run the built program. saved/ and proofs/ are written by `stet`.
