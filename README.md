# Dinner Timing Form

A gentle form for the terminal. Tick what's for dinner, and give your mealtime, burners, pans and
pace. It works backward from the mealtime to an order of jobs that one beginner can manage:

    Dinner at 6:00 pm: Baked salmon and Peas

     5:27 pm  DO    Set the oven to 375°F (190°C)
     5:28 pm  free  Your hands are free until 5:39 pm
     5:39 pm  DO    Baked salmon: Lay the salmon on foil, with butter and lemon
                    (4 min)
     5:43 pm  DO    Baked salmon: Put the salmon in the oven (1 min)
     5:44 pm  wait  Baked salmon: The salmon bakes (15 min)
     …
     6:00 pm  EAT   Dinner is ready. Check that the stove is all off.

If things won't fit, it names the clash, and asks about any shortcuts or later mealtime that would
help. Afterward, press R to record which jobs took longer, and the next list allows for that. It
starts with twelve dishes. N adds one, E edits one and X removes one. Each page shows its keys.

## Running it

    stet build -o tmp/dinner
    tmp/dinner                  # opens the form
    tmp/dinner --print          # prints the last list

Your dishes, kitchen and last list are saved as they change, in `dinner/notebook.json` under
`$XDG_DATA_HOME` or `~/.local/share`. `--folder FOLDER` keeps the notebook somewhere else.

## What's proved
- The time allowed for a cooking job is its written time plus any that you've added, at every pace
  and with any shortcuts. A cooking job is one that's on a burner, in the oven, or only waiting.
- A job is done its usual way unless that shortcut is among those that the planner was given.
  Collecting your answers is only tested.
- Putting a dish in the collection changes no other dish.

## What's checked on every plan
Each plan goes through a check when it's made or loaded. It's proved that a plan which passes:
- never has two hands-on jobs at once, or uses more burners or pans than you have;
- has dishes in the oven together only at the same temperature;
- has every job of every dish, in order, between your start and dinner, with no cooking time
  shortened.

The check also sees that the oven has time to heat, that no food waits too long, and that a pan
counts as in use while food is left in it. Those parts are only tested.

## What's only tested
- That a plan is found when there is one. The search is compared with trying every start on small
  dinners. It gives up after 500 dead ends, which is rare, and the clash then says "that I tried".
- Naming the clash, choosing shortcuts, wording the list, recording times, the pages and saving.

## The code
| In src/ | What it has |
|-|-|
| dishes, first_dishes, dinner | Dishes, and what's asked for |
| plan | The rules that every plan keeps, and their check |
| network, search, planner | Finding the times |
| clash, advice | What to say if they can't be found |
| timed_list, words, review | The list, and recording how it went |
| notebook, storage, drafts, app | The state of the form, and its file |
| view, widgets, fields, and the pages | The screen and its keys |
