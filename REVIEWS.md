# Reviews

## 2027-01-07, at 4da047c
I drove the built program on a terminal: recording and its refusals, editing a dish between cooking
and recording, catching up, the bell, odd and pasted text, small windows, and 200 runs of random
keys. I tried damaged, linked and replaced notebooks, a second copy, and signals. In tests that
aren't committed, I followed 24,000 made-up dinners through their questions and up to six catch-ups
each. I also planned every menu of the first dishes at every pace, with 4 pans, and was 2 and 10
minutes late with each DO line. Nothing panicked, and none of the made-up dinners' lists broke a
rule. The three bugs all need an edit to a job.

Each case has dinner at 6:00 pm and a start at 1:00 pm, unless it says otherwise.

### Bugs
1. **A recorded time comes back wrong if the job has become cooking since the list was made, or
   stopped being cooking.** This needs a pace other than steady.
   - Input: add a dish, Onions, with one job, "Fry the onions", of 10 minutes. Leave it "On the
     counter", where a new job begins. Plan it at a slow pace, which gives 20 minutes. Correct the
     job to "In a pan on a burner" and keep the dish. Press R, type 24, and plan again at that pace.
   - Right: 24 minutes, since the page says "Next time, the list will allow what you put here".
     Refusing the row as "since edited" would do too.
   - Seen: the row shows "took 24", but the new list fries them for 14 minutes, with no warning.
     Typing 15 is refused with "A cooking time is never shortened", though that time is 10.
   - The other way round: plan Mashed potatoes at a slow pace, change "Put the potatoes on" to "In a
     pan, off the heat", and record 1. The row shows "took 1", and the next list gives 3.
2. **Changing a job into cooking and back loses its quicker way, and the time recorded for that.**
   - Input: Mashed potatoes, starting at 5:28. Agree to leave the skins on, and record 2 for that.
     Edit the peeling job to "In a pan on a burner", and press Esc. Open it again, put it back "On
     the counter", and keep the dish.
   - Right: the dish is as it was, with "1 minute less" for the skins. Rule 7 says that dishes and
     recorded times aren't lost, and NOTES.md says that a quicker time is kept when a job becomes
     cooking.
   - Seen: the quicker way and its time are gone from the notebook. Its rows are hidden while the
     job is cooking, but nothing says that it will be deleted. A test in job_page.tests expects a
     cooking job to lose its quicker way. If the owner wants that, NOTES.md and the editor should
     say so.
3. **A time for a job that was removed goes to another job with the same title and minutes.**
   - Input: a dish whose jobs are Stir (2), Simmer (8), Stir (2), Simmer (8) and Serve (1). Plan it,
     remove the first two jobs, keep the dish, and press R. Type 12 on the first Simmer.
   - Right: the first two rows say "since edited", and the next two can be recorded. Rule 12 says
     that recording changes only that job.
   - Seen: it's the other way round. The 12 goes to what was the second Simmer, whose own row says
     "since edited" and can't be recorded.

### For the owner to decide
- **A start that has gone by gives no warning** (README.md, Limits). At 4:08 pm I asked for Roast
  chicken thighs at 4:18, with a start at 1:00. The list began at 3:19, and its clock said that the
  next job, in 3 minutes, was to check the chicken and take it out. A start is typed to plan for
  another day, but should he be asked, as he is about the mealtime?
- **A quicker time stays when he corrects the written time** (NOTES.md, Recorded times). Record 5
  for peeling, and then change its 8 minutes to 5 in the editor. The next list gives 2, so he's late
  from the first job. Should changing the minutes clear the difference, or ask?
- **A notebook that's replaced while the form is open is overwritten at the next change.** I copied
  in a backup with 13 dishes and changed the mealtime. The file then had the form's 11 dishes, with
  no warning. Should the form notice?
- **A change of the clocks isn't allowed for** (README.md, Limits). A 10-hour roast for 9:00 am goes
  in at 11:00 pm, and nothing on the list warns of the night when that's only 9 hours.

The other gaps that I tried were harmless. A pie's two bakes clash with a cake, as README.md says,
and the search gave up on just one of those 16,380 menus. Once, closing the window within a moment
of planning left no notebook saved. That didn't happen again in over 50 tries, so I don't count it.

## 2027-01-07, at 3419a18
The code hasn't changed since the review above, so its three bugs stand, and I looked elsewhere. In
the built program I tried numbers as a cook might write them, L on the wrong line, a pan that goes
into the oven, a save that keeps failing, and a folder that's removed while in use. I built three
earlier versions, had them save 12 notebooks, and loaded each and caught up on it. I closed the
window just after planning 120 times, with and without a shell, and the notebook was always saved.

With a caller that isn't committed, I planned 6,000 menus of the first dishes in small kitchens, and
7,500 with long dishes such as a basted turkey, risotto and rolls. I caught up 42,000 times on those
long dishes, by 1 to 60 minutes. Nothing panicked, and the slowest answer took 2 seconds. A quicker
pace, or a quicker time for draining or mashing, never lost the plan for two to four first dishes.

Each case has dinner at 6:00 pm and a start at 1:00 pm.

### Bugs
1. **A time with a point, a colon or a dash in it is taken as another number, and isn't refused.**
   - Input: plan Mashed potatoes, press R, and type `4.5` for peeling. Quit, and plan it again.
   - Right: it's refused with a reason, and peeling stays at 8 minutes. The ticket says "A time that
     the form can't accept is refused with a reason, and the answer stays as it was", and NOTES.md
     says the same under Recorded times. Rounding it to 4 or 5 would do too.
   - Seen: the row shows "took 45", with no warning, and that's saved at once. The new list begins
     at 4:46 with 45 minutes of peeling. In the same way `4:30` records 430, `0.5` records 5 and
     `-3` records 3. `22.5` for boiling the potatoes gives a list that boils them for 225 minutes.
   - The other pages do it too. In the editor, which asks for "the recipe's time", `1:30` gives 130
     minutes, `1 hour` gives 1, and `10-12` gives 1,012. After L, `2.5` makes him 25 minutes late.
     Each page shows the number that it took, so he can catch this if he looks.

### For the owner to decide
- **Catching up on the wrong line is easy, and can't be undone** (NOTES.md, Running late). Plan
  Roast chicken thighs and Mashed potatoes, and leave the highlight on the first line. At 5:40, with
  both cooking, press L. It asks about setting the oven at 5:01, and suggests 38 minutes. Enter and
  Y give a list that tells him to season the chicken at 5:49, and to take it out at 6:31, when it
  will have had 73 minutes and not 35. The old list is gone, and lateness can only be added to.
  Typing 5 there gives a new list with four new DO lines in the past, and no warning. Should it warn
  him when later DO lines have fallen due, or let him go back to the list before?
- **A pan that goes into the oven is counted as free** (rule 4). With 1 pan, plan Rice and a stew at
  325°F: brown it on a burner (8), wait in the oven (90), and thicken it on a burner (5). The list
  says "Put it in the oven" at 4:24, and then cooks the rice from 5:34 while the stew is still in
  there. The editor has no way to say "in a pan, in the oven". Should it?
- **Being late to take food off the heat gives no warning** (NOTES.md, Running late). Be 40 minutes
  late with taking out the Baked salmon, which bakes for 15 and may be left for 2. He's just offered
  dinner at 6:40. The same delay before that job would break rule 5. Should he be told to take it
  out first?
- **Q doesn't ask first when his work isn't saved.** While "Not saved yet" is showing, Q quits and
  only then says that the changes couldn't be saved. If the folder has been removed, it isn't made
  again, so the only copy of his dishes goes with the form. Should it ask?
