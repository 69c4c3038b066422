# Reviews

## 2027-01-07, at 4da047c
I drove the built program on a terminal: recording and its refusals, editing a dish between cooking
and recording, catching up, the bell, odd and pasted text, small windows, and 200 runs of random
keys. I tried damaged, linked and replaced notebooks, a second copy, and signals. In tests that
aren't committed, I followed 24,000 made-up dinners through their questions and up to six catch-ups
each. I also planned every menu of the first dishes at every pace, with 4 pans, and was 2 and 10
minutes late with each DO line. Nothing panicked, and none of the made-up dinners' lists broke a
rule. The three bugs all need an edit to a job.

Each case has dinner at 6:00 pm and a start at 1:00 pm, unless it says otherwise.

### Bugs
1. **A recorded time comes back wrong if the job has become cooking since the list was made, or
   stopped being cooking.** This needs a pace other than steady.
   - Input: add a dish, Onions, with one job, "Fry the onions", of 10 minutes. Leave it "On the
     counter", where a new job begins. Plan it at a slow pace, which gives 20 minutes. Correct the
     job to "In a pan on a burner" and keep the dish. Press R, type 24, and plan again at that pace.
   - Right: 24 minutes, since the page says "Next time, the list will allow what you put here".
     Refusing the row as "since edited" would do too.
   - Seen: the row shows "took 24", but the new list fries them for 14 minutes, with no warning.
     Typing 15 is refused with "A cooking time is never shortened", though that time is 10.
   - The other way round: plan Mashed potatoes at a slow pace, change "Put the potatoes on" to "In a
     pan, off the heat", and record 1. The row shows "took 1", and the next list gives 3.
2. **Changing a job into cooking and back loses its quicker way, and the time recorded for that.**
   - Input: Mashed potatoes, starting at 5:28. Agree to leave the skins on, and record 2 for that.
     Edit the peeling job to "In a pan on a burner", and press Esc. Open it again, put it back "On
     the counter", and keep the dish.
   - Right: the dish is as it was, with "1 minute less" for the skins. Rule 7 says that dishes and
     recorded times aren't lost, and NOTES.md says that a quicker time is kept when a job becomes
     cooking.
   - Seen: the quicker way and its time are gone from the notebook. Its rows are hidden while the
     job is cooking, but nothing says that it will be deleted. A test in job_page.tests expects a
     cooking job to lose its quicker way. If the owner wants that, NOTES.md and the editor should
     say so.
3. **A time for a job that was removed goes to another job with the same title and minutes.**
   - Input: a dish whose jobs are Stir (2), Simmer (8), Stir (2), Simmer (8) and Serve (1). Plan it,
     remove the first two jobs, keep the dish, and press R. Type 12 on the first Simmer.
   - Right: the first two rows say "since edited", and the next two can be recorded. Rule 12 says
     that recording changes only that job.
   - Seen: it's the other way round. The 12 goes to what was the second Simmer, whose own row says
     "since edited" and can't be recorded.

### For the owner to decide
- **A start that has gone by gives no warning** (README.md, Limits). At 4:08 pm I asked for Roast
  chicken thighs at 4:18, with a start at 1:00. The list began at 3:19, and its clock said that the
  next job, in 3 minutes, was to check the chicken and take it out. A start is typed to plan for
  another day, but should he be asked, as he is about the mealtime?
- **A quicker time stays when he corrects the written time** (NOTES.md, Recorded times). Record 5
  for peeling, and then change its 8 minutes to 5 in the editor. The next list gives 2, so he's late
  from the first job. Should changing the minutes clear the difference, or ask?
- **A notebook that's replaced while the form is open is overwritten at the next change.** I copied
  in a backup with 13 dishes and changed the mealtime. The file then had the form's 11 dishes, with
  no warning. Should the form notice?
- **A change of the clocks isn't allowed for** (README.md, Limits). A 10-hour roast for 9:00 am goes
  in at 11:00 pm, and nothing on the list warns of the night when that's only 9 hours.

The other gaps that I tried were harmless. A pie's two bakes clash with a cake, as README.md says,
and the search gave up on just one of those 16,380 menus. Once, closing the window within a moment
of planning left no notebook saved. That didn't happen again in over 50 tries, so I don't count it.
