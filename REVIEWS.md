# Reviews

## 2027-01-09, at 6a4c0f7
I found one bug, and no way to have a turbine restarted with anyone recorded on it.

### What I tried
I read the rules, the planner and their claims, and called the built crate from Rust.
- 4,000 random farms for three days each, played a minute at a time with marks, parts, overruns,
  shifts and overlapping teams. I played them again with slow halts and changing forecasts, and
  again with an uneven boat speed and stop time as well. Nothing panicked or got stuck, no ordered
  stop was refused except to wait for a halt, no team was fetched before it had packed up, and the
  boat never went home while there was time for a job.
- 160 backlogs of up to 300 jobs and 24 technicians. The slowest call took 2 seconds, and asking
  again gave the same stops. With 60 technicians it took 5 seconds.
- 300 turbines at one spot, odd names, two weeks of forecast by the minute in reverse, the largest
  time, and values out of range. Those last are rejected, and the record is kept.
- Early collections, wrong times, and the gaps that are listed below.

The cases below use README.md's boat. A1 is 18,520 meters east of the harbor, and A2 is 9,260.

### Bug: an early collection loses its ten minutes once its team is aboard, which drops an alarm
**Input.** Ana and Ben are aboard from 0, and the sea is calm until 600. Ana has a 400-minute job on
A1, and Ben has one on A2. Orders are asked for at 0 from the harbor, and all later ones from A1.
1. A2 is reported halted. Ben's drop-off is cleared at 15, he's recorded on A2 at 20, and the stop
   ends at 25. The same is done for Ana and A1 at 40, 45 and 50. Orders are asked for at 50.
2. The calm is cut to end at 150, and `begin_stop(100, Collect("A1"))` is called. It tells Ana to
   pack up until 120, and ends the stop at 130. Ben's collection is from 145 to 155, so he's at
   risk. Orders at 121 say the same.
3. Ana is reported aboard at 121, and orders are asked for at 121 again.

**Right answer.** The stop still ends at 130, and Ben is still at risk. NOTES.md says that an early
collection's usual time "only begins when they've done so [packed up], or have all been reported
off", and that a stop under way is expected to end after its usual time. The program gives just this
answer if Ana is told to pack up by orders at 100, and the stop is begun on time at 120.

**What it did.** The stop ends at 121, Ben's collection is at 136, and **`at_risk` is empty**. It's
still empty at 125, and Ben is named again at 126. So the alarm stops while nothing has got better.
- With no cut in the calm, and Ben's shift ending at 165, `over_hours` empties in the same way, and
  `home_at` goes from 170 to 161.
- If Ana is reported aboard at 105, before she's due to have packed up, the stop ends at 110. By
  that rule it ends at 115.

### Gaps, for the owner to decide
README.md or NOTES.md allows each of these. I saw each one, and the worst come first.
1. **Nobody goes back for a head count.** Ana's drop-off on A1 is cleared at 30 and ends at 40, with
   her report lost. The calm is cut to end at 100. Orders at 40 and at 100 list A1 in `head_counts`
   and hold it halted, but have no stops and nobody at risk, so the boat goes home. Should it plan a
   collection there, or raise the alarm as the window closes?
2. **A mark survives more work,** which is NOTES.md's open question. A1 is marked at 40 with Ana on
   it. She asks for parts at 330, is fetched without them, and orders at 360 say to restart.
3. **Calling a job off clears someone else's halt.** A1 is reported halted unasked, and is told "not
   needed". A job on it is assigned and then closed, with nobody having gone up, and it's told to
   restart. No call drops a job without saying that its turbine is fit to run.
4. **One time that's too late is believed.** After step 1 above, Ana's progress is keyed in for 600
   in place of 60. That wipes out the 365 minutes left of *Ben's* job. Orders at 60 tell him to pack
   up, and once he's aboard his job isn't planned again. And with rough seas until 250 and calm
   after that, a drop-off that's refused at 30 is cleared if its time is keyed in as 300.
5. **One time that's too early, but not before the clock, cuts packing short.** After step 1, the
   calm is cut to end at 90, and orders at 75 are keyed in as 55. A collection from A1 at 76 takes
   Ana to have packed up, a minute after she was told. README.md warns of this, but rule 7 in
   NOTES.md makes no exception for it.
6. **With 13 manned turbines, an alarm may be needless.** On 200 farms whose window just fitted the
   best order, 152 had someone at risk. The worst order took 13 minutes longer than the best.
7. **A halt that the director asked for can count as someone else's.** A1 is told to halt at 20, its
   drop-off is canceled at 21, and the halt is then reported. It's told "not needed", and not to
   restart. With halts that took up to 8 minutes, 34 of 12,000 days had a "not needed", though
   nobody else halted anything.
8. **A started job that can't be finished may shut out a new one that can.** Ana has 599 minutes
   left on A1, and a new 290-minute job on A2. With a calm from 1440 until 1850, the plan spends the
   day on A1 and finishes nothing, though NOTES.md puts finishing a new job before minutes worked.

## 2027-01-09, a second look, at 0c510df
I found no new bug, and seven more gaps. The code hasn't changed since the review above, so its bug
and gaps stand.

### What I tried
I called a release build from Rust, and looked mostly at the planner and the counting of work.
- 20,000 runs by a careless operator, with stops that nobody ordered, lost transfers, teams changed
  in mid-job and unusual boat settings. Work left and parts matched a model written from NOTES.md.
  No planned drop-off lacked its team or its parts, and nothing panicked. Counting minutes from
  1970 changed no stop. Once, asking again swapped two collections, with no harm done.
- 12,000 days through the sample caller, half of them with unusual settings. Every collection kept
  the margin, and everyone was home by the end of their shift.
- 60,000 plans for two to four jobs, compared with trying every route. In 7% another route finished
  more jobs, or more started ones. Those that I read were like gap 8 above, or gap 5 below.
- 160 backlogs with parts at the harbor, started jobs and shared technicians (slowest call 5
  seconds), and calm spells of five days played out. A 12-hour day with 300 jobs takes 26 seconds to
  replay. Eight threads with small stacks gave the same day, and a year of calls leaked no memory.

### More gaps, for the owner to decide
README.md or NOTES.md allows each of these. I saw each one, and the worst come first. The boat, A1
and A2 are as above, Ana and Ben are aboard, and nobody has a shift end. "Ana goes up" means that
her drop-off on A1 is cleared at 30, she's recorded there at 35, and the stop ends at 40.
1. **A collection is ordered in the worst of a squall, just before a long calm.** Ana goes up. At 60
   the forecast changes to waves of 400 cm until 90, and 50 cm from then until 600. She's named as at
   risk, and her collection is ordered and cleared for 80, in waves far over the boat's limit of
   150. Should the orders wait ten minutes, or say when the next window opens?
2. **A late copy of a halt report gets a drop-off cleared at a turbine that's turning.** A1 is told
   to halt at 20 and reported halted. A worse forecast has it restarted at 22, and it's reported
   running. A better one has it told to halt at 25. The first report then arrives again, and Ana's
   drop-off is cleared at 30. NOTES.md says so, but README.md doesn't tell the caller to drop such
   reports.
3. **A turbine that won't halt holds the boat all day, and other teams with it.** The sea is calm
   until 600. Ana goes up for a 60-minute job, and at 40 Ben is given a 300-minute one on A2, which
   is never reported halted. Ana is due to be fetched at 120. The boat waits at A2 from 55 until
   501, and she's fetched at 521. Nothing in the orders says that a halt is overdue.
4. **A team that has finished may wait for days, and not just hours.** The sea is calm until 7000.
   Ben is dropped off on A2 at 15 for 120 minutes. At 25 Ana is given 60 jobs of 20 minutes, on
   turbines 600 meters apart and about 30 km north of A1. His collection is planned for 1593, and is
   put off as more of her jobs are planned, until 3796. That's 61 hours after he finished, with no
   alarm. Should there be a longest stay for those with no shift end?
5. **The boat doesn't fetch parts for a team's next job while that team is at work.** The sea is calm
   until 420. Ana goes up for a 200-minute job, and at 40 is given a 60-minute one on A2, with parts
   at the harbor. The boat lies at A1 until 260 and then goes home, and A2 is never planned. If the
   skipper goes to the harbor unasked, loading is cleared at 70, and A2 is then planned to be
   finished and collected at 375.
6. **A started job's "place ahead of new jobs" doesn't mean that it goes first.** Ana has 200 minutes
   left on A1, which is held halted, and a new 120-minute job on A2. With a calm from 1440 until 2100,
   A2 goes first. At 1580 the calm is cut to end at 1800, so A1 can't be finished, though going first
   would have had her collected at 1700. In a five-day calm, a started job went after all of 60 new
   ones, and its turbine was held halted for four days.
7. **Half a team is left to work alone.** Ana and Ben have a 300-minute job on A1. Ana goes up, and
   Ben stays aboard. Once a head count of 1 is given, the orders ask for nothing but her collection
   at 360. No drop-off is planned for Ben, and her time alone uses up the whole job's minutes, so it
   isn't planned again.
