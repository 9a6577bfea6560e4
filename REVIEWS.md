# Reviews

Bugs 1, 2, 4, 7 and 8 below have been mended. Bugs 3, 5 and 6 are open. So are 9, which now gets the
caution about its daily low, and 10, whose column the dialog now names. Memory that's no longer
cleared now gets a caution too.

## 2027-01-08, at 0f00246

I read the code and its claims, and drove the built page in Chromium. I tried teeth that change size,
leaks that speed up, glitches, many-columned headings, odd restart lines, holes in the counts, and
text that was reversed, doubled or cut short. I also tried two tabs, forgetting, full storage and
161,280 readings, which took 12 s. In 150 random recordings, each trough on the table's first page
matched its line, and no forecast came from too few troughs or a falling floor.

I found no bug in the choice of zone. One restart in each of 553 zones agreed with Python's, apart
from Casablanca, Havana, Winnipeg and Yellowknife in December 2026. There the page follows its
database, 2026f, and Python had 2025b. I couldn't check the newer rules.

In the inputs below, trough k is 4k hours after 2026-12-01 00:00 UTC. Two hours before each is a peak
200 MB above it, and one more such peak comes two hours after the last. The limit is 2,048 MB, the
smallest clearing is on auto, and there are no counts or restarts, unless the input says otherwise.

### Bugs, worst first

**1. A heap that's nearly full is "level", with no caution, once its teeth have shrunk.**

- *Input:* every peak is 2,000, as in a heap of a fixed size. There are 60 troughs at 500, and then
  24 of 1,500, 1,515, … 1,845.
- *Right:* a leak of 90 MB a day that reaches the limit on Dec 17, as the page says with a smallest
  clearing of 100. README.md says that a floor which ends in a steady climb is never called level.
- *Seen:* "The floor is level" for "Dec 1 02:00 to Dec 15 02:00", with no forecast, caution or
  notice. The last four days have no marked trough. A simulated heap, read every five minutes, did
  the same.
- *A late date too:* with the same peaks, take 60 troughs of 500, 515, … 1,385, and then 12 of 1,425,
  1,465, … 1,865. That's 240 MB a day, and the limit on Dec 13 at 18:18. The page says +91.3 MB a day
  and Dec 18, "6.5 days to 6.8 days", with no caution.

**2. Six readings of 0 turn a plain leak into "The floor is level".**

- *Input:* 84 troughs of 510, 520, … 1,340. Add a reading of 0 at 05:00 on Dec 1, 3, 5, 7, 9 and 11,
  as an export may write for a missed reading.
- *Right:* a leak of 60 MB a day that reaches the limit on Dec 26, as the page says with three such
  readings or none. The other 169 readings still show it.
- *Seen:* "The floor is level", "from 6 troughs", with no forecast, caution or notice.

**3. A leak that speeds up is "level", though every trough is above the last.**

- *Input:* the troughs are 507, 511, 517, 526, 542, 565, 603, 662, 756, 903, 1,135 and 1,500.
- *Right:* a leak, or at least no all-clear. The floor has tripled in two days, with no noise, and is
  under two troughs from the limit at its last pace.
- *Seen:* "The floor is level", beside "+436 MB a day", give or take 443, and "The slope is too
  slight to tell from level". There's no forecast or caution. It's the same with one trough a day and
  a count of 100 beside each reading.

**4. Unused memory is read in place of memory in use, and a leak becomes a falling floor.**

- *Input:* 24 troughs of 510, 520, … 740, in the last column of `time,mem_unused,mem_used`. The
  middle column is 2,048 less the last.
- *Right:* a leak of 60 MB a day, as with `time,mem_free,mem_used`. README.md says that memory in use
  is preferred to free memory.
- *Seen:* "The floor is falling", at −60 MB a day. Nothing says which column was read. So it is with
  `time,heap_idle_mb,heap_inuse_mb`, `time,mem_cached,mem_used` and `time,mem_remaining,used_mb`.
  The wrong column is also read from `time,heap_size,heap_used`, and from the JVM's
  `HeapMemoryUsage.committed`, `.init`, `.max` and `.used`. Those give "Too few troughs to tell".

**5. A file of restarts whose lines end in a lone CR silently loses restarts.**

- *Input:* 48 troughs of 510, 520, … 980. Use "Open a file" for the restarts, with
  `2026-12-02 01:00 # a\r2026-12-04 01:00 # b\r`. Such files are rare.
- *Right:* three runs, since the box shows two lines, or else a request to mend it.
- *Seen:* "1 restart" and two runs, so run 2 goes across the second restart. That line is in its note.

**6. A # inside a note is refused if the column of notes comes first.**

- *Input:* the restarts are the two lines `reason,time` and `fix #12,2026-12-04 01:00`.
- *Right:* one restart, with the note "fix #12". README.md gives that very note as allowed.
- *Seen:* "Line 2: a time is missing", and "Inspect" is held back.

### For the owner to decide

These follow README.md, or fall in gaps that it names, but each could hurt a user.

- **A hole in the counts is taken as no requests, with no notice.** Take 84 troughs from 510, each 10
  above the last, but only 2 for troughs 31 to 42 and 73 to 84. In their own box, the counts at the
  troughs' times are 1,000 for each MB gained. That's "A leak that follows traffic", and Jan 3. Without
  the counts for troughs 49 to 78, it's "A leak that follows time", "busy or not", and Feb 28. The
  caution about a quiet spell is missing too.
- **Memory that's no longer cleared at all gets the all-clear.** After 48 troughs at 500, let the
  readings only climb, to 1,900 in five days. It's "The floor is level", with no caution.
- **A restart line that begins with # is a comment, even under a column of notes.** `note,time` and
  `#412 deploy,2026-12-04 01:00` give one run. Only the dialog's "0 restarts" shows it.
- **Any large number beside a restart adds one.** `time,rss` and `2026-12-04 01:00,612000000` give a
  second restart, in 1989. A date and hour written as `2026120401` is read as a time in 2034.
- **The dialog's check on the earliest restart has no year.** `2025-12-04 01:00`, mistyped for 2026,
  is "on Dec 4", and splits no run.
- **Etc/GMT+1 is offered, and is an hour behind UTC.** It's the first match for "GMT+1", and puts a
  Berlin winter log two hours out. The dialog's check does show that. EST was left out for less.
- **There's no kind of count for requests per minute.** Under `requests_per_minute`, counts with
  fractions are guessed to be per second, and 1.02 KB a request becomes 17.5 bytes.
- **A draft can mix two servers.** Edit the readings in one tab, and inspect another server in a
  second. The first tab's draft keeps its readings, and silently takes the other's restarts, zone and
  limit.
- **Four weeks of readings at 15 seconds, with ISO times, bytes and counts, are too large to save.**
  The page says that it couldn't save them, and a reload brings back the data from before.

## 2027-01-08, a second look, at d48639d

I drove the built page in Chromium, and looked where the review above didn't. I tried floors that
move with the time of day, daily jobs, minor and major collections, and 260 simulated heaps with known
leaks. I also tried other exports and units, bad counters, and two servers in one file.

I found nothing wrong in typing a limit, splitting a run with a second tab open, the downloaded
troughs or the copied findings. 346 recordings with extreme times and sizes gave no panic as the
cursors and the zoom moved. Four weeks of readings with 20,000 troughs, or with 672 restarts, took
under 5 s. None of the 57 simulated heaps with no leak was called a leak.

The inputs below are written as in the review above.

### Bugs, worst first

**7. A daily job that keeps most of what it takes is "no sign of a leak".**

- *Input:* 75 troughs, in threes: 500, 500, 500, 620, 620, 620, and then the same six again each day,
  100 higher each time. So the job takes 120 MB, and gives back 20. The last three are at 1,700.
- *Right:* a leak of 100 MB a day that reaches the limit on Dec 16, three days on. The page says so
  if the job gives back nothing. README.md says that a floor that keeps stepping up is a leak, and
  that one that climbs and rests in an even rhythm is one leak.
- *Seen:* "23 jumps, and no sign of a leak" and "0 MB a day", with no forecast, caution or notice.
  It's the same with a count of 100 beside each reading. With hourly troughs and a six-hour job, all
  96 recordings that I tried, of four sizes, were "no sign of a leak" too. So were 19 of 20 noisy ones.
- *"Compare runs" clears it too:* run 1 has 22 troughs of 500. Run 2 begins on Dec 5, and has six of
  500 and three each of 620, 600, 720, 700 and 820. Both restarts are listed. That's "Run 2 is no
  worse than run 1", and "5 jumps, and no sign of a leak".

**8. A steady leak under a daily swing "has leveled off".**

- *Input:* 42 troughs of 505, 510, … 710. Add 0, 100, 200, 200, 100 and 0 to each day's six, as memory
  that's held under load would.
- *Right:* a leak of 30 MB a day, as the page says without the swing, or at least no all-clear.
  Nothing has slowed: every trough is exactly 30 above the one a day before. README.md says that a
  leak in an even rhythm is one leak, wherever in a swing the readings end.
- *Seen:* "It grew, and has leveled off" and "The later troughs show no clear rise", with no forecast
  or caution, with or without counts of 100. That's the verdict for every length from 39 to 62
  troughs, and only 6 of those 24 have a caution. Hourly troughs that gain 1 MB each, under a daily
  sine wave of ±100 MB, have still "leveled off" after 14 days, with no caution.

**9. A two-day warm-up hides the twelve days of steady leak that follow it.**

- *Input:* 84 troughs of 800, 804, … 1,132. Add 0, 90, 90, 0, −90 and −90 to each day's six. Then take
  300, 275, … 25 off the first twelve.
- *Right:* a leak of about 24 MB a day. Without the warm-up the page says so, and gives Jan 23. From
  the fourth day on, every trough is 24 above the one a day before. README.md says that fading
  means "no steady leak under it".
- *Seen:* "Still warming up" and "The climb is fading", with no forecast or caution. All 634 MB of
  growth is put down to warm-up. With 81 or 87 troughs it's "A leak", with 90 it's warming up again,
  and with 78 it has "leveled off".

**10. System calls are read as requests, though a column is named "requests".**

- *Input:* 84 troughs from 510, each 10 above the last, but only 2 for troughs 31 to 42 and 73 to 84.
  The heading is `time,memory_mb,syscalls,requests`, and syscalls is always 3. Beside each trough and
  the peak before it, requests is 500 for each MB that the trough gained. The last peak has 1,000.
- *Right:* "A leak that follows traffic", and Jan 3, as the page says if the third column is named
  `threads`.
- *Seen:* +12 MB a day and Feb 28, eight weeks late, and nothing says which column was read. So it is
  with `requests_5xx` and `active_requests`. If the third column goes 3, 4, 5, 3, … instead, it's "A
  leak that follows time", "busy or not". This is like bug 4, but for the counts.

### For the owner to decide

- **Daily counts are taken a day early.** Take the troughs of bug 10, with a line such as
  `2026-12-01,60000` for each day in the box of counts. Those are read as the requests before that
  midnight, so "follows traffic" and Jan 3 become "Can't tell" and Feb 28. Dating each a day later
  mends it.
- **One missed reading of a counter loses the forecast.** Take those troughs, with a running total at
  each. A 0 in place of the 61st total gives Feb 28, and in place of the 81st, "Too few troughs to
  tell". It's taken for a reset, with no restart there and no notice.
- **With one major collection, garbage is forecast as a leak.** Take 59 troughs from 500, each 12
  above the last, but with the 31st at 560. The deep clearings rise 12 MB a day. The page says 72 and
  Dec 26, with no caution, and only asks whether the process restarted.
- **Two servers in one file get an all-clear.** Under `time,host,memory_mb`, follow each reading of a
  leak of 60 MB a day with one from a level server, a minute later. It's "The floor is level", with no
  notice, though the slope shown is beyond its margin: "+8.62 MB a day", give or take 5.83.
- **A heading that begins with # is ignored.** Under `# time,requests,memory_mb`, the requests are
  read as memory, and that leak is "level". Only the dialog's "up to 110 MB" shows it.
- **A wrong guess at the unit puts the limit "In over ten years".** That happens to GB with no heading
  or under `heap_gbytes`, and to 24 GB given in KB under `rss`. Under `rss web-gb-1`, MB are read as
  GB. The dialog does show each guess.
- **A floor that's already over the limit is just "The floor is level",** as with 28 troughs of 2,500.
