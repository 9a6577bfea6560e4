# Memory Sawtooth Inspector

A server's memory climbs and drops all day, and that hides slow leaks. This page marks the trough
after each clearing, fits a floor under each run of the process, and tells a steady leak from a
warm-up or a one-time jump. Between two cursors, it says whether the growth follows time or traffic,
and when the limit would be reached. If the floor plainly changes pace, all of that is about what it
has done since, and the page says from when. It also compares runs at equal age, to find the deploy
that began a leak.

It runs in the browser, with no server. It's written in Stet, whose pages are experimental, and it
has only been tried in Chromium.

## Using it

Run `stet run --watch`, and open the address that it prints. The page opens on one of seven simulated
samples.

- **Drag a cursor,** sweep out a stretch, or click a run. The arrow keys move a focused cursor from
  trough to trough, or with Shift from reading to reading, and show each one. Escape undoes a drag.
- **Paste your data,** or open a file. Once you choose "Inspect", it's kept in the browser, the same
  in every tab, until you choose "Forget my data". Only "Inspect" saves a draft, so a reload loses
  one that hasn't been inspected.

```
time,memory_mb,requests
2026-12-01 09:00,612.4,1830
2026-12-01 09:05,640.1,1912
```

Commas, tabs, semicolons or spaces separate the cells, and the heading is optional. Request counts
may stand beside the readings or have their own times. They may be per row, per second or a running
total. The dialog guesses that and the unit of memory, and you can change either.

When the line of the first reading changes, the unit, the kind of count and the smallest clearing go
back to being guessed. A choice that's made after that stands. Changes to other lines reset nothing,
and the limit and the other boxes stay.

A heading may name many columns. Memory in use is preferred to a heap's size, and that to a total, a
maximum or an initial size. Last come a limit, a percentage, and memory that's free, unused, idle,
cached or remaining. Of names that fit equally, such as rss and heap, the first is read. Where spaces
separate the cells, a name has to be one word, with any unit in brackets.

No list of names is complete, so under a heading the dialog names the columns that it read for memory
and requests. If one is wrong, rename it.

A line of restarts may list several. Put # before a note, or keep notes in a column headed "reason",
"note" or "notes", with commas, tabs or semicolons between the cells. A note labels the run that its
restart began, and never moves or adds a restart, even if it holds a time. Restarts on one line
share its note, and a time that's listed again keeps the first note that it was given. Any other
text that isn't a time or the heading has to be mended, in saved data too.

## Restart times in your own zone

"Restart times are in" offers UTC and the named zones, such as Europe/Berlin. It begins at UTC, and
is never guessed. Type part of a name, such as "new york", and pick it from the list. "Inspect" waits
until the field has a whole name.

- **A restart with no offset** is local time in that zone, with the offset that applied on its own
  date. A bare date is that day's local midnight.
- **A time with an offset, a Z or "UTC"** ignores the zone, and so does a Unix time. Notes and
  headings choose no zone.
- **Only the restart box is affected.** Readings and counts with no offset are in UTC, and the page
  shows every time in UTC.
- **Your text stays as you typed it.** With any zone but UTC, the dialog says when the earliest
  restart is in UTC, so that you can catch a wrong choice.
- **"Inspect" saves the zone** with your data, the same in every tab, and it stays when any box
  changes. Data that was saved without one opens with UTC, and "Forget my data" goes back to UTC.
  The samples ignore it.

The ticket left these open, and the owner hasn't yet seen them:

- **A local time that came twice, or never,** because the clocks changed, has to be mended by adding
  its offset. A guess could be an hour out, and a trend would then be fitted across the restart. A
  bare date is the first instant of its day, even where the clocks skip or repeat midnight.
- **A restart that the page adds itself,** at "Yes, split the run there", ends in "UTC", so that no
  zone moves it, even one that's chosen later. One that it added before there were zones has no such
  mark, so add "UTC" to it before you choose a zone.
- **Only names with a slash are offered,** beside UTC. The rest are other names for those, and some
  mislead: EST has no summer time.
- **If saved data names a zone that the page doesn't know,** its local times aren't read until you
  choose another.

The zones come from a copy of the IANA database, version 2026f, that's built into the page. It's 90
KB of the 240 KB download. If a country changes its clocks, the page needs a build with a newer copy.

## A run's first day

Early in a run, the readings often can't tell a warm-up from a leak. A floor is **young** if its
last fitted trough's age is under 24 hours, even where that's only because of the second cursor. Age
is the time since the last restart. For this rule alone, a run with no listed restart before it is
aged from its first reading.

A young floor that would be called a leak is split into an earlier and a later half, which share the
middle trough if the count is odd. With any jumps taken out, as in the plot against time, each half
gets a least-squares line against time. That's so even if the floor follows traffic.

- **If the later slope is under half of the earlier,** it's "Still warming up", with no forecast. The
  troughs, the floor and its slope are as they were.
- **Otherwise it keeps its verdict and its date,** even at exactly half. It gets a caution that the
  run may still be warming up, with the age rounded down, as in "11.5 hours". That comes with or
  without a limit, and after the run has ended too. In a list of runs, it's a warning sign.

The rule has limits. A real leak under a warm-up, or one that slows at night, may be "Still warming
up" for its first day. With daily deploys that's the whole run, so look at "Compare runs". A slow or
noisy warm-up may still pass for a leak, as it does in 9 of 100 runs of one simulated server.

## Where a floor can miss a leak

Neither of these two cautions changes a verdict or figure. Both are in the copied findings, and get
the warning sign in a list of runs.

**Troughs that stop.** The last teeth may be lost in noise, or clearing may stop. So wherever there's
a floor, the page takes the run's marked troughs and readings between the cursors. If the readings go
on past the last trough for over three times the longest wait between troughs, a caution gives that
trough's time, and says that the floor doesn't cover what follows. It comes whether or not memory
has climbed since. One long wait, such as a hole in the readings, puts it off by three times as long.

**A daily low that keeps rising.** A wide swing can leave the slope unsure, or hide a late leak. So
the page takes a run's marked troughs between the cursors, other than partial clearings, and counts
back four days of 24 hours from the last of them. A trough exactly 24 hours before it belongs to the
day before. A day's low is its lowest trough, with any jumps left in.

If all four days have a low, and each is over 1% above the one before, any verdict but a leak gets a
caution that the daily low has risen three days running, which may be a leak. It gives the MB a day,
as a third of the rise from the first low to the last.

- It misses a leak of under 1% a day, and one that's under three days old. A day with no trough, or
  one very low stray, takes the caution away.
- A slow warm-up gets it too, and so do jumps on three days running.
- It goes by the labels in the table of troughs, so a partial clearing that's labeled as warm-up
  counts. The ticket left that open.

## Comparing runs

With daily deploys, warm-up hides a leak. So with two runs or more, "Compare runs" sets each run
against a baseline at equal age, and says which restart made things worse. It ignores the cursors,
changes no trough, floor, verdict or forecast, and makes no forecast. The Storefront sample shows
it. In its chart, point at a trough to see its time and size, or use the arrow keys: left and right
go along a run, and up and down between runs.

- **A trough's age** is the time since the last restart at or before it. A run with no such restart
  is "Start unknown".
- **Counted troughs** are those before the run's first jump, including warm-up, but no strays or
  partial clearings.
- **The baseline** is the earliest run with a known start and six counted troughs, unless you choose
  another such run. Your choice isn't saved, and lapses when the readings, the restarts, their zone
  or the smallest clearing change.
- **A gap** is a later run's counted trough, less the baseline's height at that age, on the straight
  line between its counted troughs. There are gaps only from the age of the baseline's first counted
  trough to its last. The early and late gaps are the medians of the first and last thirds, whose
  count is rounded down. The tolerance is 3% of the baseline's height at the last gap.

A run gets the first result that fits. "Grows faster" and "Sits higher" are *worse*.

| Result | When |
|-|-|
| Too little overlap | It has under six gaps. |
| Traffic differs | Between the ages of its first and last gaps, it would be worse and served over 1.5 times the baseline's requests, or it wouldn't and the baseline served over 1.5 times its own. |
| Grows faster | Late less early exceeds the tolerance. That's also given in MB a day, over the time between those thirds' median ages. |
| Sits higher | Late exceeds the tolerance. |
| Sits lower | Late is below minus the tolerance. |
| No change | Otherwise. |

Where counts cover both runs, a worse result gives the requests that each served between those ages,
as "Traffic differs" does. They're figures, and no caution. Where counts don't cover both, a worse
result cautions that traffic may explain it.

The summary skips runs with the first two results. If the last run that remains isn't worse, it says
so, which never means that there's no leak. Otherwise it names the first of that unbroken row of
worse runs, along with any skipped runs just before it. It gives that first worse run's requests and
the baseline's, if counts cover both. A row of one cautions that it may be chance. The copied
findings end with the summary.

### Its limits

- **Memory that moves with load** can pass for a worse deploy, or hide one. Requests are only added
  up, so the check misses traffic that's within 1.5 times, that comes at other ages, or that's of a
  costlier kind. Runs that begin at other times of the day or week are the most at risk. The Checkout
  sample shows this: its runs have the same leak for each request, but the baseline had a quiet
  weekend, so run 3 "Grows faster". It served 7.67M requests, and the baseline 5.71M.
- **A leak that the baseline has too** is "No change". So is one that adds under 3% in the shared
  ages, or that begins after them. Nothing after a jump is compared.
- **The tolerance ignores noise.** With six gaps, a third is two troughs, so a noisy floor can be
  worse by chance. A baseline with few troughs in a steep warm-up has lines that cut under the
  curve, which raises the early gap.
- **Worse needn't be a leak.** A larger cache grows faster or sits higher too. Every run is set
  against the one baseline, so to look for a second bad deploy, choose a later one.
- **A restart that's missing or listed at the wrong time** shifts the ages.

### What the ticket left open

The owner has accepted all of these.

- A warm-up's label can hide a stray, a partial clearing or a jump. They're still treated as such
  here, so fewer troughs may be counted than the main chart suggests. A step in a run's first
  twentieth is warm-up, and no jump.
- Counts don't cover a run that has none between its restart and the next, though there are some on
  both sides of it.
- A run before the baseline is "Before the baseline", and isn't compared. If no run can be the
  baseline, those with a known start are "No baseline".
- A skipped run doesn't break a row of worse runs, or count toward its length.
- If several restarts have no readings between them, the run has the time and note of the last. A
  summary that blames it cautions that an earlier one may be the cause.
- Your baseline lapses with any change to the box of readings or of restarts, even to a note, and
  with the unit. It outlasts a change to the limit or to the box of request counts.
- In a column of notes, a # after the start of a note is part of it, as in "fix #12". Several such
  columns are joined with commas.

## The rules, and how they're checked

These rules are **proved** for any pasted text and any cursors, unless the code panics. None of them
says that a leak is always found. They take the smallest clearing, the jumps and the warm-up as they
were found, and finding those is only tested, as are the other jobs in the list that follows them.

1. **No trend is fitted across a listed restart.** No time that's read from the restart box falls
   between two troughs of a floor. Any other text there has to be mended, unless it's a note, a
   comment, or a first row with no digit, which may be a heading. Each run that the cursors touch is
   judged by itself.
2. **Every marked trough is an actual reading,** with the time and size that were read from its
   line. Every line but a blank, a comment or the heading becomes a reading or is named once as a
   problem, and no reading is 0. Every reading is in a run, and only a time from the restart box ends
   a run.
3. **Too few troughs, or a level or falling floor, get no forecast.** A forecast takes six fitted
   troughs between the cursors, with the last higher than an earlier one. Their slope has to be above
   its margin of error, and lift the floor by more than a thousandth. A floor that has all that, and
   rises against time, is never called level or falling. One that's called a leak always gets a
   forecast if there's a limit. No proof stops a wide margin from hiding a steep climb.
4. **No fall as large as the smallest clearing is missed.** Its low point is marked if memory climbs
   back by half of that size after the fall, and not during it. Only low points after such large
   falls are marked, and none twice. Smaller teeth get no trough, so a guess at the smallest clearing
   that's too large can hide a leak.
5. **A floor is the least-squares line of its troughs,** with a step at each jump. It takes all the
   run's troughs between the cursors but warm-up, strays, partial clearings and those before the
   last change of pace. A change has three troughs on each side. The slope's margin of error is at
   least 2.4 standard errors.
6. **A forecast carries on its own floor.** It starts on the line at the last fitted trough, and
   climbs at the line's pace, scaled by the traffic to come if the floor follows traffic. Its date is
   when that climb reaches the limit, to a hundredth of an MB, and there's no date beyond ten years.
   The proof of the date leaves out paces under a byte in three years.
7. **The dialog's three boxes keep what you've typed** when the saved data changes meanwhile, as it
   may in another tab. A box or a zone that you haven't changed shows what's saved.
8. **Your choices stay with the readings that you made them for.** When you change the readings, the
   unit, the kind of count and the smallest clearing are kept only if you chose them under the same
   first reading, or with the box empty. Otherwise they're guessed. If another tab saves readings
   that begin differently, whichever readings the dialog then shows bring their own choices.
9. **Runs are compared only at ages that both reached.** Ages are from the last restart at or before
   a run's first reading, and each counted trough is one of that run's own. The baseline is the run
   that you chose if that can be one, and otherwise the earliest that can. A later run is judged if
   six of its counted troughs are within the baseline's ages, and no other run is. One that repeats
   the baseline's troughs, for a longer or shorter time, is never worse, given that those are in
   order of age.
10. **One restart is blamed only if the run just before it is the baseline, or was compared and
    wasn't worse.** The summary goes by the last run that wasn't skipped. If that's worse, it names
    the first of the unbroken row of worse runs, and any skipped runs just before it.
11. **In a run's first day, a floor that's found to have lost over half its pace is never a leak.**
    It's "Still warming up" instead, and this rule changes no other verdict. Any leak in that day
    has a caution that the run may still be warming up. A floor is in the first day if its last
    fitted trough's age is under 24 hours, and not otherwise.
12. **The zone moves only local restarts.** The readings and the counts are the same in any zone.
    With UTC chosen, or with an offset, a Z, "UTC" or a Unix time, a restart is read as a reading's
    time would be. A local date and time, from 1970 to 9998, is read as the instant when the zone's
    clocks showed it, and refused if they showed it twice or never. Changing the readings keeps the
    zone.
13. **A floor whose troughs stop long before its readings do always has a caution,** and the warning
    sign. That's when the last reading between the cursors is over three times the longest wait
    after the last trough there.
14. **A daily low that has risen by over 1% for three days running is called a leak, or has a
    caution** and the warning sign. A rise within a trillionth of 1% counts as exactly 1%. Which
    troughs are partial clearings is only tested.

The main claims are in [input/promises.stet](site/src/input/promises.stet),
[rules/promises.stet](site/src/rules/promises.stet),
[rules/comparison_promises.stet](site/src/rules/comparison_promises.stet) and
[words/promises.stet](site/src/words/promises.stet), and the rest stand beside their functions.

The proofs stop at these jobs, which are **only tested**:

- Splitting a line into cells, and reading a cell as a time or a size. Telling a heading or a `sep=`
  line from data, taking the notes out of the restart box, and choosing the columns and the unit.
- Finding a zone's rules by its name, and telling a bare date from a time and placing it. That a
  local restart gives the same recording, with its note, as that instant with its offset is tested
  in drawn zones, around their changes of the clocks.
- That adding readings of 0 changes no other reading, and so no trough. A test draws zeros among real
  readings, at the same times too. A count beside a 0 can still change how a trough is labeled.
- Turning request counts into totals, and guessing the smallest clearing. That's tested on drawn
  heaps that fill up, with wobbles and noise.
- That six troughs do get a floor, how much rounding costs a fit, and how far the margin is widened
  for troughs that wander from their line.
- Finding a change of pace. No proof rules out finding none, so a test sets the rule below against
  some 14,000 floors of two straight legs.
- Which troughs are left out of a floor as warm-up, strays or partial clearings. Rule 3 is about the
  troughs that are fitted, so no proof rules out a forecast that ignores later, level ones.
- Telling warm-up, jumps and a rise that has stopped from a leak, and choosing time or traffic.
- That steps which partly come back, or a clear slope under a daily swing, are a leak. Tests draw
  jobs that keep half or more for five rounds, and swings with no noise that make no change of pace.
- The time and the MB a day in the cautions of rules 13 and 14, and that they're shown at no other
  time.
- The slopes of a young floor's halves, and whether one is under half of the other. A test sets that
  against a plain model, and another checks that an even climb keeps its leak and its date.
- Saving, and following what another tab saves. Finding the first reading's line, how long its
  choices wait while it's retyped, and which of two tabs' choices wins for the same readings.
- Which troughs are counted, the size of a gap, and which result a judged run gets. A test sets the
  gaps and results against a plain model. So rule 9 would hold if no run were ever found worse.
- The check on traffic, reading a restart's note, when a chosen baseline lapses, and that comparing
  leaves the rest of the page as it was.
- When the peaks reach the limit, and all that the page passes to the rules, draws and says.

These five rules are only tested too, on generated runs, and they hold within the limits under
"A run's first day" above, and "Warm-up and jumps", "A change of pace" and "A quiet or busy spell"
below:

- A floor that ends in a steady climb, well clear of its noise, is never called level or free of a
  leak, however long it was flat before.
- A climb that has stopped, or is plainly fading, gets no forecast.
- An even climb is never marked as a jump.
- A leak that climbs and rests in an even rhythm is one leak, wherever in a swing the readings end.
- With no request counts, a few quiet days after days of climbing never give an all-clear without a
  caution.

The first and the fourth don't always hold today. A leak that speeds up sharply can be called level,
with no caution, and [REVIEWS.md](REVIEWS.md) has the case. Under a daily swing, a leak can be called
level or warming up, and a short swing's own turn can pass for a change of pace. Only a leak of over
1% a day then gets the caution about its daily low. Such a swing can also make a false leak. If the
chart shows teeth with no trough marked, set a lower smallest clearing.

The tests use answers worked out by hand, and simulated servers whose leaks are known. No recording
from a real server was at hand. Telling a leak from noise is statistical, and the tests allow two
false alarms in a hundred noisy runs. A warm-up in its first day raises more, and a floor that
wanders at random, with no level to come back to, raises many more.

## What the spec left open

- **Time.** Times are ISO 8601, or Unix seconds or milliseconds. One with no offset is in UTC,
  whatever its heading says, unless it's a restart and you've chosen a zone. All are shown in UTC. A
  reading at the instant of a restart belongs to the new run. A reading's or a count's time is
  refused if the next word or cell would shift it, as "p.m.", "GMT+2" or a common zone's name would.
  A date written as 202603040506 is always refused.
- **Size.** Everything is shown in MB, and an MB is 1,024 KB. A comma in a number is a decimal mark
  if semicolons separate the cells, and otherwise groups thousands. That takes tabs or quotes, and
  only a heading lets the page notice where they're missing.
- **Bad lines.** A reading that can't be read, or that repeats a time, is named and skipped. The
  dialog gives the reasons for three lines, and the numbers of twenty more. A restart that can't be
  read has to be mended first. A first line of restarts is a heading if it's a name such as "time" or
  "restarted at". A line that begins with # is a comment. Among readings or counts, so is a first
  line such as `sep=,` or `sep=;`, which chooses no separator. If the floor drops sharply where no
  restart is listed, the page asks whether there was one.
- **A reading of exactly 0** is taken for a missed one, and is named and skipped, in saved data too.
  Any other size is real. A count beside it still counts, unless a real reading with a count has the
  same time. A 0 plays no part in guessing the unit, and is never the first reading.
- **A column of notes.** Its rows are split at the heading's separator, so a note that holds that
  separator needs quotes or a #. A row with a cell past the heading's end, or with a note and no
  time, has to be mended. A zone or a time of day in a note is just part of the label.
- **The first reading** is the topmost line that can be read as one, whatever its time. If the box
  is emptied or that line is retyped, its choices come back when the same line does, unless another
  first reading came between. A new heading above the same line resets nothing.
- **A clearing** is a fall of 40% of the run's typical tooth, unless you set a size. Its trough is
  marked once memory has climbed back by half of that.
  - *Teeth that shrink.* In a heap of a fixed size, the guess is lowered to take in smaller teeth
    that fall from the same ceiling, once one of them is 5% of it. A fall from elsewhere is a wobble,
    and so is one that's under 40% of any of the next three.
  - *How far.* It goes down to 2% of the ceiling. With three wobbles or more it stops at 5%, or at
    twice the third largest. So the last teeth may be lost, and one or two glitches may be marked.
    Teeth that shrink while their peaks move aren't followed.
- **Warm-up and jumps** are found in the whole run, so they don't change as the cursors move. A floor
  that keeps stepping up is a leak, even if part of each step comes back. Under one that keeps
  stepping down, only the deep clearings are fitted, until the wait for the next is twice as many
  troughs as any before. All the troughs since the last one then count. Three or more even rises in a
  row are a climb, and no jump. A jump of under 1% takes six troughs on each side to be found, and in
  a short run it can pass for a slow leak. Up to three odd troughs between two levels, or a tenth of
  the run, are strays, and so are one or two at the end. A longer climb stays in the trend.
  - *Steps that partly come back.* Each rise is taken together with the drops that follow it. Once
    that has left the floor higher three more times than lower, all the steps stay in the trend. A
    job that gives it all back only makes jumps. What's kept is added up until it clears the noise
    and 1% of the floor, so a job that keeps little of what it takes needs more rounds to show.
- **A change of pace** counts when the lines before and after it part by **seven times the noise**,
  over the shorter of the two. The last one between the cursors is where the floor starts.
  - *How faint.* The noise is the troughs' typical miss, and a few troughs have to clear it by more.
    The lines also have to part by a thousandth of the floor, and their slopes have to differ by a
    quarter of the steeper.
  - *How short.* It takes three troughs on each side. Until the new pace has six, counting the one
    where it began, the slopes have to differ by three quarters, and the verdict is "Too few troughs
    to tell", with a caution if the floor has turned upward.
  - *What isn't one.* A change that the request counts explain doesn't count. Nor does a rhythm,
    which is a floor that has sunk in two waves, or a pace that has gone back and forth five times
    and not settled. Until the fifth turn, a quiet weekend with no counts looks like a change.
  - *What ends a rhythm.* It has settled once a rest has lasted twice as long as any earlier rest,
    or a climb twice as long as any earlier climb. So a leak that rests at weekends has leveled off
    after four quiet days. A pace well beyond those of the last two swings ends it too. Either has
    to clear the noise as any change does, and over many swings that noise includes them.
  - *Where a rhythm can be missed.* Turns during a warm-up aren't counted. A run's first weeks can
    pass for one if the rhythm then weakens a lot, or rests for over a week.
  - *What came before.* Earlier jumps stay marked, and earlier growth has a bar of its own.
- **A quiet or busy spell** looks like a lasting change unless request counts explain it, and the
  page uses no calendar. So it adds a caution if the floor is measured since a change of pace or an
  opening climb, begins two days or more after the run's first trough between the cursors, spans
  under seven days, and isn't covered by counts. The caution gives the growth bars other than Jumps,
  over the days from that first trough to the last fitted one. It changes no verdict or figure.
  - *A climb inside a level floor.* Lumps or noise can hide the change of pace. So a floor of over
    two days with no counts, which is called level or leveled off, gets a second kind of caution if
    its whole last day is above a whole day a week before, by more than one-time jumps explain.
  - *In a list of runs,* a warning sign stands in for either caution.
  - *What gets neither.* A climb of two or three lumps that all pass for jumps, or one that's lost
    in its noise. Nor does a climb with no floor, since "Still warming up" and "Too few troughs to
    tell" are no all-clear.
- **Plainly fading** means that, over six troughs or more, the pace has halved and follows a curve
  that dies away, with no steady leak under it. That counts as warm-up, whenever it begins, and a
  short run may be nothing else.
- **Level** means a slope that's within its margin of error, or that moves the floor by less than a
  thousandth. A rise that has stopped, is fading like a warm-up or was given back gets no forecast
  either. If it was given back and has climbed again for six troughs, the page cautions that it may
  be a leak.
  - *Under a daily swing.* A floor of four days or more hasn't leveled off if its last third clearly
    gains on the day before, by three quarters of its whole pace or more. Nor was it given back if
    every trough is above the floor a day before. Its slope still has to be clear of its margin,
    which a swing widens. A swing of any other length gets no such help, unless it's made of steps.
- **Time or traffic** goes to whichever fits clearly better, and otherwise the page says that it
  can't tell. Rows that are missing from per-row counts are taken as having no requests.
- **The date** is when the floor reaches the limit, and the page also says when the peaks would. Its
  range covers the error in the slope, and not changes in traffic or later jumps.

## The code

| In site/src | |
|-|-|
| rules/ | Runs, troughs, floors, forecasts and comparisons, with their claims. It has no vars or views. |
| input/ | Reads pasted text, and simulates the samples. |
| words/ | Puts findings into sentences. |
| state/ | The open data, the cursors, the baseline and the rules of the dialog's draft. |
| chart/, views/ | The parts of the page. |

The page uses Stet's look, data table, dialog, menus, tabs, range slider, toasts, tooltips, uploads,
combobox and icons. It leaves these parts:

- **zoomable** scales a whole picture, and this chart zooms only time and redraws its axes.
- **code_view** is for code, and a plain text box is enough for many thousands of rows of numbers.
- **panes** would add a divider to a page that scrolls, and whose one panel needs no resizing.
- **shortcuts** is for commands, and the keys here only move about a chart or undo a drag.
- **combobox** picks only the zone, since a plain select is enough for a few dozen runs in order. Its
  SearchableSelect is for a form that's sent, and this dialog needs the zone as soon as it's chosen.
