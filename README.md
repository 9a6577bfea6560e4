# Memory Sawtooth Inspector

This page finds slow memory leaks in a server. Memory climbs and drops all day as unused objects are
cleared away, and that hides a leak. So the page marks the low point after each clearing, which is a
**trough**, and fits a line through the troughs, which is the **floor**. Each **run** of the
process, from one restart to the next, has a floor of its own.

It tells a steady leak from a warm-up or a one-time jump, says whether the growth follows time or
traffic, and gives the date when memory would reach your limit. It also compares runs, to find the
deploy that began a leak. It runs in the browser with no server, and your data is sent nowhere.

Start with [Find a leak](#find-a-leak). Before you rely on an answer, read
[What is proved](#what-is-proved), [What is only tested](#what-is-only-tested) and
[Limits](#limits). [The finer rules](#the-finer-rules) and [The code](#the-code) are there to look
things up in.

## Find a leak

1. Run `stet run --watch` in this folder, and open the address that it prints. The page opens on one
   of seven simulated samples.
2. Choose "Paste your data", and paste this into "Memory readings":

   ```
   time,memory_mb
   2026-12-01 00:00,700
   2026-12-01 12:00,500
   2026-12-02 00:00,720
   2026-12-02 12:00,520
   2026-12-03 00:00,740
   2026-12-03 12:00,540
   2026-12-04 00:00,760
   2026-12-04 12:00,560
   2026-12-05 00:00,780
   2026-12-05 12:00,580
   2026-12-06 00:00,800
   2026-12-06 12:00,600
   2026-12-07 00:00,820
   ```

3. Type 1000 under "Limit in MB", and choose "Inspect".

The verdict is **"A leak"**, of +20 MB a day, and it reaches the limit on **Dec 26, 2026**. The six
readings at noon are the troughs, and six is the fewest that make a floor.

With your own data, you can go further:

- **List the restarts** in "Restart times", one on each line, as in `2026-12-03 14:21 # build 412`.
  The page keeps runs apart only at the restarts that you list.
- **Add request counts,** beside the readings or in their own box, to learn whether the growth
  follows time or traffic. The example has none, so there the page says "Can't tell".
- **Choose a stretch.** The verdict is about what lies between the two cursors. Drag one, sweep out
  a stretch or click a run, and press Escape to undo a drag. The arrow keys move a focused cursor
  from trough to trough, or with Shift from reading to reading.
- **Look at "Compare runs"** if you deploy so often that every run is still warming up. The
  Storefront sample shows it.

"Inspect" saves your data in the browser, the same in every tab, until you choose "Forget my data".
A reload loses a draft that you haven't inspected.

## What is proved

These rules are proved for any pasted text and any cursors, unless the code panics. None of them
says that a leak is always found. They take the smallest clearing, the jumps and the warm-up as they
were found, and finding those is only tested.

1. **No trend is fitted across a listed restart.** No time that's read from the restart box falls
   between two troughs of a floor, and each run that the cursors touch is judged by itself. Any
   other text in that box has to be mended, unless it's a note, a comment, or a first row with no
   digit. A file whose lines end in a lone CR can lose a restart in a note, and a trend then does
   cross it.
2. **Every marked trough is an actual reading,** with the time and size that were read from its
   line. Every line but a blank, a comment or the heading becomes a reading or is named once as a
   problem, and no reading is 0. Every reading is in a run, and only a listed restart ends a run.
3. **Too few troughs, or a level or falling floor, get no forecast.** A forecast takes six fitted
   troughs between the cursors, with the last higher than an earlier one. Their slope has to be
   above its margin of error, and lift the floor by more than a thousandth. A floor that has all
   that, and rises against time, is never called level or falling. A leak always gets a forecast if
   there's a limit.
4. **No fall as large as the smallest clearing is missed.** Its low point is marked if memory climbs
   back by half of that size after the fall, and not during it. Nothing else is marked, and nothing
   is marked twice.
5. **A floor is the least-squares line of its troughs,** with a step at each jump. It takes all the
   run's troughs between the cursors but warm-up, strays, partial clearings and those before the
   last change of pace, which has three troughs on each side. The slope's margin of error is at
   least 2.4 standard errors.
6. **A forecast carries on its own floor.** It starts on the line at the last fitted trough, and
   climbs at the line's pace, scaled by the traffic to come if the floor follows traffic. Its date
   is when that climb reaches the limit, to a hundredth of an MB, and there's no date beyond ten
   years. The proof of the date leaves out paces under a byte in three years.
7. **In a run's first 24 hours, a floor that's found to have lost over half its pace is never a
   leak.** It's "Still warming up" instead, and this rule changes no other verdict. Any leak in
   those hours has the warning sign, and its first caution is that the run may still be warming up.
8. **A floor whose troughs stop long before its readings has a caution,** and the warning sign.
   That's when, between the cursors, the readings go on past the last trough for over three times
   the longest wait between troughs.
9. **A daily low that has risen by over 1% for three days running is called a leak, or has a
   caution** and the warning sign. A rise within a trillionth of 1% counts as exactly 1%.
10. **Runs are compared only at ages that both reached.** Ages are from the last restart at or
    before a run's first reading, and each counted trough is one of that run's own. The baseline is
    the run that you chose if that can be one, and otherwise the earliest that can. A later run is
    judged if six of its counted troughs are within the baseline's ages, and no other run is. One
    that repeats the baseline's troughs, for a longer or shorter time, is never worse, given that
    those are in order of age.
11. **One restart is blamed only if the run just before it is the baseline, or was compared and
    wasn't worse.** The summary goes by the last run that wasn't skipped. If that's worse, it names
    the first of the unbroken row of worse runs, and any skipped runs just before it.
12. **The zone moves only local restarts.** The readings and the counts are the same in any zone.
    With UTC chosen, or with an offset, a Z, "UTC" or a Unix time, a restart is read as a reading's
    time would be. A local date and time, from 1970 to 9998, is read as the instant when the zone's
    clocks showed it, and refused if they showed it twice or never. Changing the readings keeps the
    zone.
13. **The dialog's three boxes keep what you've typed** when another tab changes the saved data. A
    box or a zone that you haven't changed shows what's saved.
14. **Your choices stay with the readings that you made them for.** When you change the readings,
    the unit, the kind of count and the smallest clearing are kept only if you chose them under the
    same first reading, or with the box empty. Otherwise they're guessed. If another tab saves
    readings that begin differently, whichever readings the dialog then shows bring their own
    choices.

## What is only tested

The tests use answers worked out by hand, plain models, and simulated servers whose leaks are known.
They are all that checks these jobs:

- **Reading text** is only tested. That covers cells, times, sizes, headings, notes, columns, units,
  bare dates, a zone's rules and the totals of requests. So is the rule that adding readings of 0
  changes no other reading.
- **Labeling troughs** is only tested. That covers guessing the smallest clearing, and finding
  warm-up, jumps, strays, partial clearings and changes of pace. So no proof rules out a forecast
  that ignores later, level troughs.
- **Telling a leak from other growth** is only tested, and so is choosing time or traffic. That
  covers the halves of a young floor, how far a margin is widened, what rounding costs a fit, and
  that six troughs do get a floor. No proof stops a wide margin from hiding a steep climb.
- **The other cautions** are only tested. So are the figures in every caution, and that none is
  shown without cause.
- **A run's result in "Compare runs"** is only tested, with its counted troughs, its gaps and the
  check on traffic. So rule 10 would hold if no run were ever found worse.
- **The page itself** is only tested. That covers what it passes to the rules, draws and says, when
  the peaks reach the limit, saving, following another tab, finding the first reading's line, and
  when choices and a baseline lapse.

These five rules are tested on generated runs, and hold only within the limits below:

- A floor that ends in a steady climb, well clear of its noise, is never called level or free of a
  leak, however long it was flat before.
- A climb that has stopped, or is plainly fading, gets no forecast.
- An even climb is never marked as a jump.
- A leak that climbs and rests in an even rhythm is one leak, wherever in a swing the readings end.
- With no request counts, a few quiet days after days of climbing never get an all-clear without a
  caution.

## Limits

Stet's pages are experimental. This one has been tried only in Chromium, and on no recording from a
real server.

### It can miss a leak

- A leak that speeds up sharply can be called level, with no caution. Move the first cursor later.
- Under a daily swing, a leak can be called level. After a warm-up, it can be "Still warming up" for
  weeks, so try deleting the warm-up's readings. The caution about the daily low then needs over 1%
  a day for three days, and a day with no trough or one very low stray takes it away.
- A leak under a warm-up, or one that slows at night, may be "Still warming up" for its first day.
  With daily deploys, look at "Compare runs".
- Many glitches just above 0 can still hide a leak. Delete them, or write them as 0.
- Teeth below the smallest clearing get no trough. That can lose a full heap's last teeth, and any
  that shrink while their peaks move. If the chart shows unmarked teeth, set a lower size. One long
  hole in the readings delays the caution about troughs that stop.
- With no counts, a quiet weekend looks like a cure until a rhythm has turned five times. A rhythm
  that weakens a lot, or rests for over a week, can pass for a warm-up. Two or three lumps can pass
  for jumps, with no caution.
- Two servers in one file can get an all-clear. Paste one at a time.
- A floor that's already over the limit, but level, is just "The floor is level".

### It can raise a false alarm

- The tests allow two false alarms in a hundred noisy runs. A warm-up in its first day raised nine
  in a hundred on one simulated server, and a floor that wanders at random raises many more.
- A short swing's own turn can pass for a change of pace, and so make a false leak. In a short run,
  so can a jump of under 1%.
- With only one major collection, garbage is forecast as a leak. Paste a longer recording, since it
  takes six of them to make a floor.
- A server with deep clearings is asked whether it restarted, so answer "No". "Compare runs" may
  also blame a healthy deploy of one.
- A slow warm-up, or jumps on three days running, gets the caution about the daily low.
- A forecast's range covers the error in the slope, and not changes in traffic or later jumps.

### It can misread your data

The dialog shows which of a heading's columns it read, the unit, the largest size and the number of
restarts, so check those.

- A file of restarts whose lines end in a lone CR can silently lose restarts, and a trend is then
  fitted across them. Save it with ordinary line endings.
- A note such as "fix #12" only works in a column after the time. A line that begins with # is a
  comment, even under a column of notes. So put the time first.
- Any large number beside a restart is read as another restart, and `2026120401` is a time in 2034.
  Put # before such a number, and write dates with dashes.
- If the readings and restarts are both in local time with no offset, the zone has to stay at UTC.
- Etc/GMT+1 is an hour behind UTC, so choose a city. The dialog's check on the earliest restart has
  no year, so it won't show a mistyped one.
- A restart that the page added before it had zones has no "UTC" after it. Add that before you
  choose a zone. If a country changes its clocks, the page needs a build with a newer zone database.
- The wrong column can be read, as `syscalls` is ahead of `requests`. Rename it. A heading that
  begins with # is ignored, so take the # off.
- A wrong guess at the unit, as for GB with no heading, can put the limit "In over ten years".
  Choose the unit yourself.
- A hole in per-row counts is taken as no requests, with no notice, and can change the date. Keep
  the cursors to one side of it.
- A daily count is taken as the requests before that midnight. Date each a day later.
- A 0 in a running total is taken for a reset, and can lose the forecast. Delete that count.
- There's no kind of count for requests per minute. Divide by 60, and choose "requests per second".

### "Compare runs" can mislead

- Memory that moves with load can pass for a worse deploy, or hide one. The check on traffic misses
  a difference that's within 1.5 times, that comes at other ages, or that's in costlier requests. In
  the Checkout sample, run 3 "Grows faster" only because the baseline had a quiet weekend.
- A leak is "No change" if the baseline has it too, if it adds under 3%, or if it begins after the
  shared ages or a jump.
- The tolerance ignores noise, so a short, noisy run can be worse by chance. A baseline with few
  troughs in a steep warm-up raises the early gap.
- Worse needn't be a leak, since a larger cache is worse too. To look for a second bad deploy,
  choose a later baseline.
- A restart that's missing, or listed at the wrong time, shifts the ages.

### Saving can go wrong

- A draft that you've edited takes the restarts, zone and limit of a server that you inspect in
  another tab. Look at one server at a time.
- Four weeks of readings at 15 seconds can be too large to save. The page says so, and a reload
  brings back the data from before, so keep your file.

## The finer rules

### Readings and counts

- Commas, tabs, semicolons or spaces separate the cells, and the heading is optional. A line that
  begins with # is a comment, and so is a first line such as `sep=,`.
- Times are ISO 8601, or Unix seconds or milliseconds. One with no offset is in UTC, whatever its
  heading says, and all are shown in UTC. A time is refused if the next word or cell would shift it,
  as "p.m." or "GMT+2" would, or if it's run together as 202603040506.
- Sizes are shown in MB of 1,024 KB. A comma in a number is a decimal mark if semicolons separate
  the cells. Otherwise it groups thousands, which takes tabs or quotes, and only a heading lets the
  page notice where those are missing.
- Under a heading, memory in use is preferred to a heap's size, and that to a total, a maximum or an
  initial size. Last come a limit, a percentage, and memory that's free, unused, idle, cached or
  remaining. Of names that fit equally, the first is read. Where spaces separate the cells, a name
  has to be one word, with any unit in brackets.
- Counts may be per row, per second or a running total. The dialog guesses that and the unit, and
  you can change either.
- A reading that can't be read, repeats a time or is exactly 0 is named and skipped, in saved data
  too. The dialog gives the reasons for three lines, and the numbers of twenty more. A 0 plays no
  part in guessing the unit. A count beside it still counts, unless a real reading with a count has
  the same time.
- The first reading is the topmost line that can be read as one. If the box is emptied or that line
  is retyped, its choices come back when the same line does, unless another first reading came
  between.

### Restarts

- A line may list several restarts. A first line is a heading if it's a name such as "time" or
  "restarted at". A reading at the instant of a restart belongs to the new run.
- A note follows a #, or is in a column headed "reason", "note" or "notes", with commas, tabs or
  semicolons between the cells. It labels the run that its restart began, and never moves or adds a
  restart. Restarts on one line share its note, and a repeated time keeps its first note.
- Several columns of notes are joined with commas. In a column after the time, a # after the start
  of a note is part of it. A note that holds the separator needs quotes or a #. A row with a cell
  past the heading's end, or with a note and no time, has to be mended, in saved data too.
- "Restart times are in" offers UTC and the zones whose names have a slash, from version 2026f of
  the IANA database. It begins at UTC, and is never guessed. Type part of a name and pick it, since
  "Inspect" waits for a whole one. Your text stays as you typed it, and with any other zone the
  dialog says when the earliest restart is in UTC.
- A bare date is the first instant of its local day. A local time that came twice, or never, needs
  its offset.
- The zone is saved with your data, and the samples ignore it. Data that was saved without one opens
  with UTC, and "Forget my data" goes back to UTC. If it names a zone that the page doesn't know,
  its local times aren't read until you choose another.
- If the floor drops sharply where no restart is listed, the page asks whether there was one. A
  restart that it adds ends in "UTC", so that no zone moves it.

### Troughs and floors

- A **clearing** is a fall of 40% of the run's typical tooth, unless you set a size. In a heap of a
  fixed size, that's lowered for smaller teeth that fall from the same ceiling, once one of them is
  5% of it. Any other small fall is a wobble, as is one that's under 40% of any of the next three.
  The guess goes down to 2% of the ceiling. With three wobbles or more it stops at 5%, or at twice
  the third largest, so one or two glitches may be marked.
- **Warm-up and jumps** are found in the whole run, whatever the cursors. Three even rises in a row
  are a climb and no jump, and a step up in a run's first twentieth is warm-up. A jump of under 1%
  takes six troughs on each side.
- **Strays** are up to three odd troughs between two levels, or a tenth of the run, or one or two at
  the end. A longer climb stays in the trend.
- **A floor that keeps stepping up** is a leak. Each rise is taken with the drops that follow it,
  and what's kept is added up until it clears the noise and 1% of the floor. Once that has left the
  floor higher three more times than lower, all the steps stay in the trend.
- **Under a floor that keeps stepping down,** only the deep clearings are fitted, and the rest are
  partial. Once the wait for the next is twice as many troughs as any before, all the troughs since
  the last one count.
- **A change of pace** counts when the lines on either side part by seven times the troughs' typical
  miss, over the shorter of the two, and by more if the troughs are few. They also have to part by a
  thousandth of the floor, and differ in slope by a quarter of the steeper. Until the new pace has
  six troughs, they have to differ by three quarters, and there are "Too few troughs to tell". The
  floor starts at the last change, earlier jumps stay marked, and earlier growth has a bar of its
  own.
- **A rhythm** is no change of pace, and nor is what the counts explain. A rhythm is a floor that
  has sunk in two waves, or a pace that has turned five times after the warm-up. It ends with a rest
  or a climb that lasts twice as long as any earlier one, or with a pace well beyond the last two
  swings. Either has to clear the noise, which over many swings includes them.

### Verdicts

- **Level** means a slope that's within its margin of error, or that moves the floor by no more than
  a thousandth. A rise that has stopped, is fading or was given back gets no forecast either.
- **Plainly fading** means that, over six troughs or more, the pace has halved and follows a curve
  that dies away, with no steady leak under it. That counts as warm-up, whenever it begins.
- **Under a daily swing,** a floor of four days or more hasn't leveled off if its last third clearly
  gains on the day before, by three quarters of its whole pace. Nor was it given back if every
  trough is above the floor a day before. Its slope still has to be clear of its margin.
- **A run's first day** lasts while the last fitted trough is under 24 hours from the restart, or
  from the first reading if no restart is listed. A floor that would be a leak is then split into
  halves, which share any middle trough. With the jumps taken out, each gets a least-squares line
  against time. If the later slope is under half of the earlier, it's "Still warming up".
- **Time or traffic** goes to whichever fits clearly better, and otherwise the page can't tell.

### Cautions

A caution changes no verdict or figure, and is copied with the findings. The table in
[words/cautions.stet](site/src/words/cautions.stet) has them all, in order. These five could
overturn the verdict, so a warning sign stands in for them in a list of runs:

1. A leak is in its run's first day. The caution gives the age, rounded down.
2. The troughs stop long before the readings. It gives the last trough's time.
3. The daily low keeps rising. Four days of 24 hours are counted back from the last trough, and a
   trough exactly 24 hours earlier belongs to the day before. A day's low is its lowest trough that
   isn't labeled a partial clearing, with jumps left in. The pace is a third of the whole rise.
4. The floor may be only a quiet or busy spell. That's when no counts cover it, it spans under seven
   days, and it follows a change of pace or an opening climb, two days or more after the first
   trough between the cursors. It gives the pace of the whole stretch, jumps aside.
5. Failing that, a floor of over two days with no counts is called level or leveled off, but its
   whole last day is above a whole day a week before, by more than jumps explain.

The rest say that a floor has turned upward too lately to fit, ends on a stray, has climbed again
for six troughs since it was given back, or is speeding up. A forecast also says if its run has
ended, or else if it looks over five times as far ahead as its floor is long.

### Comparing runs

"Compare runs" sets each run against a baseline at equal age, whatever the cursors, and the copied
findings end with its summary. In its chart, point at a trough or use the arrow keys.

- **Counted troughs** are those before the run's first jump. They include warm-up, but no strays or
  partial clearings. A jump, a stray or a partial clearing is taken as one even where it's labeled
  as warm-up.
- **The baseline** needs a listed restart and six counted troughs. Your choice of one isn't saved.
  It lapses with any change to the readings, their unit, the restarts, their zone or the smallest
  clearing.
- **A gap** is a later run's counted trough, less the baseline's height at that age, on the straight
  line between its counted troughs. The early and late gaps are the medians of the first and last
  thirds, whose count is rounded down. The tolerance is 3% of the baseline's height at the last gap.

A run with no listed restart is "Start unknown". If none can be the baseline, the rest are "No
baseline". Otherwise an earlier run is "Before the baseline", and a later one gets the first result
that fits:

| Result | When |
|-|-|
| Too little overlap | It has under six gaps. |
| Traffic differs | Between the ages of its first and last gaps, it would be worse and served over 1.5 times the baseline's requests, or it wouldn't and the baseline served over 1.5 times its own. |
| Grows faster | Late less early exceeds the tolerance. That's also given in MB a day, over the time between those thirds' median ages. |
| Sits higher | Late exceeds the tolerance. |
| Sits lower | Late is below minus the tolerance. |
| No change | None of those fits. |

"Grows faster" and "Sits higher" are *worse*. A worse result gives the requests that both runs
served, or cautions about traffic if counts don't cover both. Counts don't cover a run that has none
of its own.

The summary skips runs with the first two results, and those neither break a row of worse runs nor
add to it. A row of one cautions that it may be chance. If several restarts have no readings between
them, the run has the time and note of the last, and a summary that blames it cautions about the
others.

## The code

The page is written in Stet. `stet prove --thorough` proves its claims, and
`stet test --thorough --scripts` runs its tests.

| In site/src | What it holds |
|-|-|
| input/ | It reads pasted text, starting from `parse` in paste.stet, and simulates the samples. |
| rules/ | It finds runs, troughs, floors, forecasts and comparisons, and has no vars or views. `judge` in verdicts.stet decides every verdict. |
| words/ | It puts findings into sentences. |
| state/ | It holds the open data, the cursors, the baseline and the rules of the dialog's draft. |
| chart/, views/ | These are the parts of the page. |

The main claims are in [input/promises.stet](site/src/input/promises.stet),
[rules/promises.stet](site/src/rules/promises.stet),
[rules/comparison_promises.stet](site/src/rules/comparison_promises.stet) and
[words/promises.stet](site/src/words/promises.stet), and the rest stand beside their functions. A
rule's tests are beside it too, and share rules/fixtures.tests and helpers.tests.

The page uses Stet's look, data table, dialog, menus, tabs, range slider, toasts, tooltips, uploads,
combobox and icons. It leaves these parts:

- **zoomable** scales a whole picture, and this chart zooms only time and redraws its axes.
- **code_view** is for code, and a plain text box is enough for many thousands of rows of numbers.
- **panes** would add a divider to a page that scrolls, and whose one panel needs no resizing.
- **shortcuts** is for commands, and the keys here only move about a chart or undo a drag.
- **combobox** picks only the zone, since a plain select is enough for a few dozen runs in order.
  Its SearchableSelect is for a form that's sent, and this dialog needs the zone as soon as it's
  chosen.
