# Glider Pilot's Logbook

This page works out the day when each of your club's privileges will lapse, and the few flights that would keep them all through the season. It has no server, so what you enter stays in your browser. It's written in Stet, and has been tried only in Chromium.

To start it, run `stet run --watch` and open http://127.0.0.1:8080. `stet release` writes the site to site/dist.

## An example

The page opens on made-up flights and rules. From there, these steps come out the same on any date.

1. Press **Remove the sample flights**. Under **Club rules**, delete the four example privileges.
2. Press **Add a privilege**, and name it Solo. Under "Solo flying", choose "Needed for every solo flight". Leave the condition at 3 launches in 90 days, and save.
3. Press **Log a flight**, and keep today's date. Log three flights with a length of 10, by **Save and add another** twice and then **Save**.
4. Open the **Outlook**. Solo has a bar, and says that it lapses "in 90 days".
5. Under **Before a weekend**, choose the last weekend in the list. Solo "Needs 3 launches". As it will have lapsed by then, the plan is "3 winch launches with an instructor, 10 min each", on the Sunday before.

You can pencil in a plan, or flights of your own, and log each once it's flown. **Club rules** also has your season, flying days, limits, days off and weeks in hand for weather. **Logbook** has your totals, and imports and exports CSV.

## The rules

### Privileges

Check these against your club's wording.

- A privilege holds on a day only if all its conditions do, and comes back as soon as they're met again. A flight counts only for conditions that match its launch and your role. Any flight without an instructor is solo.
- A new privilege has to say whether you need it to fly solo. A *solo privilege*, which every solo flight needs, stands alone. Every other holds only while all the solo privileges do. One that's needed for a single launch method holds up no other.
- A flight's own day is the first of its period. With 90 days, January 1 counts through March 31, and "lapses April 1" means that you don't hold it that day. With 6 months, August 31 counts through February 27, or 28 in a leap year.
- A privilege has a warning in the 28 days before it lapses.
- Only logged flights move a total, a lapse day or a solid bar. Pencilled and planned flights, days off and weeks in hand never do.

### Your logbook

- You can't log a flight after today, or pencil one in before it. Undo puts back a deleted flight, privilege or stretch of days off, unless another tab has saved it since.
- A new flight takes the place of one pencilled flight with the same date, launch and role, and says so. That's the first of the same length, or else the first. A pencilled flight's own Log button rubs out only that one, and corrections and Undo rub out none.
- A pencilled flight isn't counted once its day has gone by, on a day off, or if it's a solo that you wouldn't be current for. It still takes up room on its day, and a plan doesn't pencil it in twice. A day's flights are listed in an order that you could fly.
- The sample flights go when you log one of your own, by hand or by an import. Neither Undo, another tab nor old saved data brings them back beside it. A corrected sample is still a sample. The example rules and your pencilled flights stay.
- Unreadable flights or rules get a warning on every visit, from which you can download their exact text. It's kept until you confirm discarding it, which touches nothing saved since.
- The page catches up with the date within 2 seconds of midnight or of waking. Forms and imports go by the true day, though an open form keeps its date.

### Plans

- A plan never sends you solo without the privileges for it. It keeps the solo privileges that a ticked one needs, even if they're unticked or it's out of reach. It names each privilege that you asked for and that it can't cover, with the days.
- It uses only your flying days, and your usual launch or those that the rules name. It may fly before the season, and let a privilege lapse until then. Its flights last from 10 minutes to your longest. A day that it uses stays within your most launches, and 8 hours or your longest flight if that's longer, counting what's logged or pencilled. You may add more yourself.
- It never flies on a day off, though privileges are still wanted then, and a flight that you log on one counts. Stretches of days off include both ends, may overlap, and need two dates in order.
- A plan has no day that you could do without. With no weeks in hand, which is how the page starts, it has no such flight either, and flies as late as it can.
- A weekend needs a privilege on both Saturday and Sunday. What each lacks goes by logged flights alone, with the dates when flying would count for both days, less days off at either end. Only the plan below counts pencilled flights, and checks that you could fly.
- Picking a weekend, changing a tick or pencilling in for it saves it and its ticks, for every tab. On its Sunday the page moves on to the next. From Monday, or if the choice can't be read, both are forgotten without a warning, and it offers the season's first weekend that leaves a week to prepare.

### Bad weather

- A day's *fallback* is the latest day to which its planned and counted pencilled flights could all be put off, with the others left in place. That's a flying day with room, not a day off, and no later than the season's end or the eve of the plan's weekend. Using it never costs you a solo, or a privilege that the plan kept.
- A pencilled day's fallback has to suit both the season's plan and the chosen weekend's, which the list names. It can fall on or after that weekend only if the weekend doesn't need the day, and after the season only if the season doesn't. If neither does, you're told that you can do without it.
- With 1 to 4 *weeks in hand*, plans fly early enough to give each day a fallback that much later. That may take more flights or an instructor, but never adds a day of gap, and pencilled flights aren't moved or backed up. Days that fall short are marked and counted.
- A plan that can't have all your weeks aims first for few days with under a week, and then for the most in hand on average. It has no more such days than the plan for another of 1 to 4 weeks, unless that has more days of gap.

### Export and import

- The export has your own logged and pencilled flights, oldest first, but no rules or days off. Its columns are date, length, launch, instructor, note and pencilled. An import can do without the last two.
- A row with `no` under pencilled is logged unless you've logged it already. It takes a pencilled flight's place as a new flight does, but never one that another row stands for. An import changes none of your flights in any other way.
- Any other row is skipped if you have that flight, logged or pencilled, matching its own kind first. Otherwise it's pencilled in if it has `yes` or is dated after today, even on a day off, and is logged if not.
- Flights that are alike are counted, whatever their notes, so three in the file and two of yours add one. Importing a file again changes nothing, even on a later day. The message says how many flights were logged, pencilled in, skipped and rubbed out.
- A wrong row, such as a `no` dated after today, refuses the whole file, which changes nothing and doesn't count as imported.

## Limits

**These can make you current when you aren't.**

- A misspelt column is ignored. Under `penciled`, past rows marked `yes` are logged, as is one whose `yes` was cut off. Under `notes`, the notes are dropped.
- A length of `07:30` is read as 7 h 30 min, and an import doesn't show you that.
- An import knows nothing of corrections or deletions. If you've changed a flight since the file was made, you get both. An unmarked row that you've rubbed out is logged if you import it again once its day has come.
- Undo doubles a deleted flight if an import has just brought it back.
- The warning that the privileges are only examples goes once you change any one of them.

**These are the others.**

- A mistyped year, such as 1027, is accepted.
- Which pencilled flight you flew is a guess, unless you use its Log button. Rubbing one out has no Undo.
- "On top of the 1 flight that you've pencilled in" counts one that's pencilled after the season.
- A plan may not be the shortest, and may report a gap that a cleverer one would close, even leaving a flying day unused. That happens chiefly where one solo has to allow another, or conditions compete for a few days. A gap names only its first three stretches.
- A cleverer plan might have fewer short days, and one of over 100 flights isn't compared with other weeks'. A period under about twice your weeks in hand can't have them all.
- Advice allows for one lost day at a time. Two days may share a fallback, or each say that you can do without it.
- A fallback protects only its plan's season or weekend, and no uncounted solo. Choosing another weekend stops protecting the first.
- Ditto marks as the notes of two rows running make an import swallow the second flight.
- The logbook's search finds a length only as bare minutes, so "118" works and "1 h 58" doesn't.
- A rule of hundreds of hours, or thousands of pencilled flights, can stall every visit for many seconds.

## What's proved, and what's only tested

The proofs cover the calculations in site/src/rules, for any flights and club rules, whenever they finish. privilege.stet defines what it means to hold a privilege.

- **Privileges.** Lapse days, bars, counts, warnings and totals are proved exact, as is what a weekend lacks. The season's dates are only tested.
- **Changes.** Logging, pencilling, deleting and Undo are proved to keep their rules, and to leave the rest alone. So is which pencilled flights count. That Undo never reuses a pencilled flight's id, on which this relies, is only tested.
- **Plans.** Every plan goes through a proved check of your solo privileges, days and limits. It's proved that its gaps are exact, and that it keeps the rule on flying that you could do without. Finding the flights and the launches that the rules name is only tested, as are the 10-minute minimum, and that dropping spare flights opens no gap.
- **Weather.** Fallbacks, a pencilled day's advice and which days fall short are proved to follow their rules. A proved check on every plan stops weeks in hand from adding a gap. Comparing plans for different weeks is proved too, but counting their days, and that they're the plans shown, is only tested. So is how much a plan gets in hand.
- **Files.** An export is proved to have just your flights. An import is proved to keep those that are logged, to log every `no` row and no imagined one, and to leave you no more of a flight than you or the file had. Its figures add up, and repeating it changes nothing if your flights haven't changed. Reading and writing CSV is only tested, as is which pencilled flight an import rubs out.
- **The page.** It's proved to discard unreadable data only after you confirm. All the rest is only tested, including its forms, what it hands to the calculations, what it shows, saving and two tabs. Sleep is tested by a jumping clock, and not on a phone.

To check it all, run `stet prove --thorough` and `stet test --thorough --scripts`.

## The code

site/src/rules has plain functions and their claims, site/src/state has what's saved and what follows from it, and site/src/views draws it. weather.stet runs the planner, and plan.stet checks its answers. An import passes through sheet.stet, matching.stet and importing.stet. Tests judge plans by model.tests, which shares no logic with the page, on clubs from drawn_clubs.tests.

The page uses Stet's look, data table, dialogs, toasts, tabs, tooltips, icons and file button. There's no part for a chart, and days off have no columns for a table. It leaves extra/undo, whose whole copies would erase another tab's work.
