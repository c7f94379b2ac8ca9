# Glider Pilot's Logbook

A flight log that works out the day each of your club's privileges will lapse, and the few flights that would keep them all through the season. It's a web page with no server, and what you enter stays in your browser. It's written in Stet, whose pages are experimental, and it has been tried only in Chromium.

    stet run --watch    # serves it at http://127.0.0.1:8080
    stet prove
    stet test
    stet release        # writes the site to site/dist

## Using it

It opens on a made-up logbook and example rules. The sample flights go when you remove them, or log one of your own, by hand or by an import. The example rules and your pencilled flights stay.

- **Club rules** is where you enter each privilege, as conditions such as "3 solo launches in 90 days". A new one isn't saved until you've said whether you need it to fly solo. Here you also set your season, flying days, limits and weeks in hand for weather, and your days off.
- **Log a flight** takes its date, length, launch and whether an instructor was aboard. It takes the place of one pencilled flight with the same date, launch and role, and says so. That's one of the same length if there is one, and else the first that you pencilled. A pencilled flight's own Log button rubs out only that one, and corrections and Undo rub out nothing.
- **Outlook** has a bar for each privilege. Open one to see each condition's count step down as old flights drop out, and which solo privileges it also needs. Below are a plan for the season, and what you must fly before a weekend that you choose. You can pencil in a plan or flights of your own, and log each once it's flown. Each planned or pencilled day shows its fallback, and your days off are shaded on the chart.
- **Logbook** has your flights and totals. It imports and exports your logged and pencilled flights as CSV.

## The rules it keeps

1. A privilege holds on a day only if every one of its conditions holds on that day. A *solo privilege*, which is one that's "Needed for every solo flight", stands alone. Every other holds only on days when all the solo privileges do too. One that's needed for a single launch method holds up no other.
2. A flight counts only for conditions that match its launch method and your role.
3. Imagined flights never appear in the totals. Nor do they move a lapse date or a solid bar.
4. A plan never sends you solo without the privileges that solo flight needs, even one that you've unticked for a weekend. It names every privilege that you asked for and that it can't cover, and the days.
5. No made-up flight counts beside one of your own. Neither Undo nor another tab brings one back beside yours, and a logbook that was saved with both opens without the sample. A sample flight that you correct is still a sample.
6. Saved data that can't be read is never lost without your say. On every visit, each such logbook or set of rules has a warning, from which you can download its exact text, or discard it after confirming. That touches nothing that you've saved since.
7. Nothing counts on an imagined flight on a day off. No plan flies on one, and a flight that's pencilled on one isn't counted, nor are the solos that relied on it. Privileges are still wanted on those days, and a flight that you log on one counts.
8. A fallback always works: putting off that one day to it never costs you a privilege that the plan kept, or has you fly solo when you may not. Following a pencilled day's advice never costs you one that the season's or the chosen weekend's plan kept.
9. Days off and weeks in hand never move a lapse day, a solid bar or a total. Weeks in hand never add a day of gap to the plan that 0 would give.
10. Importing the same file a second time changes nothing, even on a later day. A file that was refused hasn't been imported.
11. An import never changes or removes a logged flight of yours, and a refused file changes nothing. All that it may do to a pencilled flight is rub it out, for a row that it logs with `no` under pencilled.
12. The page catches up with the date within 2 seconds of midnight, or of your device waking. A form opens on the true day and is checked against it, as is an import. One that's already open keeps its date.
13. A plan asks for no flying that you could do without. With no weeks in hand no flight is spare, and with some no day is, even in a plan that has gaps.

### Export and import

- **The export** has every logged and pencilled flight, counted or not, oldest first. Its columns are date, length, launch, instructor, note and pencilled. A file to import can do without the last two, or leave them blank.
- **A row with `no` under pencilled is logged,** with its note, unless you've logged it already. It then takes a pencilled flight's place as "Log a flight" does, but never one that another row stands for. If it's dated after today, the file is refused.
- **Any other row is pencilled in** if it has `yes` there or is dated after today, even on a day off, and is logged otherwise. It's skipped if you have that flight already, logged or pencilled. Your logged flights are matched first with the rows that would be logged, and your pencilled ones with those that would be pencilled in.
- **Flights that are alike are counted,** whatever their notes: if the file has three and you have two, it adds one.
- **An import removes the sample** only if it logs a flight. It's refused whole if any row is wrong.
- **Its message** says how many rows were logged, pencilled in and skipped, and how many pencilled flights it rubbed out, if any.

### Days off and bad weather

- **Days off** come in stretches, which include their first and last days and may overlap. One with a missing date, or that ends before it begins, is refused. The days shown for a weekend's need leave out days off at either end.
- **A day's fallback** is the latest flying day, not a day off, to which all its planned and counted pencilled flights could be put off together, with all others left in place. The day that they move to stays within your launches and hours, you could still make every solo in some order, and no privilege that the plan is for gains a day of gap. It's no later than the season's end, or for a weekend's plan, before that weekend.
- **A pencilled day** is judged with the season's plan and with the chosen weekend's, and the list says which weekend that is. Its fallback has to fit the rule above for each. Flights that are put off to the weekend or later are no help to it, so it has to be able to do without them. A day that only the weekend needs may have a fallback after the season's end. If both plans could lose all its flights with no new gap and no solo lost, it says that you can do without it instead.
- **The chosen weekend** is the one that the Outlook shows. Picking one, changing a tick or pencilling in for it chooses it, and your choice and its ticks are saved, for every tab. On its Sunday the page moves on to the next weekend. From Monday both are forgotten, and it offers the season's first weekend that leaves you a week to prepare. It does that too, with no warning, if the saved choice can't be read.
- **With 1 to 4 weeks in hand,** both plans fly early enough that each of their days has a fallback at least that many weeks later. That may take more flights, but never a day that you could do without, and pencilled flights aren't moved or backed up. A planned day that falls short is marked, and counted in the plan's summary. It starts at 0.
- **Where a plan can't have all your weeks,** it aims first for few days with under a week in hand, and then for as much in hand as it can on average. It never has more such days than the page's plan for another of 1 to 4 weeks, unless that one has more days of gap. Its other days still get your weeks where the planner finds a way. It may use an instructor where a solo would have lapsed by its fallback.

### Your club's wording

The brief left these open. Check them against your club's wording.

- **The day of a flight is the first day of its period.** With 90 days, a flight on January 1 counts through March 31, and "lapses April 1" means that you don't hold it on April 1. With 6 months, a flight on August 31 counts through February 27, or 28 in a leap year.
- **There are two roles.** Any flight with no instructor aboard is solo, even with a passenger.
- **A lapsed privilege comes back** as soon as its counts are met, and those of the solo privileges that it needs.
- **A plan may use your flying days before the season opens,** and may let a privilege lapse until then. With no weeks in hand, it flies as late as it can.
- **A day that a plan uses has at most 8 hours of flying,** or your longest flight if that's longer. What's logged or pencilled for that day takes up that time, and you may log or pencil in more yourself. A plan makes no flight shorter than 10 minutes.
- **A plan uses only your usual launch, and those that your club's rules name.**
- **A weekend is a Saturday and a Sunday,** and a privilege has to hold on both. What each one needs is worked out from logged flights alone. The flights suggested below that also count on pencilled ones. They keep the solo privileges that a ticked one needs, even if those are unticked or the ticked one is out of reach, and their gaps name only ticked ones.
- **A pencilled flight isn't counted** once its day has gone by, on a day off, or if it's a solo that you wouldn't be current for. A day's flights are listed in an order that you could fly them in, whichever you pencilled first. One that isn't counted still takes up one of its day's launches, and a plan that repeats it doesn't pencil it in twice.

## Limits

- **A period under about twice your weeks in hand can't have them all,** since a planned day that you could do without is a spare. With 1 launch in 30 days and 2 weeks in hand, the plan doesn't fly every fortnight. It flies every three weeks, with one week in hand, and marks those days as short.
- **A cleverer plan might have fewer short days.** A plan is compared only with the page's own for other weeks in hand. One that takes over 100 flights with no weeks in hand skips even that, to stay quick.
- **A fallback allows for one lost day at a time.** Two days may share a fallback, or each count on the other being flown.
- **A fallback protects only what its plan is for.** A weekend's may let a privilege lapse before that weekend, and the season's before the season. Neither protects a pencilled solo that isn't counted.
- **A pencilled day's advice protects only one weekend,** the one that's chosen now. If you pencil in for one and then choose another, it may cost you the first.
- **A gap names only its first three stretches,** and counts the rest, which show as breaks in the hatched bar.
- **The export has no club rules,** days off or sample flights.
- **An import doesn't carry over corrections or deletions.** If you changed a flight's date, length, launch or instructor in one browser, it's another flight, and you get both. The same goes for a row that's still pencilled in the file, and that you've since logged with another length.
- **Which pencilled flight you flew is a guess,** unless you use its own Log button. That goes for an import too. An extra flight takes the place of one that you still mean to fly, and one with another launch or role leaves the pencilled one there.
- **Rubbing out a pencilled flight has no Undo.**
- **Thousands of pencilled flights slow the Outlook,** which works out each day's fallback. It takes about a second to draw with 500, and 12 seconds with 2,000, or up to twice that if most come before the chosen weekend.

## What's proved

The proofs are about the calculations in site/src/rules, and hold for any flights and club rules, whenever the calculation finishes. That the page hands them the right flights and date, and shows their answers rightly, is only tested. What it means to hold a privilege is defined in site/src/rules/privilege.stet, which follows rules 1 and 2. No rule rests on a `tested claim`.

- **Lapses.** The lapse day is the first day, from today on, when a privilege doesn't hold. The stretches for its bars, and each day's count, are exact. So is the day that a flight drops out.
- **Standing.** A privilege is marked as lapsed just when it doesn't hold today, and has a warning just when it holds but will lapse within 28 days. "Lapsed on" is the day after you last held it, if that's on the chart. "Next to lapse" has just those that you hold and that go soonest.
- **No false comfort.** A privilege is marked as lapsed whenever a solo privilege that it needs is, and neither its lapse day nor its bars outlast that one's. An empty logbook gives no privilege. A flight of the wrong launch or role, or on a later day, adds nothing. Flying never costs a privilege, and waiting never brings one back.
- **Totals.** They add up exactly the logged flights dated up to today, whatever is pencilled in.
- **Logging.** A flight is refused just when it's dated after today, or is a sample and you have your own. Otherwise it's entered once, and a correction takes the old one's place. A new flight rubs out just one pencilled flight with its date, launch and role, if there is one: the first of the same length, or else the first. A pencilled flight's own Log button rubs out only that one, and a correction or Undo none. Pencilling in and rubbing out leave the logged flights alone.
- **The sample.** A flight of your own removes it. Neither logging, Undo nor opening a saved logbook leaves the two together. Apart from that, a change to one flight leaves the others alone. This relies on no two flights sharing an id, which is proved of every change, except that Undo's not reusing a pencilled flight's id is only tested.
- **Undo** puts back the flight, privilege or days off that you deleted, unless another tab has saved it since, or it's a sample and you have your own.
- **Imports.** Your logged flights stay as they were. Every row with `no` under pencilled ends up in your logbook, and the import is refused, with nothing changed, just when one is dated after today. A row that's dated after today or marked as pencilled is never logged, and no other row is pencilled in. Counting logged and pencilled flights together, you end up with each at least as often as the file had it, and no more often than you or the file did. A pencilled flight is rubbed out only if a row with `no` has its date, launch and role. Which one goes, and that one of another length does, is only tested. Once a file has been imported, doing so again changes nothing, on any day, if you haven't changed your flights in between. No note is doubled or made up, the sample goes just when a flight is logged, and the message's figures add up to the file's rows and to the change in each of your lists. Reading the file is only tested, as is that one with a wrong row changes nothing.
- **Exports.** The rows are exactly your own logged flights and your pencilled ones, each with its note and marked as which it is, oldest first. Writing them as CSV is only tested.
- **Club rules and days off.** Saving, deleting or putting back a privilege or a stretch of days off leaves the others alone, and a new one never takes another's place. A stretch is refused just when a date is missing or it ends before it begins.
- **Unreadable data.** The page runs its discard only after you've confirmed. This is the one proof about the page itself. Which text that removes is only tested, as are finding it, keeping it through saves and downloading it.
- **Pencilled flights.** Each that's counted was pencilled in, and is counted once. None is in the past, on a day off, or a solo that you couldn't make. One is left out only if it's in the past, on a day off, or you couldn't make it even after all that are counted.
- **Plans.** Every plan is checked before it's shown, and that check is proved. Finding the flights is only tested, so a plan may not be the shortest or the latest, and a better one might close a gap.
  - Each flight is on one of your flying days, from today until the season's end or the day before the weekend, and not on a day off. None is longer than your longest flight.
  - None is a solo that you couldn't make, provided that you fly the planned and counted pencilled flights before it.
  - No day that it uses goes over your most launches or a day's hours, counting all that's logged or pencilled there.
  - Its gaps are exactly the days of the season or weekend when you'd be without a privilege that you asked for.
  - The check also keeps to your usual launch and those that the rules name. Working out which those are is only tested.
- **Nothing spare.** Dropping any one day of a plan would add a day of gap, or leave a solo that you couldn't make in any order. With no weeks in hand, so would dropping any one flight. A gap here includes one in an unticked solo privilege that a ticked one needs. That taking out the spares opens no gap is only tested.
- **Fallbacks.** A day's fallback is the latest day that fits the rule under "Days off and bad weather", and it has none just when no day does. Putting that one day off to it adds no gap to the plan's season or weekend, and leaves you able to make every planned and counted solo. A planned day is marked as short just when it has no fallback as late as your weeks in hand. Sorting a plan's flights into days, and counting the marked ones, is only tested.
- **A pencilled day's advice.** You're told that you can do without it just when dropping it alone adds no gap and loses no solo, with either plan. Otherwise its fallback is the latest day that suits both, and it has none just when no day does. Following the advice costs neither plan a day of a privilege that it's for, or a solo. Each is judged as if you'll fly that plan and not the other. That the page hands it the weekend and ticks that you chose, and saves those, is only tested.
- **Weeks in hand** never add a day of gap. Each plan is checked against the one that 0 weeks would give, and gives way to it if it would, and that check is proved. Where the plans for 1 to 4 weeks are compared, none is left with more days under a week in hand than another that has no more days of gap. Counting those days is only tested. So is that these are the plans that the page shows for each number, and how much a plan gets in hand.
- **Weekends.** A privilege lists just its own conditions that are short, and the solo privileges that it needs and that won't hold on both days. It lists nothing just when it holds on both. Flying the amount shown, on the days shown, meets that condition on both days, and flying less doesn't. The days shown are all those, from today until the weekend, on which a flight would count for both days, less any days off at either end. Only the plan below that list checks that you may fly those flights solo, and have room for them.

## What's only tested

- **The planner.** It's judged by a separate, plain model, on generated clubs with periods of days and months, pencilled flights, days off, and goals for a season or a weekend. With no weeks in hand, the check drops nothing, and there's no needless gap for a lone condition (even where a day's 8 hours run out), for a weekend with room to spare, or for one that has a launch for each need and no rule that governs solo. Its plans are short, but may not be the shortest. It may report a gap that some cleverer plan could cover, chiefly where a privilege that solo flight needs is itself kept by solo flights, or where several conditions compete for the same few days' hours. A rule that takes thousands of flights stalls the page for seconds.
- **Finding weeks in hand.** The model agrees with every fallback and mark. The example rules get up to 4 weeks on every day, and 40 ordinary clubs get 1 or 2, given time to prepare. The planner flies early, and then tries again without the days that fell short, up to 8 times, or fewer for a plan of over 14 flights. If a day still has under a week, it plans for the other numbers of weeks too, takes any that does better, and plans that one's later days again for your weeks. Plans for all four are compared on 100 clubs with little time to prepare, and on the model's. A cleverer plan might have fewer short days where a period is not much over twice your weeks in hand, where full days or days off leave little room for fallbacks, or where the plan already has gaps. A short day in your first few weeks usually can't be helped. A plan with short days takes several times as long to work out, and several times that again if one has under a week. That's under a second for the example rules, and 3 seconds with a 14-day rule and 6,000 logged flights.
- **What the page hands to the proved functions.** So the second half of rule 3, rule 4 for unticked privileges, rule 5 across tabs and reloads, and the first half of rule 9 rest on tests, as does the page's giving each privilege the whole club's solo privileges, and each plan your days off. site/src/imagined.tests reads the page's logged figures with and without imagined flights, days off and weeks in hand, and wiring.tests compares its lapses, plans, fallbacks and totals with the rules' own answers on 16 busy clubs.
- **The rest of the page:** its words and drawings, keeping up with the date (by making the clock jump, and not on a sleeping phone), its forms (including the blank "Solo flying"), saving, two tabs at once, and a logbook of 6,000 flights.
- The season's dates, reading lengths and conditions, and CSV.

## The code

site/src/rules has plain functions and their claims. site/src/state has what's saved and what follows from it, and site/src/views draws it. The planner is search.stet and tidy.stet, working on a draft.stet, and its check is plan.stet. weather.stet runs it for your weeks in hand, and judges each try by fallback.stet. spares.stet takes out of each plan what's still spare. advice.stet judges a pencilled day by both plans. test/sleep.py needs Chromium, and runs with `stet test --scripts`.

It uses Stet's look, data table, dialogs, toasts, tabs, tooltips, icons and file button. The chart is drawn by hand, as there's no part for one. Days off are a plain list like the privileges, as they have no columns to sort or search. It leaves extra/undo, whose steps are whole copies and would erase another tab's work, so Undo puts back just the one thing that was deleted.
