# Glider Pilot's Logbook

A flight log that works out the day each of your club's privileges will lapse, and the few flights that would keep them all through the season. It's a web page with no server, and what you enter stays in your browser. It's written in Stet, whose pages are experimental, and it has been tried only in Chromium.

    stet run --watch    # serves it at http://127.0.0.1:8080
    stet prove
    stet test
    stet release        # writes the site to site/dist

## Using it

It opens on a made-up logbook and example rules. Remove the sample flights when you've had a look.

- **Club rules** is where you enter each privilege, as conditions such as "3 solo launches in 90 days". Say which ones you need in order to fly solo, and set your season, flying days and limits.
- **Log a flight** takes its date, length, launch and whether an instructor was aboard.
- **Outlook** has a bar for each privilege. Open one to see each condition's count step down as old flights drop out. Below are a plan for the season, and what you must fly before a weekend that you choose. You can pencil in a plan or flights of your own, and log each once it's flown.
- **Logbook** has your flights and totals, and imports and exports them as CSV. The export doesn't include the rules.

## The rules it keeps

1. A privilege holds on a day only if every one of its conditions holds on that day.
2. A flight counts only for conditions that match its launch method and your role.
3. Imagined flights never appear in the totals. Nor do they move a lapse date or a solid bar.
4. A plan never sends you solo without the privileges that solo flight needs, and it names the days that it can't cover.

The brief left these open. Check them against your club's wording.

- **The day of a flight is the first day of its period.** With 90 days, a flight on January 1 counts through March 31, and "lapses April 1" means that you don't hold it on April 1. With 6 months, a flight on August 31 counts through February 27, or 28 in a leap year.
- **There are two roles.** Any flight with no instructor aboard is solo, even with a passenger.
- **Each privilege stands alone.** Passengers can be current while solo has lapsed, unless you give it solo's conditions too. A lapsed one comes back as soon as its counts are met.
- **A plan may use your flying days before the season opens,** and may let a privilege lapse until then. It flies as late as it can, so it leaves no slack for bad weather.
- **A weekend is a Saturday and a Sunday,** and a privilege has to hold on both. What each one needs is worked out from logged flights alone. The flights suggested below that also count on pencilled ones.
- **A pencilled flight isn't counted** once its day has gone by, or if it's a solo that you wouldn't be current for.
- **An import** skips flights that are logged already, removes the sample, and is refused whole if any row is wrong.

## What's proved

The definitions are in site/src/rules/privilege.stet, and follow rules 1 and 2. These hold for any flights and rules.

- **Lapses.** The lapse day is the first day, from today on, when a privilege doesn't hold. The stretches for its bars, and each day's count, are exact. So is the day that a flight drops out.
- **No false comfort.** An empty logbook gives no privilege. A flight of the wrong launch or role, or on a later day, adds nothing. Flying never costs a privilege, and waiting never brings one back.
- **Totals.** They add up exactly the logged flights dated up to today, whatever is pencilled in. Logging refuses a flight just when it's dated after today. Pencilling in and rubbing out leave the logged flights alone.
- **Plans.** Every plan goes through a proved check, which drops any flight that's in the past, too late, too long, not on a flying day, or a solo that you couldn't make. It reports no gap just when every privilege asked for would hold on every day, and each gap has exactly the days that are missed. Finding the flights is only tested.
- **Weekends.** Each condition that's short is listed. Flying that amount on the days shown meets it on both days, and flying less doesn't. That the days shown are all that would do is only tested.
- **Pencilled flights.** None that's counted is in the past, or is a solo that you couldn't make. That the others are counted is only tested.

## What's only tested

- **The planner.** On generated clubs it's judged by a separate, plain model: no flight is spare, no day has too many launches, and the check drops nothing. Its plans are short, but may not be the shortest. With tight rules it may report a gap that some cleverer plan could cover.
- **The page:** which flights it hands to the proved functions, its words and drawings, its forms, saving, two tabs at once, and a logbook of 6,000 flights.
- Weekdays, the season's dates, reading lengths and conditions, and CSV.

## The code

site/src/rules has plain functions and their claims. site/src/state has what's saved and what follows from it, and site/src/views draws it. The planner is search.stet and tidy.stet, working on a draft.stet, and its check is plan.stet.

It uses Stet's look, data table, dialogs, toasts, tabs, tooltips, icons and file button. The chart is drawn by hand, as there's no part for one. It leaves extra/undo, whose steps are whole copies and would erase another tab's work, so Undo puts back just the one thing that was deleted.
