# Reviews

## January 8, 2027, at 708b5d1

Two bugs, both in plans with weeks in hand. I found no wrong lapse day or total, no solo planned without its privilege, no lost flight and no panic.

**Tried.** About 10,000 generated clubs, with plans for a season or a weekend, comparing each plan with those for other weeks in hand or tighter limits, or with what's left once it's pencilled in. The sample on every day of a year. 24 odd CSV files, and 32 odd notes through an export and import. On the page: the same file twice, an old backup after a correction, double clicks, one flight open in two tabs, nine deletes in a row, a saved logbook cut short, full storage, the years 27 and 9999, no flying days, seasons over the new year, very heavy rules and a phone's width.

In every case below, today is March 1, 2027, with the usual season and limits. There are no other privileges or flights than those given. "Solo" by itself is 3 launches in 90 days, needed for every solo flight.

### Bugs

**1. A plan has a day with no fallback, though the page can find a plan that gives every day a week.**

- **Input:** Solo is 5 launches in 90 days, needed for every solo flight. Passenger is 5 solo launches in 90 days, not needed to fly solo. Set 1 week in hand, and choose the weekend of May 8.
- **Right answer:** a plan whose days each have a week in hand. README.md promises that, and otherwise "as few days as it can with under a week in hand". There is one, with no more flights or days, and the page shows it if you ask for 4 weeks: March 6 (fallback March 13), March 14 (April 3) and April 4 (May 2).
- **What it did:** it plans March 6, March 7 and April 25. March 6 has "No fallback" and is marked "Under 1 week in hand", with two months still to go. The same happens with 2 weeks.
- **Asking for more weeks can do it too.** Take the example rules and one logged flight, a solo aerotow of 41 minutes on October 15, 2026. With 1 week, every day of the season's plan has a week or more. With 2 weeks, March 6 has no fallback.
- In about 1 generated club in 20, a plan for another number of weeks did better by README.md's own measure. "What's only tested" allows that a cleverer plan might do better where days are full, but the rule makes no such exception. The short day is always marked.

**2. A plan asks for a day that you could do without.**

- **Input:** Solo is 1 aerotow in 42 days, needed for every solo flight. Solo aerotow is 2 launches in 28 days, needed for solo aerotows. Set 2 weeks in hand.
- **Right answer:** a season's plan without March 14. README.md says that weeks in hand may take more flights, "but never a day that you could do without".
- **What it did:** it plans 29 flights on 15 days, with 2 solo winch launches on March 14, whose fallback is October 31. Press "Pencil in the season", and it says "You can do without Mar 14." Rub those two out, and the other 27 all count and still keep every privilege.
- It's rare: 3 of 8,000 generated clubs, each with a privilege for solo aerotows and a period of 28 or 42 days.

### For the owner to decide

These follow README.md or the ticket, or aren't ruled out by them, but could hurt. I saw each one, and the worst come first.

1. **A day pencilled in for a weekend gets advice that would lose that weekend.** With Solo and no flights, choose March 13 and press "Pencil in for this weekend". March 7 changes from "No fallback" to "Fallback for Mar 7: Sun, Mar 28", two weeks after the weekend. With three solos logged on February 6 and the weekend of November 13, it says "You can do without Nov 7", while the weekend's card counts on that day. A pencilled day is judged by the season alone, and the page doesn't say so.
2. **Importing a file again can make you current on flights that you never flew.**
   - Log two 10-minute solos on February 6, export, correct one to 12 minutes, and import the export. You have three launches, and Solo goes from "Not current" to "Lapses May 7".
   - Import three flights for March 2 from a file with no `pencilled` column, rub them out, and import it again on March 3. All three are logged, and Solo lasts until May 31. Rule 10 holds only while you leave the imported flights as they are.
3. **Flights that you did fly are skipped if they're still pencilled here.** Have three pencilled for February 27, and import the phone's export, in which they're logged with a note. It says "skipped 3 that you had already". The totals stay at 0, Solo stays "Not current", and the notes don't arrive.
4. **"Log a flight" leaves its pencilled twin, and plans count both until midnight.** With Solo, pencil two launches with an instructor for today, and log one of them by "Log a flight". The weekend's card says that there's nothing more to fly, on two real launches of the three needed. Both pencilled rows still offer "Log".
5. **A column with a slightly different name is ignored without a word.** Under `notes`, the notes are dropped. Under `penciled`, a past row marked yes is logged. So is a past row in an export that's cut off just before its last `yes`.
6. **Two days can each say "You can do without".** With Solo, three solos logged on February 6, and three pencilled on each of April 17, April 18, June 27 and September 5, both April days say it. Missing both loses Solo on May 7.
7. **A plan can report a gap that your limits don't force.** One privilege is 3 solo launches in 90 days, needed for solo aerotows, and another is 1 solo aerotow in 6 months. Fly on Saturdays only, and choose March 13. It gets you "partly ready", and suggests more days or launches. Three solo winch launches and then a solo aerotow on March 6 would do, as the page agrees once they're pencilled in.
8. **A slip in a rule can stall the page on every visit,** since it opens on the Outlook. Add "300 hours solo in 12 months" to the sample, with 4 weeks in hand, and it takes about 5 seconds in Chromium. If you also fly every day, with 12 launches of at most 15 minutes, it takes about 40.
9. **The logbook's search doesn't find a length as it's shown.** In the sample, "47 min" and "1 h 58" find nothing, and "118" finds the second.

## January 8, 2027, a second look, at 2dd03f3

The code hasn't changed since the review above, so its findings stand and aren't repeated. Two more bugs. I found no lost flight, no panic, and no wrong lapse day or total for the date that the page takes as today.

**Tried.** The built page in Chromium: a clock that jumps as on waking, a killed browser, a tab restored by Back, full storage over midnight, five other languages, dates typed a key at a time, removing conditions in mid-edit, deleting the table's last page, "Save and add another" on a phone, 24 odd CSV files, and importing 15,000 flights twice (about 2 seconds). Plans with no weeks in hand: 3,000 generated clubs followed through their seasons, logging each planned day and planning again, and 23,000 more, most with heavy rules or long flights, dropping each flight in turn and planning again on top of the plan.

"Solo" is 3 launches in 90 days, needed for every solo flight. The season and limits are the usual ones, and there are no other privileges or flights, unless a case says so.

### Bugs

**1. After the device has slept, the page takes an old day for today, for up to a minute.** It can say that you're current when you aren't, and log flights on the wrong day.

- **Input:** Solo, and three solos logged on February 6, so it lapses on May 7. Leave the page open on Sunday, May 2, and wake the device at the airfield on Saturday, May 8. I stood in for sleep by moving Chromium's clock on six days with no time passing for its timers, and didn't try a real device.
- **Right answer:** "You aren't current today" as soon as she looks, since Solo doesn't hold on May 8 (rule 1). "Log a flight" starts on May 8, and accepts it.
- **What it did:** for 60 seconds it said "You're current for everything today" and "Lapses May 7, in 5 days", with no warning. A flight dated May 8 was refused with "That day hasn't come yet."
- **The wrong date can last.** "Log a flight", opened in that minute, starts on May 2 and stays there after the headline has caught up. Three launches entered by "Save and add another" were all logged on May 2, as their messages said. Solo then lapses on July 31, where it should on August 6.

**2. A plan with no weeks in hand asks for a flight that you could do without.**

- **Input:** today is May 1, 2027. There's Solo, and Cross-country, which is 10 hours in 6 months and 10 launches in 6 months, not needed to fly solo. Fly on Saturdays only, with a longest flight of 5 h.
- **Right answer:** at most 13 flights. SPEC.md asks for "the few flights", and README.md says "With no weeks in hand, no flight is spare".
- **What it did:** it plans 14, with a gap in Cross-country from May 1 to 14. Press "Pencil in the season", and rub out the 10-minute solo on May 8. The other 13 all count, no more are planned, and the gap is the same.
- It's rare and costs little: 39 of 26,000 clubs, each with a longest flight of 2 hours or more and a gap in its plan.

### For the owner to decide

README.md allows these, or doesn't rule them out. I saw each one, and the worst come first.

1. **A plan can report a gap while it leaves a whole flying day unused.** Today is March 22, with Solo, a privilege of 12 hours solo in 6 months, and a longest flight of 4 h. The season's plan skips Sunday, March 28, says that you'd be without that privilege on April 1 and 2, and suggests more flying days. Pencil it in, and the page itself finds two flights on March 28 that close the gap. Planning again like that shortened the gap in about 1 club in 100. And in 1 of the 3,000 that I followed, flying a gapless plan's first day exactly gave a new plan with a gap.
2. **The warning that the privileges are only examples goes once you change any one of them.** Log a flight and delete "Fly cross-country". The other three are still made up, and decide whether you're current, but nothing says so any more.
3. **A length in minutes and seconds is imported as hours and minutes.** A circuit written `07:30` is logged as 7 h 30 min, and alone meets "5 hours in 12 months". The form's message shows the length that it read, but the import's doesn't.
4. **Undo can double a flight that an import has brought back.** With Solo and two recent flights, delete one, import your backup, and press Undo within its 10 seconds. You have three launches, and are "current for everything".
5. **Ditto marks in a hand-written file swallow a flight.** If two rows running have just `"` as their note, the second becomes part of the first one's note. A file of four flights says "Logged 3 flights" and "skipped 0". A spreadsheet would quote them safely.
