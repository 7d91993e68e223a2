# Reviews

Each review describes the page as it was then. Bugs 1, 2, 3, 5, 9 and 10 have since been fixed, and the others are open.

## 9 January 2027, of 40ed6ea

I read the rules, the linker and the page, and then drove the page with ordinary brochure sentences, through moves, new departures, and changes to visits and hotels. I also tried undo, reloading, replacing the tour and getting it back, copying and printing.

Nothing panicked in 200 random steps on the page, or in 300 random runs of odd text that were typed, moved, saved and reopened. A 60-day tour takes about 0.1 s a key and under 1 s a step. I found no proved claim false, and no wrong date or total in the hotel list. The bugs are all in what a phrase is taken to mean.

Each case starts from the untouched sample, and days are numbered as they are at the start. "Write" replaces the day's text.

### Bugs, worst first

**1. A look back by weekday is taken for a look ahead, so it's made false and never flagged.** Write "On Monday, we saw the great stone circle." on day 3, a Wednesday. Put back "Cotswold lanes".

- Right: it still says Monday, since day 1 hasn't moved. If "West to the stones" is moved three days later instead, it's flagged, since SPEC.md always leaves such a look back for the writer. Both happen without the comma.
- Seen: "On Tuesday, we saw the great stone circle.", under "Nothing to check". It follows day 8, and "Link to" doesn't offer day 1. After the move it has no flag, and a later departure rewrites it.
- "We left London on Monday." and "On Monday we stopped at the great stone circle." also become Tuesday, with no comma.

**2. Listing the sight afterward leaves that look back facing the wrong way.** Write "On Monday we stopped at Avebury." on day 3, and then add Avebury to day 1's visits. The owner often works in this order.

- Right: no flag, and once "West to the stones" is moved three days later, a flag for a look back at what lies ahead, with no new words. That's what happens if Avebury is listed first, and README.md says that the order makes no difference.
- Seen: the true sentence is flagged, with "Avebury is already behind us, on day 1, but this looks forward to it." After the move, the page offers "Thursday". Take that, and day 2 (Tuesday) says "On Thursday we stopped at Avebury." with no flag. A later departure rewrites it to Friday.

**3. The last night of a stay is taken for yesterday's.** Write "On our third and last night, we dine by the river." on day 3. Put back "Cotswold lanes", which makes a fourth night in Bath after it. Then move "Cotswold lanes" one day earlier.

- Right: at each step the phrase is corrected, flagged or due to be reread, since the night is first no longer the last, and then no longer the third.
- Seen: it first stays as it is, and then becomes "On our third and on Tuesday night, we dine by the river." The bar says "Nothing to check" both times.
- "Dinner and last night in Bath." goes the same way, to "Dinner and on Tuesday night in Bath."

**4. A true count of the nights in a town is rewritten to a false one.** Write "We stay in Bath for three nights." on day 1. Change day 3's hotel to "The Abbey Hotel", still in Bath.

- Right: three nights, since the sentence names Bath and we still sleep there three times.
- Seen: "We stay in Bath for two nights.", under "Nothing to check".

**5. A comma after "Tomorrow" hides stale prose.** Write "Tomorrow, we visit Conwy Castle." on day 2. The castle is on day 5.

- Right: a flag that offers "In three days", as there is without the comma. The phrase is linked, and disagrees with the order of days.
- Seen: "Nothing to check". Put back "Cotswold lanes" and move it one day earlier, and the page writes "In two days, we visit Conwy Castle." The castle is four days away, and there's still "Nothing to check".

**6. A sight that moves to an earlier day silences its own reminder.** Write "This morning we saw Bodnant Garden." on day 5. Remove that visit from day 5, and add it to day 4.

- Right: a flag, or the name due to be reread, since the garden was today's when it was read and is now behind us. The name is due in "This morning we see Bodnant Garden."
- Seen: "we saw" gains an underline, and the false sentence stands under "Nothing to check". So does "Having seen Bodnant Garden this morning, we drive back for tea."

**7. A listed sight's name is rewritten.** Add "Friday Street" to day 5's visits, write "We lunch in Friday Street." there, and depart a day later.

- Right: the name stays, since the day lists it and it's no weekday.
- Seen: "We lunch in Saturday Street.", with no flag. "Friday Harbor" does the same.

**8. The noun "return" is rewritten as a verb.** Write "We enjoy an early return to our hotel." on day 2, and move that day first.

- Right: a flag, or words that are English.
- Seen: "We enjoy an early arrive at our hotel.", with no flag on the phrase.

### For the owner to decide

README.md names these gaps. I tried each, and none gives a flag or anything to reread on the words in question.

- **A wrong guess that was true for one step is rewritten from then on.** "A seven-day tour of Wales" on day 5 is flagged. Set aside "Bath on foot" and put it back, and it says "an eight-day tour of Wales", under "Nothing to check". Titles and history are rewritten too: on day 6, "the Beatles’ Yesterday" and "taken on a Friday in 1401" become "the Beatles’ Two days ago" and "a Thursday" when day 5 moves a day earlier.
- **A date that isn't straight after its weekday goes stale.** "On Tuesday morning, 11 May" on day 2 stands under "Nothing to check" when the tour departs a week later. On day 4, "tomorrow morning (14 May)" becomes "on Saturday morning (14 May)" when day 5 moves a day later, though that's the 15th.
- **A timetable's weekday is rewritten.** With that same move, "The ferry only sails on Friday" becomes Saturday.
- **Some looks back stay unflagged when the visit lies ahead.** One is "the fortress we saw yesterday" on day 6, when Conwy Castle is moved to day 7's visits. Another is "We went to the gorge" on day 4, when day 3 moves after it.
- **A second sight after a new verb isn't checked.** "Tomorrow we see the castle and visit the garden" on day 4 stands when the garden is moved to day 7.

These look deliberate, or fall outside what was asked.

- A hotel that we come back to is copied as a line for each stay, where the ticket asked for one. That's README.md's open question, and I'd keep it: one line would book nights that we spend elsewhere.
- Picking a town from the list in "Ends in" replaces a hotel that you typed, without saying so. Give day 3 "The Abbey Hotel", pick Bath again, and it's back at The Pulteney Lodge.
- A doubled space inside a hotel's name makes it another hotel. That splits the booking, and rewrites day 1's "three nights".

## 9 January 2027, second review, of 6f2b884

The review above tried what a finished sentence is taken to mean. This one tried how prose gets onto the page: pasted with line breaks, reworded in place, and written before its days or its departure. I drove the released page in Chromium, with real keys and the mouse. The eight bugs above are still open, and aren't repeated here.

I found nothing wrong with two tabs typing in one day, undo while a day is held or a menu is open, dragging a day that's being edited, double clicks, or Escape, Enter and Tab in the place fields. Nor did I with files that are cut short or from earlier releases, a PDF of a 45-day tour with 44 hotels, or a phone's width. A day of 5,000 words takes about 0.6 s a key. Nothing panicked, no text was lost, and I found no proved claim false.

Each case starts from the untouched sample, unless it starts a blank tour. "Write" replaces the day's text, and ⏎ is a line break.

### Bugs, worst first

**9. A line break inside a sentence turns off its checks.** Last season's prose has one at the end of every line when it's pasted from a PDF or an email. Write "We are in Wells for the Wednesday⏎market." on day 3, and "We leave London on Monday⏎10 May." on day 1. Depart a day later.

- Right: both are flagged and keep their words, as they do with a space for the break. README.md says that a weekday is never rewritten beside a market or a date, and doesn't say that a line break ends a sentence.
- Seen: "the Thursday market" and "Tuesday 10 May", under "Nothing to check".
- Write "We dine by the river on our last⏎night in Bath." on day 3, and put back "Cotswold lanes", which adds a fourth night there. SPEC.md's own example stands false, neither linked nor watched, under "Nothing to check".
- Write "Yesterday we saw Conwy⏎Castle." on day 6, and move that visit from day 5 to day 7. The look back is neither flagged nor due, though the castle now lies ahead. With a space, it's flagged.

**10. A reworded sentence goes on following the sight that was taken out of it.** Set aside "Bath on foot", and press Reword on day 1's flagged "Tomorrow we go below street level at the Roman Baths." Keep "Tomorrow we", and type "cross the Mendips" over the rest. That's now true. Then put back "Bath on foot".

- Right: rewording clears the flag, and putting the day back gives "In two days we cross the Mendips." Both happen if the day's text is cleared and that same sentence is written afresh.
- Seen: the true sentence stays flagged, with "Roman Baths is no longer on the route", even after a reload. Once the day is back, "Tomorrow we cross the Mendips" is false and stands under "Nothing to check". Move "Bath on foot" a day later, which makes it true again, and the page rewrites it to a false "In two days".
- It needs no flag. On day 5, type "we have a day at leisure" over "the railway carries us through them", and move Ffestiniog Railway from day 6's visits to day 7's. It becomes "in two days we have a day at leisure", though no day has moved.
- A test keeps the link on purpose when "the castle" becomes "the fortress". These sentences no longer speak of the sight at all.

**11. In a tour that's written a day at a time, a look ahead is tied to the days that exist so far.** Start a blank tour, departing on Monday 10 May 2027. Add a day with a hotel, and write "On our last night we have a gala dinner." Add a second day with a hotel, and a third without.

- Right: the words stay, or are flagged. If the days are added first, the same sentence follows day 2's night, as README.md says of "on our last night we dine out".
- Seen: "On our first night we have a gala dinner.", under "Nothing to check". In the same way, "We see Oxford on our last day.", written on day 2 while that's the newest, becomes "our second day".
- Start again, and write "We go home on Monday." on day 6 before adding days 7 and 8. Set aside day 7, so that we go home on Sunday. It still says Monday, under "Nothing to check", since it follows day 1. If the days are added first, it becomes Sunday.
- README.md warns that a wrong guess which happens to be true is followed. But the newest day is always the last, so this comes of simply writing in order.

**12. A weekday that's written before the departure is set is made false by setting it.** For next season, write "The coach sets off on Saturday morning." on day 1. Then depart on Saturday 15 May.

- Right: it stays, or is flagged, since the coach now does set off on Saturday. A weekday with its date can be written first in this way.
- Seen: day 1, headed Saturday 15 May, says "The coach sets off on Thursday morning.", with no flag.
- A blank tour departs today, so it's open to this until its date is set. On a Saturday, write "We set off on Monday morning." on day 1, add two days, and depart on Monday 10 May. It becomes "Wednesday", under "Nothing to check".

**13. A phrase that has become true stays flagged.** Set aside "Home by way of Oxford", write "Tomorrow we go home." on day 7, and put the day back.

- Right: no flag. README.md says that once a change to the tour makes a phrase true, the flag goes.
- Seen: "No day of the tour fits this.", with day 8 just below it.
- In a blank tour of one day that departs on a Saturday, "We set off on Monday morning." keeps that same flag once the departure is a Monday, and after a reload.

**14. A half-typed departure captures a date.** Write "The coach sets off on Monday 14 June." on day 1. In Departs, which shows 05/10/2027, type 06 and then 14.

- Right: no flag, since day 1 is Monday 14 June. There's none when the date is set in one step.
- Seen: the true phrase is flagged, with "Day 5 falls on Friday 18 June 2027." The field passed through 10 June on the way. Undo also steps back through such dates, which were never meant.

### For the owner to decide

README.md names these gaps, and the review above doesn't list them. None gives a flag or anything to reread on the words in question.

- **A day's title goes stale.** Call day 3 "Our last day in Bath", and put back "Cotswold lanes" after it. The heading stands under "Nothing to check", and so does "Tonight we say goodbye to Bath." in its text.
- **A date with no weekday goes stale.** "We are home on 17 May." on day 8 stands when a day is added, under the heading Tuesday 18 May. Every such date is wrong next season, so it may be worth watching them, as counts are.
- **Only some forms of "return" are checked.** "At dusk the coach returns to Bath." on day 2 stands when day 1 is set aside, though we've then never been there. "We return once more to Bath." has no link either.

One smaller point: printing from the browser's own menu while a day is being edited prints that day's form, with its boxes and its Done button. The Tour menu's Print closes the form first.
