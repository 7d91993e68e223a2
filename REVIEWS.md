# Reviews

## 9 January 2027, of 40ed6ea

I read the rules, the linker and the page, and then drove the page with ordinary brochure sentences, through moves, new departures, and changes to visits and hotels. I also tried undo, reloading, replacing the tour and getting it back, copying and printing.

Nothing panicked in 200 random steps on the page, or in 300 random runs of odd text that were typed, moved, saved and reopened. A 60-day tour takes about 0.1 s a key and under 1 s a step. I found no proved claim false, and no wrong date or total in the hotel list. The bugs are all in what a phrase is taken to mean.

Each case starts from the untouched sample, and days are numbered as they are at the start. "Write" replaces the day's text.

### Bugs, worst first

**1. A look back by weekday is taken for a look ahead, so it's made false and never flagged.** Write "On Monday, we saw the great stone circle." on day 3, a Wednesday. Put back "Cotswold lanes".

- Right: it still says Monday, since day 1 hasn't moved. If "West to the stones" is moved three days later instead, it's flagged, since SPEC.md always leaves such a look back for the writer. Both happen without the comma.
- Seen: "On Tuesday, we saw the great stone circle.", under "Nothing to check". It follows day 8, and "Link to" doesn't offer day 1. After the move it has no flag, and a later departure rewrites it.
- "We left London on Monday." and "On Monday we stopped at the great stone circle." also become Tuesday, with no comma.

**2. Listing the sight afterward leaves that look back facing the wrong way.** Write "On Monday we stopped at Avebury." on day 3, and then add Avebury to day 1's visits. The owner often works in this order.

- Right: no flag, and once "West to the stones" is moved three days later, a flag for a look back at what lies ahead, with no new words. That's what happens if Avebury is listed first, and README.md says that the order makes no difference.
- Seen: the true sentence is flagged, with "Avebury is already behind us, on day 1, but this looks forward to it." After the move, the page offers "Thursday". Take that, and day 2 (Tuesday) says "On Thursday we stopped at Avebury." with no flag. A later departure rewrites it to Friday.

**3. The last night of a stay is taken for yesterday's.** Write "On our third and last night, we dine by the river." on day 3. Put back "Cotswold lanes", which makes a fourth night in Bath after it. Then move "Cotswold lanes" one day earlier.

- Right: at each step the phrase is corrected, flagged or due to be reread, since the night is first no longer the last, and then no longer the third.
- Seen: it first stays as it is, and then becomes "On our third and on Tuesday night, we dine by the river." The bar says "Nothing to check" both times.
- "Dinner and last night in Bath." goes the same way, to "Dinner and on Tuesday night in Bath."

**4. A true count of the nights in a town is rewritten to a false one.** Write "We stay in Bath for three nights." on day 1. Change day 3's hotel to "The Abbey Hotel", still in Bath.

- Right: three nights, since the sentence names Bath and we still sleep there three times.
- Seen: "We stay in Bath for two nights.", under "Nothing to check".

**5. A comma after "Tomorrow" hides stale prose.** Write "Tomorrow, we visit Conwy Castle." on day 2. The castle is on day 5.

- Right: a flag that offers "In three days", as there is without the comma. The phrase is linked, and disagrees with the order of days.
- Seen: "Nothing to check". Put back "Cotswold lanes" and move it one day earlier, and the page writes "In two days, we visit Conwy Castle." The castle is four days away, and there's still "Nothing to check".

**6. A sight that moves to an earlier day silences its own reminder.** Write "This morning we saw Bodnant Garden." on day 5. Remove that visit from day 5, and add it to day 4.

- Right: a flag, or the name due to be reread, since the garden was today's when it was read and is now behind us. The name is due in "This morning we see Bodnant Garden."
- Seen: "we saw" gains an underline, and the false sentence stands under "Nothing to check". So does "Having seen Bodnant Garden this morning, we drive back for tea."

**7. A listed sight's name is rewritten.** Add "Friday Street" to day 5's visits, write "We lunch in Friday Street." there, and depart a day later.

- Right: the name stays, since the day lists it and it's no weekday.
- Seen: "We lunch in Saturday Street.", with no flag. "Friday Harbor" does the same.

**8. The noun "return" is rewritten as a verb.** Write "We enjoy an early return to our hotel." on day 2, and move that day first.

- Right: a flag, or words that are English.
- Seen: "We enjoy an early arrive at our hotel.", with no flag on the phrase.

### For the owner to decide

README.md names these gaps. I tried each, and none gives a flag or anything to reread on the words in question.

- **A wrong guess that was true for one step is rewritten from then on.** "A seven-day tour of Wales" on day 5 is flagged. Set aside "Bath on foot" and put it back, and it says "an eight-day tour of Wales", under "Nothing to check". Titles and history are rewritten too: on day 6, "the Beatles’ Yesterday" and "taken on a Friday in 1401" become "the Beatles’ Two days ago" and "a Thursday" when day 5 moves a day earlier.
- **A date that isn't straight after its weekday goes stale.** "On Tuesday morning, 11 May" on day 2 stands under "Nothing to check" when the tour departs a week later. On day 4, "tomorrow morning (14 May)" becomes "on Saturday morning (14 May)" when day 5 moves a day later, though that's the 15th.
- **A timetable's weekday is rewritten.** With that same move, "The ferry only sails on Friday" becomes Saturday.
- **Some looks back stay unflagged when the visit lies ahead.** One is "the fortress we saw yesterday" on day 6, when Conwy Castle is moved to day 7's visits. Another is "We went to the gorge" on day 4, when day 3 moves after it.
- **A second sight after a new verb isn't checked.** "Tomorrow we see the castle and visit the garden" on day 4 stands when the garden is moved to day 7.

These look deliberate, or fall outside what was asked.

- A hotel that we come back to is copied as a line for each stay, where the ticket asked for one. That's README.md's open question, and I'd keep it: one line would book nights that we spend elsewhere.
- Picking a town from the list in "Ends in" replaces a hotel that you typed, without saying so. Give day 3 "The Abbey Hotel", pick Bath again, and it's back at The Pulteney Lodge.
- A doubled space inside a hotel's name makes it another hotel. That splits the booking, and rewrites day 1's "three nights".
