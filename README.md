# Itinerary That Survives Reshuffling

This is a brochure editor for people who plan coach tours. Day-by-day prose is full of small phrases, such as "tomorrow", "our second night" and "we return to", which go stale when the route changes. The page links each of those to the day, sight or stay that it's about. When you add, drop or reorder days, or change the departure, it rewrites the phrases that it can and flags the others for you.

It runs in the browser, with no server, and it reads English only. It's written in Stet, whose pages are experimental, and has only been tried in Chromium.

## Running it

You need Stet, and Node 22.15 or later. Run this in the project's folder, and open http://127.0.0.1:8080.

    stet run --watch

To publish the page, run `stet release`, which writes it to site/dist.

## Reshuffling a tour

Your first visit opens a sample tour of eight days, and the top bar says "Nothing to check". The linked phrases are underlined, and you can click one to see what it follows.

1. In the route on the left, drag day 6, "Steam through the mountains", above day 5, "Towers and terraces". The bar now says "2 to check" and "2 rewritten".
2. The rewrites are yellow, and the margin lists their old words. On the new day 5, "our last night in Conwy" has become "our second night in Conwy". On day 6, "Friday morning" has become "Saturday morning".
3. The flags are red. Day 5 still speaks of "the castle we saw yesterday", and its note says "Conwy Castle now lies ahead, on day 6, but this looks back at it." Press Reword, change "saw yesterday" to "see tomorrow", and press Done.
4. Day 6 has the opposite trouble. Press its Reword, change "tomorrow the railway carries" to "yesterday the railway carried", and press Done. The bar says "Nothing to check" again.
5. Choose "Copy as text" from the Tour menu, and paste the brochure wherever you need it.

You can also set a day aside for another season, put one back, or change the departure. While you hold a day, the threads and badges beside the route show what dropping it would do. Words that the page can't check may turn blue, which asks you to reread them. The counts of flags and of words to reread in the top bar lead to each in turn.

To write your own tour, choose "Open or start another…" from the Tour menu. Edit a day, list its towns, visits and hotel, and type ordinary prose, which is linked as you type. The browser keeps one tour, and saves it at every change. The Tour menu also prints the brochure, copies the hotel list, and saves or opens a file.

## What is proved, and what is only tested

**What the page does with a link is proved. Whether it guessed the right link is only tested.** It finds phrases by patterns, and guesses from each sentence what they're about. With a wrong guess, it can leave a false sentence unflagged, or rewrite a true one into a false one, and still keep every rule below. [Limits](#limits) has ordinary sentences where it does. So read the rewrites, and look at the links in prose that you paste in.

### Proved

These hold for any tour and any order of days. They cover a phrase's own words and not the rest of its sentence, and say nothing of a call that panics.

1. **Every linked phrase is true of what it's linked to, or is flagged.** A true phrase is left alone, and a flagged one keeps your words. One that only needs a new count or weekday is rewritten. The exceptions are flagged: a weekday that's held still or is a week or more away, and the phrases in rules 6, 7, 10 and 11.
2. **A rewrite is true of what the phrase is linked to.** It has the right count, rank, weekday or verb, answers the same question as before, and changes no other text.
3. **A phrase that's linked as a look back is flagged, and never rewritten, once its day or sight lies ahead.** If it's linked to a sight, it's flagged unless an earlier day visits that sight.
    - The flag stays when you accept new words, add a day, hold a weekday or set it free, or reopen the tour, and when the page links other words or finds the day for a date.
    - "Link to" leaves it a look back, and only moves it to something that's behind us.
    - Typing before or after a phrase keeps its link, so long as it's still guessed to mean the same, and either you picked the link or its sight isn't found to have been taken out. A guessed look back also keeps its link when its sight is found to have only been renamed.
4. **Nights counted across all hotels equal the tour's overnight stops.** Each stop is in exactly one booking, at its own hotel. Nights in a row at one hotel are one booking, and the bookings are in the order of the route. The copied hotel list ends with the number of stops, and copying it never saves the tour or adds a step to undo.
5. **A morning that starts in the wrong town is flagged.** A day that has a "Starts in" is flagged just when the day before ended somewhere else, or for day 1, when the tour sets out from somewhere else. A missing hotel between two days is flagged too, and so is a hotel on the last day.
6. **A weekday that you typed isn't changed if a date or a [market word](#weekdays-that-are-held-still) is found in its sentence,** and no new one is offered. Nor is any phrase turned into a weekday when a date is found straight after it.
7. **A weekday that's linked with its date is never rewritten,** and is flagged unless every written part agrees with its day on the calendar.
8. **Links never change the text.** Typing saves just what was typed, and accepting a rewrite saves just what was shown. Making, moving or removing a link leaves every day's saved text as it was, and so does opening a tour. Finding new links keeps the old ones, and doesn't touch what you unlinked.
9. **A day that's moved lands where it's put.** The others keep their order, and none is lost, repeated or changed. Editing or deleting a day changes no other day's details or saved text. A new day goes last, unless it's an extra night before the journey home. Each day's weekday agrees with the calendar. No change gives two days the same id, and a saved tour is checked for that as it's opened.
10. **Only a phrase that's marked as having been true is rewritten.** Any other is flagged instead, with an offer of words that meet rule 2, and taking the offer saves just those. Linking a day gives the mark to each phrase that's true at that moment, and to no other.
11. **A time that's given for a list of sights is flagged, and keeps its words, unless its day visits them all.** The tour remembers a sight after you take it off a day or delete that day.
12. **Watched words are due to be reread just when what they watch has changed since they last counted as read.** The exceptions are words that are "Not about the tour", and a name that a link answers for, even if that link was made after you read it. While any are due, the tour doesn't count as having "Nothing to check".
    - Accepting new words doesn't count as reading. Nor does linking, for watched words that it finds again.
    - When linking first finds a sight's name in a day's text, the name counts as read if that day lists the sight. Otherwise it's due while the sight is on the route.
    - "Still true" and "Not about the tour" each stop those words being due, and affect no others.
13. **Watching never changes the text.** That holds for finding words to watch, for both buttons, and for marking the words in their paragraph.

### Only tested

- **Reading the prose.** That's splitting it into words and sentences, reading dates, comparing names, and finding phrases, lists, verbs, tenses and words to watch. The rules above take all of these as they're found.
- **Guessing what a phrase is about,** and whether it looks back or ahead. A look back that was taken for a look ahead is outside rule 3. Many shapes of sentence are checked against the route after random reshuffles and edits.
- **What typing does.** That's finding that a sight was typed out or renamed, and which typing counts as reading. It's also that a picked link outlasts its sight, and that links and your choices last when a sentence is typed around, moved or broken into other lines.
- **Keeping watches.** That's finding watched words again after a rewrite, which link answers for a name, and that a name is first found just when its sight is first listed. Random runs of edits are compared with a plain model.
- **How a rewrite sits in its sentence,** with its capitals, its apostrophe and any "on" or "here".
- **The lines of the copied hotel list.** The lists of random routes are read back, and have to book each night once, at its own hotel. No test has the browser refuse a copy.
- **Saved tours.** That's reading their JSON, what an earlier release's dates and counts become, and that the mark of having been true lasts through typing and saving.
- **The page itself.** That's calling these rules, linking after every step, and all that it draws, saves, undoes, copies and prints. A flag's note is tested to be visible, and a script finds the red and blue marks in pictures of the page: light, dark, printed and being edited.

## Limits

### True words that can be rewritten wrongly

- "We stay in Bath for three nights" counts the nights at one hotel, so it becomes "two nights" if the third is at another hotel in Bath.
- A weekday in a listed sight's name is rewritten, so "Friday Street" can become "Saturday Street".
- The noun "return" can be taken for a verb, so "an early return to our hotel" can become "an early arrive at our hotel".
- A look ahead is tied to the days that exist so far, so "On our last night we have a gala dinner", written before the later days are added, can become "our first night".
- A weekday that's written before the departure is set follows the old departure, so on day 1 of the sample, "sets off on Saturday" becomes "Thursday" when you depart on a Saturday.
- A doubled space inside a hotel's name makes it another hotel, which splits the booking and rewrites the stay's count of nights.
- A wrong guess that happens to be true, even for one step, is followed from then on. So "a two-day tour of Snowdonia" can grow with your tour, and "the Beatles’ Yesterday" can be rewritten. Unlink a phrase that isn't about the tour.
- A past tense can be missed. "We set off on Monday", "It rained on Monday" and "We, too, left on Monday" are taken to look ahead.
- Tense is all that "last night" goes by. "We have a memorable last night" has no link, but "We had a memorable last night" is taken for yesterday's and may be rewritten.
- A timetable's weekday is rewritten, as in "The ferry only sails on Friday", unless you hold it from its menu.
- "Monday the tenth of May" and "Monday 10.5.27" aren't read as dates, so their weekday may be rewritten.
- A time that isn't a weekday may get new words beside its old date, as in "Tomorrow, 11 May, we rest" or "tomorrow morning (11 May)".

### Stale words that can go unflagged

- **Words with no underline aren't checked,** though [some are watched](#words-to-reread). Nothing tells you when a day's title, "a week away", "halfway through" or "the castle" goes stale.
- A date is only checked straight after its weekday. So "12 May" is never flagged, and nor is "Monday morning, 10 May" a whole week later.
- A town or sight that no day lists isn't checked. Nor is a town or hotel that runs on into a word with a capital, as in "OUR LAST NIGHT IN BATH IS FREE".
- A look back with no time and an unknown verb isn't checked, as in "we went to the gorge". Nor are "the coach returns to Bath" and "we return once more to Bath".
- "This morning we saw Bodnant Garden" is neither flagged nor due when that visit moves to an earlier day.
- A time doesn't reach its sight across the stop in "Tomorrow we set off at 9.30 for Conwy Castle". It follows the day, and the castle is only watched.
- The second sight isn't checked in "tomorrow we see the castle and visit the garden", or in "we see the castle on Friday, and the garden too". Nor is it in "the castle and gardens", "the castle and the lovely garden" or "the castle and lovely Bodnant Garden".
- If you delete one of two like passages, the one that's left may get the first one's link.

### True words that can be flagged

- A phrase that no day fitted can stay flagged once it's true, as "Tomorrow we go home" on the last day does when a spare day is put back after it.
- A half-typed departure can capture a date: type 06 and then 14 in Departs, and "Monday 14 June" follows the day that it had on the way. Undo also steps through such dates.
- "The castle can be seen on Friday" and "We heard the ferry sails on Friday" are taken for looks back. Reword or unlink them, since "Link to" never turns a look back around.
- Weekdays are held by the form of their sentence alone. So "On Friday we cross open moorland" is flagged where it could be rewritten, and "24/7" and "we march 10 miles" hold a weekday too.

### Other limits

- Picking a town from the list in "Ends in" can replace a hotel that you typed with that town's other hotel, without saying so.
- Printing from the browser's own menu while a day is being edited prints that day's form. The Tour menu's Print closes the form first.
- A departure is in the years 2000 to 2999.
- Each watched count keeps a copy of the route, so a 60-day tour with two on each day saves about half a megabyte.

## The fine points

### Phrases that are linked

| You write | It follows | After a reshuffle |
|-|-|-|
| the castle we saw **yesterday** | the visit to Conwy Castle | three days ago, or a flag if that now lies ahead |
| **tomorrow** we see the castle and the garden | both visits | in two days, or a flag if they're no longer on one day |
| **tomorrow morning** | the visit that's named, or else that day | on Thursday morning |
| on **Friday**, on **day 4** | the same | on Sunday, on day 6 |
| the **Wednesday market** | this day's weekday | a flag, since the market won't move |
| on **Friday 14 May** | the visit that's named, or else the day with that date | a flag that gives the day's date |
| **having seen** Stonehenge | that visit | a flag if it's no longer behind us |
| **our last night in Bath** | the nights in Bath | our second night in Bath |
| **our first of three nights** | the nights in this town | our first of two nights, our only night here |
| **three nights**, an **eight-day tour** | the stay, the tour | two nights, a seven-day tour |
| where we spend **three nights**, **seven nights away** | the stay, the tour's overnight stops | two nights, six nights away |
| **the next three nights** | tonight and the rest of this stay in the town | the next two nights, the night |
| for **three nights'** dinner | the stay | one night's dinner, with your kind of apostrophe |
| **our third day**, **our final day** | the day's place on the route | our second day, our eighth day |
| **our last full day** | all days but the tour's first and last | our sixth full day, or a flag if it isn't one |
| **our first full day in Bath** | the days that both wake and sleep in Bath | our second full day in Bath, or a flag if it isn't one |
| we **return to Bath**, or **to our hotel** | whether we've been there | we arrive in Bath |
| we **leave Bath** | where we woke | a flag if that's somewhere else |

Some lookalikes have no link, so that they aren't rewritten: "on five nights of the tour", "a one-day trip", "built in three days", "Conwy is two nights away" and "two nights away from Bath".

### Rewrites and offers

Your own words are kept behind a rewrite, and come back with the old order. Accepting a rewrite, or typing in that day's text, makes the new words yours, as if you had typed them.

The page can't tell a wrong guess from stale prose, which is the reason for rule 10. A phrase that's untrue when it's linked, such as "a two-day tour of Snowdonia", is flagged, and its note has a button that puts in any new words. Once it's true, by that button, a new link or a change to the tour, the flag goes, and it's rewritten like any other. Words aren't made true by a day that you're still holding, or by a town or hotel that's half typed. Undoing the step that made them true brings back their flag.

A phrase's menu can link it to something else, or unlink it. One that has been true is rewritten to suit what you pick in "Link to". Unlinking a phrase and linking it again guesses it afresh, from the route as it is now, and forgets that it was ever true.

### What a time follows

In "the castle we saw yesterday", the time follows the castle, even if the sentence also names a visit that really was yesterday. In "the castle we saw" or "we saw the castle", the verb is flagged if the castle is still to come and nothing else in the sentence is flagged for it, even if the sentence's time is linked to something else. A look *ahead* at something that's now behind is flagged too, since its tense is just as wrong.

A time that opens its sentence follows the same thing with or without a comma after it. It also reaches past an aside to its own verb, as in "Tomorrow, after lunch, we visit Conwy Castle". A comma after any other time parts it from a sight, unless that sight is on the day that it gives. So "After lunch tomorrow, we visit Conwy Castle" follows the next day, and the castle is only watched.

A time that's written before its sight is listed follows that sight once it is, unless its day is set aside just then, or it's already flagged for the day that it followed. It has to be true of the sight before it's rewritten, so the brochure reads the same whichever came first.

### Lists of sights

A list is joined by commas or "and", and ends at a new verb or another time. A time answers for its whole list whether it looks ahead or back, and its flag names a sight that's elsewhere or gone. Things that no day ever listed don't count, nor do sights outside the list, as in "the castle, far younger than Stonehenge". A day's own weekday follows the day and not a sight, so it has no list.

In "we saw the baths, the abbey and the castle", each sight has a link of its own, and is flagged if it's still to come.

### The past tense

A weekday looks back when its own verb comes after "we" or "you" and is in the past tense, whether its sight is listed first, later or never. So do a date and "day 4". Its own verb is the last before it in its clause, or else the one that it leads up to, as in "On Monday, after tea, we left", or else the one that its clause leaves out, as in "we saw the hills and the sea on Monday". The past tense in "On Friday we return to the inn we loved" is another verb's, and the verb doesn't count in "we booked for Friday".

These verbs are known as past:

- Any that ends in *-ed*, except *bed, embed, shed, shred, sled* and *wed*. Of those that end in *-eed*, only *agreed, disagreed, freed* and *guaranteed*.
- *ate, awoke, became, began, blew, bought, broke, brought, built, came, caught, chose, did, drank, drew, drove, dug, fell, felt, flew, forgot, found, gave, got, grew, had, heard, held, hung, kept, knew, learnt, left, lit, lost, made, met, paid, ran, rang, rode, rose, said, sang, sank, sat, saw, sent, shone, slept, sought, spent, spoke, stood, strode, struck, swam, swept, taught, thought, threw, told, took, was, went, were, woke, won, wore, wound* and *wrote*, and *didn't, hadn't, wasn't* and *weren't*.
- After "have", only the verbs of having seen: *seen, visited, toured, explored, admired, passed, climbed, glimpsed, walked, enjoyed, discovered* and *photographed*. "We have booked dinner on Friday" looks ahead.

*Was, were, seen* or *visited* makes a look back whatever its subject is. A weekday with any other verb is taken for a day to come, if there's one that fits. That includes *set* and *put*, which look the same in both tenses.

A day's own weekday follows that day, even in "On Wednesday we stopped for tea". Only *was, were, we saw, we rode* and the verbs of having seen make it a look back.

"Last night" means yesterday's only in "last night's", or when its own verb is known as past, whatever that verb's subject is. It never does straight after a word such as "the" or "their", before "of", or in "third and last night". "Our last night" is linked as a rank. Any other is watched like any count, as in "Dinner and last night in Bath" or "It beats the play last night".

### Weekdays that are held still

The market words of rule 6 are *market, markets, open, opens, opening, closed, closes* and *shut*, though "market town" and "market towns" don't count. Its dates are a day's number in digits with a month's name ("10 May", "10th of May", "May 10"), or two numbers joined by a slash. So the weekdays in "open Monday to Saturday" and "Monday morning, 10 May" follow a day as any other does, but are flagged where another would be rewritten. "Closed on Monday" has no link at all.

"Sunday lunch" and the common feast days, such as "Shrove Tuesday", are held too. To hold another weekday, pick "This only happens on a Friday" from its menu.

A time that isn't a weekday isn't held, so "tomorrow morning" can become "on Thursday morning" in a sentence about markets. But "until tomorrow, 11 May" is flagged where it would have become "until Wednesday, 11 May".

A weekday with no date that's a week or more away is flagged, since a reader would take it for the nearer one. So is "next Monday" on a Monday.

### Dates

A weekday and the date straight after it are one phrase: "Monday 10 May", "Monday 10th May", "Monday the 10th of May", "Monday May 10" or "Monday May 10th", with or without a comma after the weekday and a year at the end, or "Monday the 10th". The month may be cut to three letters. Near misses such as "Monday 10th" and "Monday, Sept. 6, 2027" are read too. Its day can be any distance away, and rule 7 keeps its words because the date may be a festival's.

A date looks back if it's in the past tense, or was written about an earlier day. Then rule 3 comes first, so it's flagged once that day is no longer behind us, even if the date agrees. One that looks ahead is true from either side.

A date that no day has is flagged until a new departure or a longer route gives it one, and follows that day from then on. "Today is Friday 14 May" is about this day, whichever day has that date.

### Counts of nights and days

A night or a day is taken for this one, unless its words are true of another and the sentence points there, as in "on our last day we see Oxford" or "the pub we enjoyed on our first night".

"Our second night in Bath" counts every night in Bath, even over two stays. With no town, "our second night" counts the whole tour, unless it's only true of the town when it's typed. "Three nights in Bath" is the length of one unbroken stay. "Where we spend three nights" is of the town or hotel that's named just before it, or else of that night's town.

"The next three nights" may name a town or a hotel, and then counts that stay. "The night" stays linked when the page wrote it, but isn't linked when you type it, or by "Link again".

"Our only night here" keeps its "here" if you accept it and the stay grows again, and it's "here" even when it's said on another day. It isn't added where "here" or "there" comes next, nor to a possessive, so "our first of three nights' stay" becomes "our only night's stay". The mark after "three nights" is an apostrophe if a word follows it, unless it's the only mark that could close a quotation in its sentence.

"Our first full day" with no town always counts the whole tour. Days in any other place aren't linked, so "our second day in Bath", "our last full day here" and "our first day trip" are only watched.

### Sentences and line breaks

A sentence runs on past the full stops in "9.30" and "Dr. Johnson", and past any that's followed by a small letter or a digit. A capital after "5 p.m." or "Aug." begins a new one, unless it's a weekday's or a title's.

One line break, with any spaces beside it, counts as a space, and a blank line ends a sentence. **So a line with no full stop runs on into the next.** Put a full stop or a blank line after a heading or an item in a list. A word that ends in a hyphen runs on too, over a break or a space, so "eight-day" can be split there. Your breaks stay as you typed them, though a rewrite may drop one inside its own words.

### Rewording in place

A sentence keeps its links and flags when it's cut and pasted, or its lines are broken elsewhere. A phrase that you unlinked stays so as you type around it.

When your typing takes out the sight that a time follows, the time is linked as if you'd written that sentence afresh. The sight is out once its sentence no longer names it, or gives it another time. There are three exceptions:

- A look back keeps its link if you change only the sight's name, as from "the castle" to "the fortress". **That new name is taken to mean the same sight,** even if it's "the sea", until you take it out in turn. Words that have a verb, or that name another sight which a day lists or has listed, aren't a new name.
- A weekday that you held or set free stays so, whatever it follows now.
- A link that you picked in "Link to" stays, unless it looked ahead and you've put it in the past tense.

### Words to reread

The page watches two things that it doesn't understand, in the text of days on the route. They look like plain text until they're due to be reread. Then they're blue, their note says what changed, and their day has a badge on the route.

| It watches | Which is | It's due while this differs from when you last read it |
|-|-|-|
| a count that's no part of a linked phrase | *day, night, morning, afternoon* or *evening*, or a plural, where one of the two words before it is a number, a rank, *last, final, next, previous, following* or *only* | the route: which days, their order, and each day's town and hotel for the night, but not the departure |
| a sight that no link answers for | the full name of one that any day lists or has listed | whether it's today's, or else behind us, or else ahead, or else off the route |

A count's two words may have a comma between them, but not the end of a sentence, and its number doesn't count if it's in a link or was unlinked. The last day's town is part of the route, though it has no night. A link answers for a sight's name in its own sentence, or in the one before if it says "it". If the link is taken away, the name goes by when you last read it. Words that you unlinked aren't watched.

You've read watched words when you type them, type in their sentence, or press "Still true" in their note. You haven't when you type in another sentence, add a new one, cut and paste theirs whole, set their day aside or reopen the tour. "Not about the tour" stops watching those words until you type over them. Both buttons can be undone.

When you add a sight that no day has ever listed, you've read its name in that day's own text. On other days it's due, since it was off the route when you read it there. Adding a sight that any day lists or has listed, even a spare or deleted day, isn't reading. A sight isn't new if it differs from a listed one only in case, accents, punctuation or a leading "The".

### Towns, hotels and copies

Names are compared without regard to case or accents. A day with a blank hotel has no overnight stop, and one with a blank "Starts in" can start anywhere.

Flags and words to reread stay marked in a printout, and in a copy of the text, where they're followed by "[CHECK: …]" and "[REREAD]". They neither appear in the hotel list nor stop it. "Copy hotel list" copies plain lines for booking, from the route and the departure as they are now:

    Castles & Crescents
    The Pulteney Lodge, Bath: Mon 10 May 2027 to Thu 13 May 2027, 3 nights
    The Harbour Arms, Conwy: Thu 13 May 2027 to Sun 16 May 2027, 3 nights
    The Mortimer Inn, Ludlow: Sun 16 May 2027 to Mon 17 May 2027, 1 night
    7 nights in all

Hotels are told apart by name and town. Each is spelled as on its first night on the route, without any spaces at either end. A blank town is left out, and days that are set aside don't count. A hotel that we come back to, after a night at another or at none, has a line for each stay, so that the nights in between aren't booked. The menu item is disabled while no day on the route has a hotel.

### Tours from an earlier release

- Such a tour keeps the links that it has, even one that would now be guessed otherwise. Unlink such a phrase and link it again. What you unlinked stays unlinked.
- Each count takes in its apostrophe. Each weekday takes in its date and keeps its link, unless the date shows that another day was meant.
- Its phrases count as having been true.
- It doesn't say which links you picked, so one of those is let go if you type its sight out of the sentence. Nor does it know of the sights that were taken off it.
- Its watched words count as read when it's first opened. A spare day's are read against the route that it's not on, so when it's put back, its counts are due, and so are other days' sights that it names.
- A name that was due because you listed it afterward stays due until you read it. One that's only found now, across a line break, may be due too.
- Going back loses things. An earlier release drops what you've read, and can't open a tour that has a linked date, "third day" or "next three nights".

## The code

    stet prove             # proves the rules
    stet test              # runs the tests
    stet test --scripts    # also checks pictures of the page (needs Python 3)

These paths are under site/src.

- rules/ has the tour, the judge of phrases, the watches, the hotel list, and a file for each kind of edit.
- english/ reads prose, links it, finds words to watch, and writes phrases and explanations. Start at linking.stet, or at typing.stet for what a key does. sentences.stet says where a sentence ends, tenses.stet decides what's in the past tense, and verb_forms.stet is where to add a verb.
- page/ has the state and the views, each with its styles and tests beside it.
- helpers/ has all that the tests share. The tests at the top of site/src follow whole sentences through reshuffles, without the page.

What the proofs are held to is written out by itself, and repeats the code on purpose, so don't merge the two. What makes a phrase true is in rules/truth.stet, what its words say in english/phrasebook.stet, what's still to come in rules/warnings.stet, what needs rereading in rules/watch.stet, and which weekdays rule 6 holds in english/pins.stet.

The page uses Stet's look, extra/sortable, extra/data_table, extra/undo, uploads, icons, and the widgets for dialogs, menus, comboboxes, toasts, tooltips and shortcuts. It leaves extra/diff_view, which compares two whole texts, since a rewrite here is already known exactly and has to stay clickable in its paragraph. It leaves extra/panes and the tabs too, since the margin has to scroll with its day, and the route has to be in view beside both.
