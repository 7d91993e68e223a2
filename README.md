# Itinerary That Survives Reshuffling

A tour brochure editor that keeps phrases like "tomorrow", "our second night" and "we return to" true when days are added, dropped or reordered. It runs in the browser, with no server. It's written in Stet, whose pages are experimental, and has only been tried in Chromium.

    stet run --watch    # serves it at http://127.0.0.1:8080 (needs Node 22.15 or later)
    stet prove          # proves the rules
    stet test           # runs the tests, and with --scripts checks pictures of the page (needs Python 3)
    stet release        # writes the site to site/dist

## Using it

- **Reshuffle.** Drag a day along the route, set it aside for another season, or change the departure. While you hold a day, the threads and badges beside the route show what dropping it would do.
- **Read the margin.** Rewritten phrases are yellow, and are listed with their old words. What needs you is red, with the reason. Words to reread are blue, with what changed. The counts in the top bar lead to each in turn.
- **Write.** Edit a day, list its towns, visits and hotel, and type ordinary prose. Phrases are linked as you type. Click one to see what it follows, link it to something else, or unlink it.
- **Take it away.** The Tour menu copies the text or the hotel list, prints the brochure, and saves or opens a file. Flags and words to reread stay marked in a copy of the text and in a printout. The browser keeps one tour, saved at every change.

| You write | It follows | After a reshuffle |
|-|-|-|
| the castle we saw **yesterday** | the visit to Conwy Castle | three days ago, or a flag if that now lies ahead |
| **tomorrow** we see the castle and the garden | both visits | in two days, or a flag if they're no longer on one day |
| **tomorrow morning** | the visit that's named, or else that day | on Thursday morning |
| on **Friday**, on **day 4** | the same | on Sunday, on day 6 |
| the **Wednesday market** | this day's weekday | a flag, since the market won't move |
| open **Monday** to **Saturday** | the same as any weekday | a flag, and never a rewrite |
| on **Friday 14 May** | the visit that's named, or else the day with that date | a flag that gives the day's date, and never a rewrite |
| on **Monday** morning, 10 May | the same as any weekday | a flag, and never a rewrite |
| **having seen** Stonehenge | that visit | a flag if it's no longer behind us |
| **our last night in Bath** | the nights in Bath | our second night in Bath |
| **our first of three nights** | the nights in this town | our first of two nights, our only night here |
| **three nights**, an **eight-day tour** | the stay, the tour | two nights, a seven-day tour |
| where we spend **three nights**, **seven nights away** | the stay, the tour's overnight stops | two nights, six nights away |
| **the next three nights** | tonight and the rest of this stay in the town | the next two nights, the night |
| **our third day**, **our final day** | the day's place on the route | our second day, our eighth day |
| **our last full day** | all days but the tour's first and last | our sixth full day, or a flag if it isn't one |
| **our first full day in Bath** | the days that both wake and sleep in Bath | our second full day in Bath, or a flag if it isn't one |
| for **three nights'** dinner | the stay | one night's dinner, with your kind of apostrophe |
| we **return to Bath**, or **to our hotel** | whether we've been there | we arrive in Bath |
| we **leave Bath** | where we woke | a flag if that's somewhere else |

It reads English, by patterns. **Words with no underline aren't checked,** though some are watched, as the next section says. That includes a date with no weekday, such as "12 May", any town or sight that no day lists, and a town or hotel that runs on into a word with a capital, as in "OUR LAST NIGHT IN BATH IS FREE". So that it isn't rewritten, there's no link in "on five nights of the tour", "a one-day trip", "a memorable last night" or "built in three days" either. What a phrase is about is a guess from its sentence, so look at the links in prose that you paste in.

A day's title isn't checked, nor is a look back with no time and an unknown verb, such as "we went to the gorge". A phrase that's wrongly taken for a look back, as in "The castle can be seen on Friday", has to be reworded or unlinked, since "Link to" never turns a look back around.

### Line breaks

One line break, with any spaces beside it, counts as a space in every check, and a blank line ends a sentence. **So a line with no full stop runs on into the next.** Put a full stop or a blank line after a heading or an item in a list. A word that ends in a hyphen runs on too, over a break or a space, so "eight-day" can be split there.

Your breaks stay as you typed them, though a rewrite may drop one inside its own words. Breaking a sentence's lines elsewhere keeps its links and flags.

### The past tense

A weekday looks back when its own verb comes after "we" or "you" and is in the past tense, whether its sight is listed first, later or never. So do a date and "day 4". Its own verb is the last before it in its clause, or else the one that it leads up to, as in "On Monday, after tea, we left", or else the one that its clause leaves out, as in "we saw the hills and the sea on Monday". The past tense in "On Friday we return to the inn we loved" is another verb's.

These verbs are known as past:

- Any that ends in *-ed*, except *bed, embed, shed, shred, sled* and *wed*. Of those that end in *-eed*, only *agreed, disagreed, freed* and *guaranteed*.
- *ate, awoke, became, began, blew, bought, broke, brought, built, came, caught, chose, did, drank, drew, drove, dug, fell, felt, flew, forgot, found, gave, got, grew, had, heard, held, hung, kept, knew, learnt, left, lit, lost, made, met, paid, ran, rang, rode, rose, said, sang, sank, sat, saw, sent, shone, slept, sought, spent, spoke, stood, strode, struck, swam, swept, taught, thought, threw, told, took, was, went, were, woke, won, wore, wound* and *wrote*, and *didn't, hadn't, wasn't* and *weren't*.
- After "have", only the verbs of having seen: *seen, visited, toured, explored, admired, passed, climbed, glimpsed, walked, enjoyed, discovered* and *photographed*. "We have booked dinner on Friday" looks ahead.

**A weekday with any other verb is taken for a day to come, if there's one that fits.** That includes "we set off on Monday", since *set* and *put* look the same in both tenses, and "it rained on Monday", which has no "we" or "you". Nor does the verb count in "we booked for Friday". But *was, were, seen* or *visited* makes a look back whatever its subject is.

A day's own weekday follows that day, even in "On Wednesday we stopped for tea". Only *was, were, we saw, we rode* and the verbs of having seen make it a look back.

### Last night

"Last night" means yesterday's only in "last night's", or when its own verb is in the past tense, whatever that verb's subject is. Otherwise it's never rewritten, and is watched like any other count, as in "Dinner and last night in Bath". "Our last night" and the other ranks are linked as ranks. Nor is it ever yesterday's straight after a word such as "the" or "their", before "of", or in "third and last night".

**The tense is all that it goes by.** So "We had a memorable last night" is taken for yesterday's and may be rewritten, unless you unlink it. And "It beats the play last night" is only watched, as is a sentence whose past tense isn't recognized.

### Rewording in place

When your typing takes out the sight that a time follows, the time is linked as if you'd written that sentence afresh. The sight is out once its sentence no longer names it, or gives it another time. Two links still stay:

- One that you picked in "Link to", unless it looked ahead and you've put it in the past tense.
- A look back where you change only the sight's name, as from "the castle" to "the fortress". **That new name is taken to mean the same sight,** even if it's "the sea", until you take it out in turn. Words that have a verb, or that name another sight which a day lists or has listed, aren't a new name.

A weekday that you held or set free stays so. An earlier release didn't save which links you picked, so one of those is let go if you type its sight out of the sentence.

### Words to reread

The page watches two things that it doesn't understand, in the text of days on the route. It never rewrites them. They look like plain text until they're due to be reread.

| It watches | Which is | It's due while this differs from when you last read it |
|-|-|-|
| a count that's no part of a linked phrase | *day, night, morning, afternoon* or *evening*, or a plural, where one of the two words before it is a number, a rank, *last, final, next, previous, following* or *only* | the route: which days, their order, and each day's town and hotel for the night, but not the departure |
| a sight that no link answers for | the full name of one that any day lists or has listed | whether it's today's, or else behind us, or else ahead, or else off the route |

You've read watched words when you type them, type in their sentence, or press "Still true" in their note. Typing in another sentence, accepting a rewrite or an offer, setting their day aside and reopening the tour aren't reading. "Not about the tour" stops watching those words for good, and words that you unlinked aren't watched. Both buttons can be undone. In a tour from an earlier release, watched words count as read when it's first opened.

When you add a sight that no day has ever listed, you've read its name in that day's own text. On other days it's due, since it was off the route when you read it there. Adding a sight that any day lists or has listed, even a spare or deleted day, isn't reading.

The top bar doesn't say "Nothing to check" while any are due. Their days have a badge on the route, and in a copy of the text each is followed by "[REREAD]".

**Titles, and wording outside these forms, are neither checked nor watched.** So nothing tells you when "a week away", "halfway through" or "the castle" goes stale.

### Counts of days and nights

A day is taken for today, unless its words are true of another day and the sentence points there, as in "on our last day we see Oxford". "Our first full day" with no town always counts the whole tour. Days in any other place aren't linked, so "our second day in Bath", "our last full day here" and "our first day trip" are only watched.

"The next three nights" may name a town or a hotel, and then counts that stay. "The night" stays linked when the page wrote it, but isn't linked when you type it, or by "Link again". "Where we spend three nights" is of the town or hotel that's named just before it, or else of that night's town. There's no link in "Conwy is two nights away" or "two nights away from Bath".

### Words that have never been true

The page can't tell a wrong guess from stale prose, so only words that have been true are rewritten. A phrase that's untrue when it's linked, such as "a two-day tour of Snowdonia", keeps your words and is flagged. Where it would have been rewritten, its note shows the new words, with a button that puts them in. Once it's true, by that button, a new link or a change to the tour, the flag goes, and from then on it's rewritten like any other. Phrases in tours that were saved by an earlier release count as having been true.

**A wrong guess that happens to be true is still followed.** If your tour is ever two days long, even for one step, "a two-day tour of Snowdonia" grows with it from then on. So unlink a phrase that isn't about the tour.

### Lists of sights

When the sight that a time follows is in a list, joined by commas or "and", the time is flagged unless that day visits every sight in the list. That holds looking ahead or back, and the reason names a sight that's elsewhere or gone. Things that no day ever listed don't count, nor do sights outside the list, as in "the castle, far younger than Stonehenge".

A list ends at a new verb or another time, so the second sight isn't checked in "tomorrow we see the castle and visit the garden" or "we see the castle on Friday, and the garden too". Nor is it without its "the", as in "the castle and gardens" or "the castle and lovely Bodnant Garden". A day's own weekday follows the day and not a sight, so it has no list. A tour doesn't know of the sights that an earlier release took off it.

### Markets and opening days

A weekday that you typed is never rewritten if its sentence has any of the words *market, markets, open, opens, opening, closed, closes* or *shut*. "Market town" and "market towns" don't count. Where another weekday would be rewritten, this one is flagged, for you to reword or unlink. "Closed on Monday" has no link at all. The common feast days, such as "Shrove Tuesday", are held in the same way.

The rule goes by those words alone. So "On Friday we cross open moorland" is flagged though it's only a plan, and "The ferry only sails on Friday" is still rewritten, unless you pick "This only happens on a Friday" from its menu. A sentence runs on past the full stops in "9.30" and "Dr. Johnson", and past any that's followed by a small letter or a digit. A capital after "5 p.m." or "Aug." begins a new one, unless it's a weekday's or a title's.

### Dates

A weekday and the date straight after it are one phrase: "Monday 10 May", "Monday 10th May", "Monday the 10th of May", "Monday May 10" or "Monday May 10th", with or without a comma after the weekday and a year at the end, or "Monday the 10th". The month may be cut to three letters. Near misses such as "Monday 10th" and "Monday, Sept. 6, 2027" are read too.

The phrase is true when every part that's written agrees with its day, however far away that is. Otherwise it's flagged. It's never rewritten, since the date may be a festival's.

Any other weekday that you typed is held, just as a market day is, if its sentence has a date: a day's number in digits with a month's name ("10 May", "10th of May", "May 10"), or two numbers joined by a slash. So "Monday morning, 10 May" is flagged when its day is no longer a Monday. That goes by the form alone, so "24/7" and "we march 10 miles" hold a weekday too.

Other forms aren't read as dates, so the weekday may be rewritten in "Monday the tenth of May" or "Monday 10.5.27". A date itself is only checked straight after its weekday. So "Monday morning, 10 May" isn't flagged a whole week later, and "Tomorrow, 11 May, we rest" or "tomorrow morning (11 May)" may get new words beside the old date.

### The hotel list

"Copy hotel list" copies plain lines for booking, from the route and the departure as they are now:

    Castles & Crescents
    The Pulteney Lodge, Bath: Mon 10 May 2027 to Thu 13 May 2027, 3 nights
    The Harbour Arms, Conwy: Thu 13 May 2027 to Sun 16 May 2027, 3 nights
    The Mortimer Inn, Ludlow: Sun 16 May 2027 to Mon 17 May 2027, 1 night
    7 nights in all

Hotels are told apart by name and town, ignoring case and accents. Each is spelled as on its first night on the route, without any spaces at either end. A blank town is left out, and days that are set aside don't count. A hotel that we come back to, after a night at another or at none, has a line for each stay, in the order of the route, so that the nights in between aren't booked.

Flags and words to reread neither appear in the list nor stop it. Copying changes nothing in the tour, and adds no step to undo. The menu item is disabled while no day on the route has a hotel.

## The rules

These are proved, for any tour and any order of days.

**The proofs take each link as it was guessed.** Finding a phrase, and guessing what it's about and whether it looks back or ahead, is only tested. With a wrong guess, the page can leave a false sentence unflagged, or rewrite a true one into a false one, and still keep every rule here. REVIEWS.md has ordinary sentences where it does. So read the rewrites, and click a phrase to see what it follows.

1. **Every linked phrase is true of what it's linked to, or is flagged.** A flagged phrase keeps your words. A phrase that's true of all that it's linked to is left alone. One that only needs a new count or weekday is rewritten, with these exceptions, which are flagged:
    - a weekday that's held still, as in "Sunday lunch", or is a week or more away
    - the phrases in rules 6, 7, 10 and 11
2. **A rewrite is true of what the phrase is linked to:** it has the right count, rank, weekday or verb. It answers the same question as before, and changes no other text.
3. **A phrase that's linked as a look back is flagged, and never rewritten, once its day or sight lies ahead.** If it's linked to a sight, it's flagged unless an earlier day visits that sight. A look back that was taken for a look ahead has no such protection.
    - The flag stays when you accept new words, add a day, hold a weekday or set it free, or reopen the tour. It also stays when the page links other words or finds the day for a date.
    - "Link to" leaves it a look back, and only moves it to something that's behind us.
    - Typing before or after a phrase keeps its link, so long as the phrase is still guessed to mean the same, and either you picked the link or its sight isn't found to have been taken out. A look back that was guessed also keeps its link when its sight is found to have only been renamed. If you delete one of two like passages, the one that's left may get the first one's link.
4. **Nights counted across all hotels equal the tour's overnight stops.** Each overnight stop is in exactly one booking, at its own hotel. Nights in a row at one hotel are one booking, and the bookings are in the order of the route.
    - The copied hotel list ends with the number of overnight stops. Copying it never saves the tour or adds a step to undo.
5. **A day that has a "Starts in" is flagged just when the day before ended somewhere else,** or for day 1, when the tour sets out from somewhere else. A missing hotel between two days is flagged too, and so is a hotel on the last day.
6. **A weekday that you typed isn't changed if a date or one of the eight market words is found in its sentence,** and no new one is offered. Nor is any phrase turned into a weekday when a date is found straight after it. It can still get other words, as in "In two days, 14 May".
7. **A weekday that's linked with its date is never rewritten,** and is flagged unless every written part agrees with its day on the calendar.
8. **Links never change the text.** Typing saves just what was typed, and accepting a rewrite saves just what was shown. Making, moving or removing a link leaves every day's saved text as it was, and so does opening a tour. Finding new links keeps the old ones, and doesn't touch what you unlinked.
9. **A day that's moved lands where it's put.** The others keep their order, and none is lost, repeated or changed. Editing or deleting a day changes no other day's details or saved text. A new day goes last, unless it's an extra night before the journey home. Each day's weekday agrees with the calendar.
10. **Only a phrase that's marked as having been true is rewritten.** Any other is flagged instead, with an offer of words that meet rule 2, and taking the offer saves just those. Linking a day gives the mark to each phrase that's true at that moment, and to no other. That the page links after every step, and that the mark lasts through typing and saving, is only tested.
11. **A time that's given for a list of sights is flagged, and keeps its words, unless its day visits them all.** The tour remembers a sight after you take it off a day or delete that day. Finding the list in the sentence is only tested.
12. **Watched words are due just when what they watch has changed since they last counted as read.** The exceptions are words that are "Not about the tour", and a name that a link answers for, even if that link was made after you read it. While any are due, the tour doesn't count as having "Nothing to check".
    - Accepting new words doesn't count as reading. Nor does linking, for watched words that it finds again.
    - When linking first finds a sight's name in a day's text, the name counts as read if that day lists the sight. Otherwise it's due while the sight is on the route. It's only tested that this happens just when a sight is first listed.
    - "Still true" and "Not about the tour" each stop those words being due, and affect no others.
13. **Watching never changes the text.** That holds for finding words to watch, for both buttons, and for marking the words in their paragraph.

The proofs cover a phrase's own words and not the rest of its sentence, and say nothing of a call that panics. What they're proved against is written out by itself: what makes a phrase true in rules/truth.stet, what its words say in english/phrasebook.stet, what's still to come in rules/warnings.stet, what needs rereading in rules/watch.stet, and which weekdays rule 6 holds in english/pins.stet.

These are only tested:

- The guesses behind the links, as said above. Random runs of edits check six looks back against the words that a guest would read.
- Finding a time's own verb and its tense, and what "last night" means. Many shapes of sentence are checked against the route after random reshuffles, and so is an opening time with and without its comma.
- Finding that a sight was typed out or renamed, and that a picked link outlasts its sight. Reworded sentences are compared with the same words written afresh.
- Finding words to watch, finding them again after a rewrite, which link answers for a name, and which typing counts as reading. Words that are missed are outside rule 12. Random runs of edits check two counts and three sights against a plain model.
- The copied hotel list's lines, with their names, dates and nights. The lists of random routes are read back, and have to book each night once, at its own hotel. No test has the browser refuse a copy.
- Splitting text into words and sentences, and reading dates. Rule 6 takes those as they're found. Sentences with random line breaks are compared with the same on one line.
- How a rewrite sits in its sentence: its capitals, its apostrophe and any "on" or "here". Each kind is read back from its sentence, before and after it's accepted.
- That a sentence keeps its links when it's cut and pasted or its lines are broken elsewhere, and that a phrase which you unlinked, held or set free stays so as you type around it.
- Reading a saved tour's JSON, and what the dates and counts of an earlier release become.
- Comparing names, which ignores case and accents.
- That the page calls these rules, and all that it draws, saves, undoes, copies and prints. A flag's note is tested to be visible, on the screen and in print. A script in test/ finds a flagged phrase's red wash and wavy line, and the blue wash of words to reread, in pictures of the page: light, dark, printed and being edited.

That no two days share an id is proved of every change, and checked at run time when a tour is opened.

## Where the brief is silent

- A look *ahead* at something that's now behind is flagged too, since its tense is just as wrong.
- "Our second night in Bath" counts every night in Bath, even over two stays. "Three nights in Bath" is the length of one unbroken stay. With no town, "our second night" counts the whole tour, unless it's only true of the town when it's typed.
- "Our only night here" keeps its "here" if you accept it and the stay grows again. It isn't added where "here" or "there" comes next, nor to a possessive, so "our first of three nights' stay" becomes "our only night's stay". It's "here" even when it's said on another day.
- A night is taken for tonight's, unless its words are true of another night and the sentence points there, as in "on our last night we dine out" or "the pub we enjoyed on our first night".
- A weekday with no date that's a week or more away is flagged, since a reader would take it for the nearer one. So is "next Monday" on a Monday.
- A date that agrees with its day is still flagged if it looks back at a day that's no longer behind us, since rule 3 comes first. It looks back if it's in the past tense, or was written about an earlier day. A date that looks ahead is true from either side.
- A time that opens its sentence follows the same thing with or without a comma after it. It also reaches past an aside to its own verb, as in "Tomorrow, after lunch, we visit Conwy Castle". A comma after any other time still parts it from a sight, unless that sight is on the day that it gives, so "After lunch tomorrow, we visit Conwy Castle" follows the next day, and the castle is only watched.
- In "the castle we saw yesterday", the time follows the castle, even if the sentence also names a visit that really was yesterday.
- In "the castle we saw" or "we saw the castle", the verb is flagged if the castle is still to come and nothing else in the sentence is flagged for it. That's so even if the sentence's time is linked to something else.
- In "we saw the baths, the abbey and the castle", each sight is followed, and flagged if it's still to come.
- A time that's written before its sight is listed follows that sight once it is, unless its day is set aside just then, or it's already flagged for the day that it followed. It has to be true of the sight before it's rewritten, so the brochure reads the same whichever came first.
- "Link to" only offers a look back the earlier days. Unlinking a phrase and linking it again guesses it afresh, from the route as it is now, and forgets that it was ever true. A phrase that has been true is rewritten to suit what you pick in "Link to".
- Words aren't made true by a day that you're still holding, or by a town or hotel that's half typed. Undoing the step that made them true brings back their flag.
- A date that no day has is flagged until a new departure or a longer route gives it one, and follows that day from then on.
- "Today is Friday 14 May" is about this day, whichever day has that date.
- "Until tomorrow, 11 May" is flagged where it would have become "until Wednesday, 11 May".
- A day with a blank hotel has no overnight stop, and one with a blank "Starts in" can start anywhere.
- Your own words are kept behind a rewrite, and come back with the old order. Accepting a rewrite, or typing in that day's text, makes the new words yours. So "tomorrow morning" can become "on Thursday morning" in a sentence about markets, and once that's yours, it's treated as if you had typed it.
- The mark after "three nights" is an apostrophe if a word follows it, unless it's the only mark that could close a quotation in its sentence.
- When a tour from an earlier release is opened, each count takes in its apostrophe. Each weekday takes in its date and keeps its link, unless the date shows that another day was meant. One that you unlinked stays unlinked. The earlier release can't open a tour that has a linked date.
- A count's two words may have a comma between them, but not the end of a sentence. Its number doesn't count if it's in a link or was unlinked. The last day's town is part of the route, though it has no night.
- A link answers for a sight's name in its own sentence, or in the one before if it says "it". If the link is taken away, the name goes by when you last read it.
- A new sentence that you type before, between or after others doesn't read them, and nor does cutting and pasting one whole. Words that are "Not about the tour" are watched again if you type over them.
- A sight isn't new if it differs from a listed one only in case, accents, punctuation or a leading "The". A name that an earlier release made due, because you listed it afterward, stays due until you read it.
- A spare day in a tour from an earlier release is read against the route that it's not on. So when it's put back, its counts are due, and so are other days' sights that it names.
- Each watched count keeps a copy of the route, so a 60-day tour with two on each day saves about half a megabyte. The earlier release drops what you've read, and can't open a tour that has a linked "third day" or "next three nights".
- A tour from an earlier release keeps the links that it has, even one that would now be guessed otherwise. Unlink such a phrase and link it again. A sight's name that's only found now, across a line break, may be due to be reread.
- A departure is in the years 2000 to 2999.

## The code

- site/src/rules has the tour, the judge of phrases, the watches, the edits to links and the hotel list.
- site/src/english reads prose, links it, finds words to watch, and writes phrases and explanations.
- site/src/page has the state and the views, each with its styles and tests beside it.

The page uses Stet's look, extra/sortable, extra/data_table, extra/undo, uploads, icons, and the widgets for dialogs, menus, comboboxes, toasts, tooltips and shortcuts. It leaves extra/diff_view, which compares two whole texts, since a rewrite here is already known exactly and has to stay clickable in its paragraph. It leaves extra/panes and the tabs too, since the margin has to scroll with its day, and the route has to be in view beside both.
