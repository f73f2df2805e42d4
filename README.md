# The Race That Named Years

This page is for friends who enjoy horoscopes. You run an animal race across a river, and it becomes a zodiac that you can read for them.

You choose one of twelve animals, and in each of six stretches of water you choose whom to ride, help or abandon. The other eleven do the same, and they remember how they were treated. The finishing order sets a cycle of years, and each animal's conduct becomes the character of its year.

Give the almanac two birth years, and it says how those people will get along, citing verses from the race. Press a verse to see that moment again. You can also enter a whole party once, and every race will read them all and say who sits where.

## Running it

The page is written in Stet, whose pages are experimental. It needs Node 22.15 or later to build, and has only been tried in Chromium.

    stet run --watch    # serves it at http://127.0.0.1:8080
    stet test --scripts # runs the tests, and checks the built site in Chromium
    stet prove          # proves the claims
    stet release        # writes the site to site/dist, which works in any folder

While it's being served, open this link. It holds a race that was run as the Fox, and asks about Ana, born in 1990, and Bo, born in 1989.

    http://127.0.0.1:8080/?race=2027-fox-18-abandon.boar-swim-rescue.duck-push.boar-rescue.frog-ride.boar#year1=1990&name1=Ana&year2=1989&name2=Bo

Ana is a Fox and Bo is a Boar. The almanac gives them four moons out of five, and says:

> **Broken and Mended**
>
> There will be one terrible quarrel. Then Bo will turn up with soup, Ana will open the door, and it will be better than before.

It cites four verses, of which the first is "The Fox looked the Boar in the eye, there in the mud, and swam on." Press "Run a new race" to make a zodiac of your own.

## What is proved

The proofs are about the answers that the page works out. They don't rule out stopping with an error, except in working out a character, a verdict, a pair's reading, the wheel's threads or a seating.

- **Each animal owns exactly one year in any twelve.** Two years have the same animal just when they're a multiple of twelve apart. The years follow the order of landing. Whoever got further lands first, a rider follows its carrier, and no other tie goes to the heavier swimmer.
- **No animal ever carries more than it can bear,** and nobody rides a rider.
- **The chronicle is what happened.** The river changes only by its verses. An animal that's said to have boarded, been thrown off, been caught or been freed really was, and none of that happens to an animal that the verse doesn't name. A rider that gets off for a rescue or a new mount is recorded as leaving the back that it was really on.
- **Only you choose your animal's deeds.** Your move is the next verse, and the verses before it stand. In the rest of that stretch, your animal begins no deed and isn't taken aboard, though rivals can do things to it.
- **A move is refused in just three cases:** the race is over, the river doesn't permit it, or you ask to share a ride with a rival that you've betrayed and not been kind to since.
- **Rivals remember.** A rival never wants to begin a ride if either of the two has a grudge against the other. It always wants to rescue a friend, if it can, and never wants to rescue anyone else who has betrayed twice. A friend is an animal whose last deed to it was a kindness.
- **All of an animal's conduct becomes its character.** Each animal has at least one trait, no trait is named twice, and a trait has exactly the verses that show it. Every deed that the animal did, or had done to it, is under one of its traits. It's loyal or faithless only if the other's last deed to it was a kindness, and forgiving or vengeful only if that was a wrong.
- **A trait is quoted with all of its verses,** in order. For those four traits, the deed that each verse answered is quoted too. Nothing else is.
- **Every verdict rests on this race.** Two animals that had to do with each other are judged by all the deeds between them. Two that didn't are judged by how each last stood with a third that both met, or by how they landed if there's no such animal. Two people with the same animal are shown its landing. In each case the verdict fits what happened, including who did what to whom.
- **Any two birth years get a verdict,** which is the same whichever is typed first. Each person gets their own animal's part in it.
- **Moons and threads follow how a pair parted.** Two whose last deed was a betrayal get one or two moons and a bitter thread on the wheel. Two whose last deed was a kindness get a warm thread and four moons, or five if each helped the other and neither did a wrong. Two that never met get from two to four moons, and no thread.
- **A party is read as its pairs would be.** A guest's animal and a pair's moons are those of "Read for two", and a guest's trait is one that their animal earned in this race.
- **Birth years and guests are taken just when [the rules](#the-rules) allow.** That holds for adding a guest, correcting one, bringing one back to their place, and making a party from a link's people. A refusal changes nothing, and a change to one guest leaves the others as they were, in their order.
- **The best seating is always found,** ties included, and each guest gets the trait that the rules give them.
- **Your party is replaced only after a yes,** or after a check for guests that found none. This is proved of the one step that replaces it.
- **The newest twelve races of each kind stay on your list,** in their order.
- **Spreading a pack in the picture keeps the swimmers in order,** and leaves room between each and the sixth behind it.

site/src/rules/evidence.stet says what counts as a kindness, a wrong, or grounds for a trait or a verdict. The proofs can't tell whether those definitions are the right ones.

Three things are checked on every call instead: that each verse is possible, that a move was allowed, and that a trait which answers a deed has one to quote.

## What is only tested

Everything else is only tested, including how the page words, pictures and saves its answers, and how it writes and reads links.

- **The course of a race is tested.** That covers what the river permits apart from weight, what each deed gains, where animals are caught, the six stretches and the race's year. It also covers which rivals get a turn, since a friend may not, and that their random choices follow what they want. In random races, every move on offer has to bring the lengths that it promised, unless a rival interferes.
- **Choices among true things are tested.** Those are which trait is the strongest, which third animal is chosen when several would do, which deeds are offered first, and the exact moons within the ranges above.
- **The words are compared with known ones.** Each kind of verse is compared whole, or for scenery by a phrase, and each kind of reading is checked for who gets which part. In random races, every rider that leaves a back is said to, and your animal is never said to make room. No test can tell whether the horoscopes suit their traits.
- **The screens are read back for a few fixed races and parties.** They have to show the answers that were worked out, and the reason for each refusal. A citation has to open its own verse, and a button has to make the move that it names. Names are also tried at random, and so are the seats in words.
- **Layout, colors and speed are measured in Chromium,** for a few fixed cases. That covers whatever the rules say is in sight or whole, that no name covers a face or another name at a phone's table, and that a party of twelve is quick. In random races, each swimmer has to have water of its own whenever there's a move to choose.
- **Saving is tested, with two tabs and with full storage.** That covers the check for guests before a party is replaced, that nothing else overwrites yours, whom a correction's form remembers, and which removal is on offer and for how long. Random steps check that a change which fails leaves no trace. Telling which races are finished, and mixing the two kinds in one list, are tested too.

## The rules

### The race

- An animal swims three lengths more in the water that it loves, and three fewer in the water that it dreads. A rider goes at its carrier's pace, and every two stone aboard, or part of two, cost a length.
- You can ride, carry or push an animal within five lengths. A cry for help is heard at any distance. An animal that nobody frees loses four lengths, and so do its riders.
- The Rapids and the Whirlpool catch you unless you're riding. After two betrayals, only your friends will rescue you.
- A rider gets off to make a rescue or to change mounts. Your buttons say so first, and the verse names the animal that it left. Getting off like that is no deed between the two.
- A rival may ride you unasked, and that counts as your kindness. No verse says that you agreed to a rider that you didn't choose to carry.
- An animal goes by the last thing that the other did to it, so a wrong stands until the other is kind, even once it's been forgiven or avenged. Bearing an animal makes up for betraying it, whichever of the two began the ride.
- A rival won't share a ride with an animal whose last deed to it was a betrayal. You may ride or carry an animal that betrayed you, as long as it has no grudge against you.
- A rival that has had a part in a deed, on either side, begins no other in that stretch. So an animal that you've just helped can't rescue you until the next.
- The lengths on a button are what that move gains over keeping on, if no rival interferes and nobody frees you or your carrier.
- A rider lands just after its carrier, and any other tie goes to the smaller swimmer. The winner names the calendar year in which the race was started (by UTC), and the runner-up names the next. Years are written with four digits.
- While you're choosing a move, on a phone or anything wider, every animal's eyes are in sight, and each place number, "You" and "Help!" is whole and beside its own animal. Whoever is ahead is pictured ahead, but a tight pack is spread out, so the gaps aren't always to scale.

### Birth years and names

- A birth year is exactly four digits, from 1000 to 9999, and spaces around it are ignored. Anything else, such as 199 or 01990, is refused in every form and link.
- A guest's name has one to thirty characters once trimmed, and an emoji or an accented letter counts as one. A name of invisible characters, such as a zero-width space, is taken.
- No two guests have exactly the same name. Names are compared as typed, so "Ana" and "ana" may both come, and so may two encodings of "José".
- Every name is shown with the capitals and small letters that you typed, even at the start of a heading. In "Read for two", a person with no name is "the Boar of 1989", or "The Boar of 1989" to begin a heading.

### Changing your party

- Guests are added, corrected and removed on the first screen, or in the almanac's chapter "The party". A race needs none, and there are twelve at most, in the order added. A refusal says why, keeps what you typed, and leaves the party as it was.
- The browser saves one party for all races. Each change is made to the party as it's saved at that moment, so two tabs keep each other's changes, unless they save within a few milliseconds. A change that can't be saved is shown with a notice, and is lost on a reload unless a later save works.
- A correction is taken just when what's typed is allowed, and some guest has both the name and the year that the form opened with, even a newcomer. That guest keeps their place. If there's no such guest, as when two tabs correct the same one, the form says that they've been changed or removed in another tab.
- After a removal, a line over the guest list names that guest and offers "Undo". They come back with the name and year that they had, after as many guests as were before them, or last if there are now fewer. Several removals are undone one at a time, latest first.
- "Undo" is refused, with the reason, just when it would make thirteen guests or two with one name. The offer then stands, and has a "Skip" until an "Undo" works or you leave the list. "Skip" leaves out the guest who's named, and goes on to the removal before.
- The offer belongs to the tab where the guest was removed, and has no time limit. It outlasts other changes, chapters and races, and is hidden while a link's party is on show. It ends on a reload, on opening a link to another race, and when your party is replaced in any tab.

### Reading a party

- Each guest gets their animal's strongest trait that no earlier guest of any animal got, or its strongest if none is left.
- Every pair is shown with its moons. Pressing one opens those two in "Read for two", where typing changes no guest. Going straight back to "The party" puts that pair in sight, and coming to it any other way doesn't.
- Three or more guests sit at a round table, each in one seat, with the first at the top. The seating is the one whose worst pair of neighbors has the most moons, and among those, the most moons in all. If seatings still tie, the first seat clockwise where they differ goes to the guest who was added earlier. Neighbors with two moons or fewer are named under the table.
- A name may be shortened on the table, so the seats are also given in words just under it, clockwise from the top. They name every guest once, whole and as typed, need no tap or hover, and follow each change at once.

### Links and saved races

- The address holds the whole race, so a reload loses no move. A link always gives the same events, verse numbers, years, traits and verdicts, though the wording may change.
- The page puts names and birth years only after a link's `#`, which a browser doesn't send to the site's host, and package.stet bars it from making requests. "Copy link" names nobody, a link to a reading names only its two, and a link to a party names every guest, as in `#guest=Ana-1990&guest=Bo-1989`.
- A link with a reading's two people in its query opens too. If there's anyone after its `#`, nothing is taken from the query.
- A link to a reading opens with its moons, title and forecast in sight, and a link to a party opens with "The party" in sight, even in a tab that already shows that race. What's typed in "Read for two" doesn't outlast a reload.
- A link's party can't be edited, and opening it never changes yours. Its guests stay in the address, through a reload, until you keep them or press "Show my party". If the form would refuse any of them, a thirteenth included, the party is damaged, and can't be shown or kept.
- "Keep this party" replaces your party with the link's, asking first if you have any guests. If it can't be saved, because storage is full or blocked, it says so and changes nothing in any tab, and the link's party stays on show so that you can try again.
- The browser saves your newest twelve finished races and your newest twelve unfinished ones, in one list, newest first. A race is finished from its last move, and an unfinished race never pushes a finished one off the list.

## The code

| In site/src | What it has |
|-|-|
| app.stet | This is the page, which shows the near bank, the crossing or the almanac. |
| rules/ | These are the race and the almanac, with no vars or views. Start with river.stet and race.stet, or for the party with party.stet and seating.stet. |
| words/ | These are the verses, horoscopes and readings, and what's said of a party. |
| art/ | These are the faces, the river, the wheel and the round table, all in SVG. |
| screens/ | These are the screens and their parts. The almanac is book.stet, and "Keep this party" is in link_notice.stet. |
| address.stet, shelf.stet | These hold the race that's in the address, and the saved races. |
| sharing.stet, opened_link.stet | The first writes links for friends, and the second reads the people in them. |
| guest_list.stet, removals.stet, on_show.stet | These hold the saved party, this tab's offers to undo, and whose party the almanac shows. |

Tests and style sheets are beside the code that they're for, and site/style.css has the styles that are shared. The page tests share any_tab.tests, known_race.tests and known_party.tests, in screens/. The scripts in site/test check the built site, and share site/test/helpers.

evidence.stet, the spec functions and the tests' slow models may look like copies of the code that they check. Keep them apart, or one slip would change both.

A link holds only a seed and the player's moves, so any change to the animals, the river or the rivals' instincts changes what old links show. The page tests pin two whole races, and will fail if that happens.

The page uses Stet's look, tabs, dialog, toasts, tooltips and icons. It leaves out data_table, since the guests and the pairs are short lists in a fixed order, and combobox's chips, since a guest has two fields and isn't picked from a list. "Undo" isn't a toast, since it has to go and come back with the guest list. A swimmer's name tag isn't a tooltip, since it moves with the swimmer and also shows while its verse is told.
