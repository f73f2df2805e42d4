# The Race That Named Years

Run an animal race across a river, and read the zodiac that it makes for your friends.

Choose one of twelve animals. In each of six stretches of water, choose whom to ride, help or abandon. The other eleven do the same, and they remember how they were treated. The finishing order sets a cycle of years, and each animal's conduct becomes the character of its year. Then give the almanac two birth years, and it says how those people will get along. Press any verse that it cites to see that moment of the race again. Or enter a whole party once, and every race reads them all and says who sits where.

    stet run --watch    # serves it at http://127.0.0.1:8080
    stet test --scripts # runs the tests, and checks the built site in Chromium
    stet prove          # proves the claims
    stet release        # writes the site to site/dist, which works in any folder

It's written in Stet, whose pages are experimental. It needs Node 22.15 or later to build, and has only been tried in Chromium.

## How it plays

- An animal swims three lengths more in the water that it loves, and three fewer in the water that it dreads. A rider goes at its carrier's pace, and every two stone aboard, or part of two, cost a length.
- You can ride, carry or push an animal within five lengths. A cry for help is heard at any distance, and an animal that nobody frees loses four lengths.
- The Rapids and the Whirlpool catch you unless you're riding. After two betrayals, only your friends will rescue you.
- A rider gets off to make a rescue or to change mounts. The verse says so and names the animal that it left, and your buttons say so first. Getting off like that is no deed between the two.
- If a carrier is caught and nobody frees it, its riders lose the four lengths too.
- A rival may ride you unasked, and that counts as your kindness. No verse says that you agreed to a rider that you didn't choose to carry.
- Bearing an animal makes up for betraying it, whichever of the two began the ride.
- The lengths on a button are what that move gains over keeping on, if no rival interferes. So they take it that nobody will free you or your carrier.
- A rival that has had a part in a deed, on either side, begins no other in that stretch. So an animal that you've just helped can't rescue you until the next.
- A rival won't share a ride with an animal whose last deed to it was a betrayal. You aren't bound by that: you may still choose to ride or carry an animal that betrayed you, as long as it has no grudge against you.
- An animal goes by the last thing that the other did to it. Its own deeds don't change that, so a wrong stands until the other is kind, even once it's been forgiven or avenged.
- A rider lands just after its carrier. Any other tie goes to the smaller swimmer.
- The winner names the year in which the race was started (by UTC), and the runner-up names the next. Years are calendar years, written with four digits.
- While you're choosing a move, on a phone or anything wider, every animal's eyes are in sight, and each place number, "You" and "Help!" is whole and beside its own animal. Whoever is ahead is drawn ahead, but a tight pack is spread out, so the gaps aren't always to scale.

## The party

- Guests are added, corrected and removed on the first screen, or in the almanac's chapter "The party". A race needs none. There are twelve at most, in the order added, and a corrected guest keeps their place.
- A birth year is exactly four digits, from 1000 to 9999, and spaces around it are ignored. Anything else, such as 199 or 01990, is refused in every form and link, even a link that used to open.
- A guest has a birth year, and a name of one to thirty characters once trimmed. Characters are counted as a reader sees them, so an emoji or an accented letter is one. A refusal says why, keeps what you typed, and leaves the party as it was.
- No two guests have exactly the same name. Names are compared as typed, so "Ana" and "ana" may both come, and so may two that look alike, such as two encodings of "José". A name of invisible characters, such as a zero-width space, is taken.
- Every name keeps the capitals and small letters that you typed, even at the start of a heading. In "Read for two", a person with no name is "the Boar of 1989", or "The Boar of 1989" to begin a heading.
- The browser keeps one party for all races. Each change is made to the party as it's saved at that moment, so two tabs keep each other's changes.
- A correction is taken only if the party still has a guest with both the name and the year that the form opened with. Otherwise it's refused, and says that the guest has been changed or removed in another tab. So when two tabs correct one guest, the second is refused. The limit is that a newcomer with the same name and year counts as the same guest.
- After a removal, a line over the guest list names that guest and offers "Undo", with no time limit. They come back with the name and year that they had, after as many guests as were before them, or last if there are now fewer. No other guest changes. Several removals are undone one at a time, latest first.
- The offer belongs to the tab where the guest was removed. It outlasts other changes to the party, chapters and races, and isn't shown with a party that came by link. A reload ends it, and so does opening a link to another race, which loads the page afresh. So does replacing your party by "Keep this party", in any tab.
- "Undo" is refused, with the reason, if it would make thirteen guests or two with one name. The offer stands, and gains a "Skip" until an "Undo" works or you leave the list. That leaves out the guest who's named, and goes on to the removal before. Without it, whoever you removed to make room would be the first to come back.
- Each guest gets their animal's strongest trait that no earlier guest got, whatever that guest's animal, or its strongest if none is left.
- Every pair is shown with its moons. Pressing one opens those two in "Read for two", where typing changes no guest. Going straight back to "The party" puts that pair in sight, and coming to it any other way doesn't.
- Three or more guests sit at a round table, with the first at the top. The seating is the one whose worst pair of neighbors has the most moons, and among those, the most moons in all. If seatings still tie, the first seat clockwise where they differ goes to the guest who was added earlier. Neighbors with two moons or fewer are named under the table.
- A name may be shortened on the table itself. So just under it, the seats are also given in words, clockwise from the top. They name every guest once, whole and exactly as typed, need no tap or hover, and follow each change at once.

## Links and saved races

- The address holds the whole race, so a reload loses no move and a link shows a friend the same almanac. An old link always gives the same events, verse numbers, years, traits and verdicts, though the wording may change.
- A link to a reading holds both names and both years after a `#`, which a browser doesn't send to the site's host. No link that the page makes has a name or a birth year before its `#`, and package.stet bars the page from making requests.
- Older links have the people in the query, and still open. If a link has both, the people after the `#` win, and nothing is filled in from the query.
- A link to a reading opens with its moons, title and forecast in sight, even in a tab that already shows that race. What's typed in "Read for two" doesn't outlast a reload.
- A link to a party holds every guest after the `#`, as in `#guest=Ana-1990&guest=Bo-1989`. It opens at "The party", scrolled into sight, even in a tab that already shows that race. "Copy link" names nobody, and a link to a reading names only its two.
- A party that came by link can't be edited, and opening it never changes yours. "Keep this party" replaces yours, asking first if you have any guests, and "Show my party" goes back to yours. Either takes the guests out of the address, and until then they outlast a reload.
- A "Keep this party" that can't be saved, because storage is full or blocked, says so and changes nothing. Your guests and your offer to undo stay, in every tab, and the link's party stays on show so that you can try again.
- If the form would refuse any guest in a link, a thirteenth included, the link's party is damaged. None of it is shown, and it can't be kept.
- The browser keeps your newest twelve finished races and, apart from those, your newest twelve unfinished ones, in one list, newest first. A race is finished from its last move, and an unfinished race never pushes a finished one off the list.

## The rules that it keeps

### Proved

These are proved of the answers that the rules work out. How the page words, draws and saves those answers, and how it reads them from a link, is only tested.

The proofs don't rule out stopping with an error, except in working out a character, a verdict, a pair's reading, the wheel's threads or a seating.

- **Each animal owns exactly one year in any twelve.** Two years have the same animal if they're a multiple of twelve apart, and not otherwise. The years follow the order of landing. Whoever got further lands first, a rider follows its carrier, and no other tie goes to the heavier swimmer.
- **No animal carries more than it can bear,** at any moment, and nobody rides a rider.
- **The chronicle is what happened.** The river changes only by its verses. An animal that's said to have boarded, been thrown off, been caught or been freed really was, and none of that happens to an animal that the verse doesn't name. A rider that gets off for a rescue or a new mount is recorded as leaving the back that it was really on.
- **Only you choose your animal's deeds.** Your move is the next verse, and the verses before it stand. In the rest of that stretch, your animal begins no deed and isn't taken aboard. Rivals can still do things to it, such as climbing on its back.
- **A move is refused in just three cases:** the race is over, the river doesn't permit it, or you ask to share a ride with a rival that you've betrayed and not been kind to since. What the river permits, apart from weight, is only tested.
- **Rivals remember.** A rival never wants to begin a ride if either of the two has a grudge against the other. It always wants to rescue a friend, if it can, and never wants to rescue anyone else who has betrayed twice. A friend is an animal whose last deed to it was a kindness. That rivals do only what they want is only tested, and a friend may not get a turn.
- **An animal's conduct becomes its character, all of it.** Each animal has at least one trait, no trait is named twice, and a trait has exactly the verses that show it. Every deed that the animal did, or had done to it, is under one of its traits. It's loyal or faithless only if the other's last deed to it was a kindness, and forgiving or vengeful only if that was a wrong.
- **A trait is quoted with all of its verses,** in order. For loyal, faithless, forgiving and vengeful, the deed that each verse answered is quoted too. Nothing else is.
- **Every verdict rests on this race.** Two animals that had to do with each other are judged by all the deeds between them, and none is left out. Two that didn't are judged by how each last stood with a third that both met, or by how they landed if there's no such animal. Two people with the same animal are shown its landing. In each case the verdict fits what happened, including who did what to whom.
- **Each person gets their own animal's part,** and the verdict is the same whichever year is typed first. Any two years from 1000 to 9999 get one.
- **Moons and threads follow how a pair parted.** Two whose last deed was a betrayal get one or two moons and a bitter thread. Two whose last deed was a kindness get a warm thread and four moons, or five if each helped the other and neither did a wrong. Two that never met get from two to four moons, and no thread.
- **An unfinished race never pushes a finished one off your list.** The newest twelve of each kind are kept, in their order. Telling which races are finished, and how the two kinds are mixed in the list, are only tested.
- **A birth year is taken just when it's the four digits of a year from 1000 to 9999,** apart from spaces around it, and it's read as that year.
- **A party has twelve guests at most, and no two have the same name.** Each name has one to thirty characters. A guest who fits those rules and has a birth year is always taken, and goes last. A refusal changes nothing, and a correction or a removal leaves every other guest as they were, in the same order. A list of people, as from a link, makes a party only if every one of them would be taken.
- **A correction never changes a guest whose name or year differs from what the form opened with.** It's taken just when a guest has both, what's typed is a valid name and birth year, and no other guest has that name. That guest then has what was typed. That the form remembers whom it opened with is only tested.
- **A guest who's brought back has the name and year that they had when removed, and no other guest changes.** The others keep their order. The guest goes back after as many guests as were before them, or last if there are now fewer. They're refused only if the table is full or another guest has their name. That "Undo" takes the latest removal is only tested.
- **With three or more guests, each has exactly one seat, and no other seating is better** by the rule under "The party", ties included. The first guest is at the top, and a seating is always found.
- **A guest's animal and a pair's moons are those of "Read for two",** and a guest's trait is one that their animal earned in this race. It's the first of that animal's traits that no earlier guest got, or its first if none is left. That the first is the strongest is only tested.
- **"Keep this party" replaces yours only if you have no guests, or you've said yes.** What's proved is that the step which replaces your party always follows a check for guests that found none, or a yes. That the check is right, and that nothing else overwrites your party, are only tested.

What counts as a kindness, a wrong, or grounds for a trait or a verdict is set out in site/src/rules/evidence.stet. The proofs can't tell whether those definitions are the right ones.

### Checked as it runs

That each verse is possible is checked on every call, as it's written. So is the rule that a move was allowed, and that a trait which answers a deed has one to quote.

### Only tested

- **The words.** Each kind of verse is compared with its whole sentence, or for a stretch's scenery with a phrase. In drawn races, every rider that leaves a back is said to, and the player's animal is never said to make room. Each kind of reading is staged and checked for who is given which part. The horoscopes are made up, and no test can tell whether they suit their traits.
- **The page.** That it shows the traits, verses, moons, threads and faces that the rules gave, that a citation opens its own verse, and that a button makes the move that it names. These are read back from a few fixed races. site/test/colors.mjs opens one reading in Chromium, and checks the colors of its moons, and of a warm and a bitter thread against the legend.
- **The picture of the river.** In drawn races, each swimmer has water of its own whenever there's a move to choose. That labels and eyes are then in sight is measured in Chromium, for a few fixed races and screens. Only the step that spreads a pack is proved: it keeps the swimmers in order, and leaves room between each and the sixth behind it.
- **The lengths that you're promised.** In drawn races, every move that's offered is played, and has to bring what the page said unless a rival interferes.
- **The year of the race,** which is read from the clock and kept in the link.
- **The course of a race.** What the river permits apart from weight, what each deed gains, where animals are caught, that there are six stretches, which rivals get a turn, and that the lots which rivals draw follow their urges.
- **Choices among true things.** Which trait is named first, which third is chosen when several would do, which deeds are offered first, and the exact moons within the ranges above.
- **The party on the page.** That the chapter shows the guests, seats and moons that the rules gave is read back from the parties in the tests, and so is the reason for each refusal. Also that the party is saved, and that two tabs keep each other's changes. A browser has no lock on its storage, so two saves within a few milliseconds could still lose one. That no name covers a face or another name is measured in Chromium for three to twelve guests, at 360 and 390 wide. site/test/full_party.mjs times the chapter, typing and "Undo", with twelve.
- **The seats in words.** That they name every guest once, in the table's order, is read back after drawn changes in two tabs. That each name is whole on a phone is measured in Chromium.
- **Names.** That each screen shows a name as it was typed is tested on drawn names. site/test/names.mjs checks that no style changes its capitals.
- **A change that fails.** That a refused change, or a "Keep this party" that can't be saved, leaves no trace in either of two tabs is tested on drawn steps. site/test/full_storage.mjs fills Chromium's real storage and frees it a little at a time, and a party has to be kept entirely or not at all.
- **The offer to undo.** Whom it names, how long it lasts, "Skip", and that it's in sight on a phone. Also that a pressed pair is in sight when you go straight back.
- **A party's link.** That its names come back exactly, that it opens in sight, and that opening it never changes your saved party.
- **Links and saved races.** That names stay after the `#` and come back exactly, that old links open, and that a reading opens in sight. Also showing a link that the browser won't copy, and what's said of a year that's mistyped.

## The code

| In site/src | |
|-|-|
| rules/ | The race and the almanac, with no vars or views. Start with river.stet and race.stet, or for the party with party.stet and seating.stet. |
| words/ | The verses, horoscopes and readings, and what's said of a party. |
| art/ | The faces, the river, the wheel and the round table, all in SVG. |
| screens/ | The near bank, the crossing and the almanac. |
| address.stet, sharing.stet, shelf.stet, guest_list.stet | The race in the address, links for friends, the saved races, and the saved party with this tab's removals. |

A link holds only a seed and the player's moves, so any change to the animals, the river or the rivals' instincts changes what old links show. The page tests pin two whole races, and will fail if that happens.

The page uses Stet's look, tabs, dialog, toasts, tooltips and icons. It leaves out data_table, since the guests and the pairs are short lists in a fixed order, with no columns to sort, and combobox's chips, since a guest has two fields and isn't picked from a list. "Undo" isn't a toast, since it belongs by the guest list, and has to go and come back with it. A swimmer's name tag isn't a tooltip, since it has to move with the swimmer and also shows while its verse is told.
