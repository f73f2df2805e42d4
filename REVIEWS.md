# Reviews

## 2027-01-09, at 6e8f4c9

One small bug was found. FOX and SIX are as in TICKET.md.

### Bug: a reading gives one guest's trait under another guest's name

- **Input.** Add "Ana" 1990 and "ana" 1989. Open FOX, go to "The party", and press their pair.
- **Right answer.** "ana is vengeful" and "Ana is forgiving". README.md says that "Ana" and "ana" may both come, as two guests. Ana is the Fox, who isn't vengeful in this race.
- **What it did.** The headings are "Ana is vengeful" and "Ana is forgiving". The forecast above them, and "The party", keep the two apart. Other names are respelled there too: "iJustine" gets "IJustine is vengeful".

### For the owner to decide

Each of these was seen, and none breaks a stated rule outright.

1. **A link to another race ends the offer to undo.** Remove Ana on the first screen, open FOX with `#guest=Zed-2000` in that tab, and press "Show my party". There's no "Undo", and Ana is gone. Opening the link loads the page, like a reload. The offer outlasts a link only if the tab already shows that race, as in the ticket's case 5.
2. **A "Keep this party" that can't be saved says that nothing changed.** With storage full, keep a link's larger party, and agree. A notice says that it couldn't be saved, and the page still says "Your own hasn't been changed". But "Show my party" shows the link's guests, and the offer to undo has ended. A reload brings your own back, unless you first make an edit that fits, which saves the link's guests over them.
3. **"Undo" moves after the first press, if "The party" was empty.** In FOX, remove all of SIX there, and press six times on the spot where "Undo" is. Only Ana comes back, since the button jumps up by 95 pixels at 390 by 800, and by 69 at 1200 by 900. It stays put on the first screen.
4. **"Skip" can drop a guest whose "Undo" was never refused, and that's final.** After a refusal, it stays beside "Undo" for whoever you remove next, and asks nothing. README.md says so, but it's a new way for one slip to lose a friend.
5. **Two tabs that save at the same instant lose a guest,** as README.md warns. That happened in 8 tries of 8, and in none of 24 that were 5 to 100 ms apart. It took a script, so a person is unlikely to meet it.

### What was tried

All of it was on the built site, in Chromium, and showed nothing else.

- **Races.** 168 random races, each with a random party of three to nine. No back was overloaded, each animal had one year, and each guest had the wheel's animal and verses that name it. Every seating was the best of all, by trying them. At each of the 1,008 moves, at five sizes from 320 by 568 to 1280 by 720, no label or eye was covered or cut off.
- **Undo.** 400 random steps of adding, correcting, removing, undoing and skipping, in two tabs, against a plain model. Also double clicks and taps, a held Enter, a full table, a name used again, a race in between, leaving the site and coming back, and keeping a party in another tab.
- **Going back to a pair.** The first, a middle and the last pair of twelve guests, with short and long names, at four sizes.
- **Names and years.** Twenty odd names, such as thirty joined emoji, `__proto__`, `%` and control characters, through an undo, a reload and both kinds of link. Years at and beyond each limit.
- **Links and storage.** Links that are cut short or impossible, a thirteenth guest, opening another link while "Replace your party?" is asked, full storage, a saved party cut short, and thirteen finished races followed by thirteen unfinished ones.

## 2027-01-09, a second look, at 4d51060

Two more bugs were found, a rare one and a tiny one. The code hasn't changed since the review above, so its findings still stand.

### Bug: a correction can overwrite a different guest's birth year

- **Input.** The party is Ana 1990, in two tabs. In the first, press "Correct Ana", and change the year to 1991 without saving. In the second, rename Ana to "Ana B", and add another friend, Ana 1961. Go back to the first, and press "Save". No haste is needed.
- **Right answer.** "This guest has been renamed or removed in another tab", and no change. README.md says that a correction "is refused if another tab has since renamed or removed that guest".
- **What it did.** It saved Ana B 1990 and Ana 1991, and said nothing. The second Ana's 1961 is lost, and the first is still uncorrected. Her year is also overwritten if the second tab removes Ana and adds Ana 1961, or keeps a link's party that has Ana 1961.

### Bug: a year of more than four digits is taken if it begins with zeros

- **Input.** Add a guest born in `01990` or `0000001991`. Or open FOX with `#year1=01990&name1=&year2=00001989&name2=`.
- **Right answer.** A refusal, since README.md and the form both say that a birth year has four digits.
- **What it did.** The guests were added, as 1990 and 1991. The reading has the right animals, and calls them "the Fox of 01990" and "the Boar of 00001989".

### For the owner to decide

1. **On a phone, the table can't tell similar names apart.** At 390 by 800, with only four guests, Alexandra Smith and Alexandra Stone both sit as "Alexandr…", and Christopher A and Christopher B as "Christoph…". Shortening is allowed, but the whole name is in a tooltip, which a tap doesn't show. Only their animals' faces differ.
2. **Names that look the same, or look blank, are taken.** "José" can come twice, if one has its accent as a separate code point, and so can "Ana", if one ends in a zero-width space. That space alone is taken as a name, and its seat has no label.
3. **"Read for two" counts a name's characters differently from the party, and cuts without saying so.** Enter 👨‍👩‍👧‍👦 three times there, and the third becomes 👨‍👩‍👧. For a guest, that's three characters of thirty.
4. **On a phone held sideways, a cited verse opens with "Close" and its number out of sight.** At 667 by 375 and 844 by 390, they're above the top of the dialog, which has to be scrolled.

### What was tried

This went where the first review didn't. All but the 40,000 races was on the built site, in Chromium, and showed nothing else.

- **Old links.** 60 random races, in today's site and in one built at 57f00d4. They gave the same years, traits and verse numbers, and the same verdicts on all 78 pairs. Two readings of each of the fifteen kinds were read against their verses.
- **Large parties.** 60 parties of ten to twelve, half of them with many ties. Each seating was the best, by a separate search from the moons in "Read for two".
- **Picking an animal.** Every rival at every move of 96 races, at eight sizes from 360 by 640 to 2560 by 1440, one of them sideways. Each could be pressed, and no label covered an eye or another label. In 40,000 more races, by `stet eval`, each swimmer had water of its own.
- **Seeing it again.** All 1,885 verses of 24 races opened at the right verse. Also the slider, playing to the end and again, and a last stretch told without skipping.
- **Getting about.** The keyboard's focus, Back while a stretch is told, a double click or tap on "Race as the Otter", high-contrast colors, readings' links that are cut short or opened on a short screen, and the site in a folder with a space and an accent in its name.
- **Storage.** Blocked storage, "Keep this party" over guests that couldn't be saved, keeping a party while another tab is away and then going Back in it, and a list of 24 saved races.
