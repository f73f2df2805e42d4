# Reviews

## 2027-01-09, at 6e8f4c9

One small bug was found. FOX and SIX are as in TICKET.md.

### Bug: a reading gives one guest's trait under another guest's name

- **Input.** Add "Ana" 1990 and "ana" 1989. Open FOX, go to "The party", and press their pair.
- **Right answer.** "ana is vengeful" and "Ana is forgiving". README.md says that "Ana" and "ana" may both come, as two guests. Ana is the Fox, who isn't vengeful in this race.
- **What it did.** The headings are "Ana is vengeful" and "Ana is forgiving". The forecast above them, and "The party", keep the two apart. Other names are respelled there too: "iJustine" gets "IJustine is vengeful".

### For the owner to decide

Each of these was seen, and none breaks a stated rule outright.

1. **A link to another race ends the offer to undo.** Remove Ana on the first screen, open FOX with `#guest=Zed-2000` in that tab, and press "Show my party". There's no "Undo", and Ana is gone. Opening the link loads the page, like a reload. The offer outlasts a link only if the tab already shows that race, as in the ticket's case 5.
2. **A "Keep this party" that can't be saved says that nothing changed.** With storage full, keep a link's larger party, and agree. A notice says that it couldn't be saved, and the page still says "Your own hasn't been changed". But "Show my party" shows the link's guests, and the offer to undo has ended. A reload brings your own back, unless you first make an edit that fits, which saves the link's guests over them.
3. **"Undo" moves after the first press, if "The party" was empty.** In FOX, remove all of SIX there, and press six times on the spot where "Undo" is. Only Ana comes back, since the button jumps up by 95 pixels at 390 by 800, and by 69 at 1200 by 900. It stays put on the first screen.
4. **"Skip" can drop a guest whose "Undo" was never refused, and that's final.** After a refusal, it stays beside "Undo" for whoever you remove next, and asks nothing. README.md says so, but it's a new way for one slip to lose a friend.
5. **Two tabs that save at the same instant lose a guest,** as README.md warns. That happened in 8 tries of 8, and in none of 24 that were 5 to 100 ms apart. It took a script, so a person is unlikely to meet it.

### What was tried

All of it was on the built site, in Chromium, and showed nothing else.

- **Races.** 168 random races, each with a random party of three to nine. No back was overloaded, each animal had one year, and each guest had the wheel's animal and verses that name it. Every seating was the best of all, by trying them. At each of the 1,008 moves, at five sizes from 320 by 568 to 1280 by 720, no label or eye was covered or cut off.
- **Undo.** 400 random steps of adding, correcting, removing, undoing and skipping, in two tabs, against a plain model. Also double clicks and taps, a held Enter, a full table, a name used again, a race in between, leaving the site and coming back, and keeping a party in another tab.
- **Going back to a pair.** The first, a middle and the last pair of twelve guests, with short and long names, at four sizes.
- **Names and years.** Twenty odd names, such as thirty joined emoji, `__proto__`, `%` and control characters, through an undo, a reload and both kinds of link. Years at and beyond each limit.
- **Links and storage.** Links that are cut short or impossible, a thirteenth guest, opening another link while "Replace your party?" is asked, full storage, a saved party cut short, and thirteen finished races followed by thirteen unfinished ones.
