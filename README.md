# The Race That Named Years

Run an animal race across a river, and read the zodiac that it makes for your friends.

Choose one of twelve animals. In each of six stretches of water, choose whom to ride, help or abandon. The other eleven do the same, and they remember how they were treated. The finishing order sets a cycle of years, and each animal's conduct becomes the character of its year. Then give the almanac two birth years, and it says how those people will get along. Press any verse that it cites to see that moment of the race again.

    stet run --watch    # serves it at http://127.0.0.1:8080
    stet test           # runs the tests
    stet prove          # proves the claims
    stet release        # writes the site to site/dist, which works in any folder

It's written in Stet, whose pages are experimental. It needs Node 22.15 or later to build, and has only been tried in Chromium.

## How it plays

- An animal swims three lengths more in the water that it loves, and three fewer in the water that it dreads. A rider goes at its carrier's pace, and every two stone aboard, or part of two, cost a length.
- You can ride, carry or push an animal within five lengths. A cry for help is heard at any distance, and an animal that nobody frees loses four lengths.
- The Rapids and the Whirlpool catch you unless you're riding. After two betrayals, only your friends will rescue you.
- A rival won't share a ride with an animal whose last deed to it was a betrayal. You aren't bound by that: you may still choose to ride or carry an animal that betrayed you, as long as it has no grudge against you. The Fox does so in verse VI.4 of `?race=2027-fox-18-abandon.boar-swim-rescue.duck-push.boar-rescue.frog-ride.boar`.
- A rider lands just after its carrier. Any other tie goes to the smaller swimmer.
- The winner names the year in which the race was started (by UTC), and the runner-up names the next. Years are calendar years, written with four digits.
- The address holds the whole race, so a reload loses no move and a link shows a friend the same almanac. A link to a reading also holds the two names and years. Your last twelve races are kept in the browser, and the page sends nothing anywhere.

## The rules that it keeps

These are proved, for the calls that return.

- **Each animal owns exactly one year in any twelve.** Two years have the same animal if they're a multiple of twelve apart, and not otherwise. The years follow the order of landing, in which nobody comes before an animal that got further.
- **No animal carries more than it can bear,** at any moment, and nobody rides a rider.
- **The chronicle is what happened.** The river changes only by its verses, and an animal that's said to have boarded, been thrown off or been freed really was. That each verse is possible is checked on every call, as it's written.
- **Every trait rests on this race.** Each animal has at least one trait, each trait cites at least one verse, and each of those verses shows that trait in that animal.
- **Every verdict rests on this race.** Two animals that had to do with each other are judged by all the deeds between them, and none is left out. Two that didn't are judged by how each last stood with a third, or else by how they landed. Two people with the same animal are shown its landing. In each case the race bears out the kind of verdict, and who is given which part.

site/src/rules/evidence.stet says what counts as grounds for each trait and each verdict.

The rest is only tested: which deeds are offered and what they gain, how the rivals behave, which trait is named first, the earlier verse that's quoted beside a repayment or a revenge, that a verdict is the same whichever year is typed first, reading years and links, the saved races, and the words and pictures on the page. The horoscopes themselves are made up, and no test can tell whether they suit their traits.

## The code

| In site/src | |
|-|-|
| rules/ | The race and the almanac, with no vars or views. Start with river.stet and race.stet. |
| words/ | The verses, horoscopes and readings. |
| art/ | The faces, the river and the wheel, all in SVG. |
| screens/ | The near bank, the crossing and the almanac. |
| address.stet, sharing.stet, shelf.stet | The race in the address, links for friends, and the saved races. |

A link holds only a seed and the player's moves, so any change to the animals, the river or the rivals' instincts changes what old links show. The page tests pin one whole race, and will fail if that happens.

The page uses Stet's look, tabs, dialog, toasts and icons. It leaves out data_table, since it has no table, and tooltips, since a swimmer's name tag has to move with the swimmer and also shows while its verse is told.
