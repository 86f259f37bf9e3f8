# The Tailorbird's Apprenticeship

Darzi is a young tailorbird, who sews her nest from a leaf. She's bad at it. You can't sew for her, but each season you can:

- **Grow** leaves and fibers in four pots.
- **Leave out** grass, cotton or spider silk. Noodles and tinsel blow in by themselves.
- **Spend three mornings** on drills in piercing, threading or tightening.

Then watch her sew, and see the cradle through the wind and her growing chicks. Every nest goes into the sampler, where you can zoom in on it, measure its stitches or watch it again. She's a master once she has raised four chicks in a monsoon, which takes about nine seasons of good care. Then she can hand the needle down to a daughter. The game is saved in your browser.

    stet run --watch    # serves the page
    stet test           # runs the tests, a few of which need Chromium
    stet prove          # proves the claims
    stet release        # writes the site to site/dist

It's written in Stet, whose pages are experimental. It has been tried only in Chromium.

## The family

There are four birds, in order, and each has a leg ring of her own color. A bird is a master once she has made a masterpiece, which is four chicks fledged in a monsoon, from a cradle that held at least this much when she laid:

| Darzi | Sui | Dhaga | Tanka |
|-|-|-|-|
| 100 g | 120 g | 140 g | 160 g |

Any master but Tanka can take on an apprentice, who is gifted in the skill that you choose. That retires the mother for good, and takes no time, so the date, pots, basket, tray and mornings left all stay. The apprentice begins with every skill at 5, an empty record and no milestones, and each gain in her gifted skill is doubled, up to 100. Three bits of litter blow in for every bird's first nest.

In each of an apprentice's first three nests, once she has pierced the leaf, her mother flies in and sews the first stitch in her place. That's the one at the tip, between the two holes that the apprentice would have used. The mother takes a strand from the tray's bundles, never the litter, and goes by the record that she retired with. She doesn't slip, pulls it snug with one tug, and leaves. If there's no such pair of holes, or no strand of the bundles will reach, she stays away. The stitch counts toward what the cradle holds, and faces the trials like any other, but it isn't the apprentice's work, so it adds nothing to her skills or her record. A replay has the mother too, and the close-up names her.

The sampler has a cloth for each bird, from the present one back to Darzi. Once Tanka is a master, the page shows the four first masterpieces side by side, and she can sew on.

## What it tells you

The advice under the picture gives the first of these that applies to the present bird. Almond and teak are the tough plants, and a seedling counts as a plant. The spare plant is the first of turmeric, lemongrass, jasmine, cotton, almond and teak that's in a pot that can be dug up.

1. In an untouched game, a welcome, which suggests almond and cotton for the empty pots.
2. With an empty pot, plant almond, or cotton if there's a tough plant already.
3. With no fiber plant, plant cotton in place of the spare plant.
4. If she'll run out of strands, leave out a bundle of the strongest fiber that's spare.
5. If the wind can snap her favorite fiber, leave out less of it.
6. If the wind can tear her favorite leaf and a tougher one is grown, dig up her favorite.
7. While there's time, practice her weakest skill.
8. Until she's a master: with no tough plant, plant almond in place of the spare plant, and once a tough plant is grown, plant cotton in place of any turmeric.
9. Let her sew. While Dhaga or Tanka isn't a master, and the garden lacks teak or jasmine, it adds that her masterpiece calls for both.

She lays in a cradle that holds 13 g, since she judges by her eggs, but she and two grown chicks weigh 23 g. The field notes give both figures. If a nest is outgrown and held less than 23 g when she laid, the report says so. Any other nest that's lost is blamed on its leaf or its fiber, whichever gave way. If a bird who isn't yet a master misses her masterpiece only by what the cradle held, the report gives what it held when she laid, and what she needs.

The tray and the advice count strands, whatever their length. So when silk is on the tray and she knows the zigzag, the tray adds that she may make fewer stitches. It also says what her cradle will hold at best. That takes as many strands as she'll try stitches, strongest first, from the tray and the litter, and counts each for its fiber's strength or her leaf's toughness, whichever is less.

A close-up numbers the stitches in the order that she made them, in both its picture and its table. It marks each stretch of more than 32 mm with no stitch that holds, and gives its length.

## Limits

- The advice doesn't undo every poor start. If you fill both pots without it and plant no cotton, Darzi may be a master within 18 seasons in fewer than 95 games of 100. The worst is about 87, for jasmine beside anything but teak or cotton.
- The game is one text in the browser's local storage, which has room for about 750 nests. After that, the page says that it can't save. A browser that's killed can lose the last minute.
- If one nest can't be read, the whole game is set aside under `tailorbird.unread`, and the page can't bring it back.
- A version of the page from before there were daughters reads a family's nests as all Darzi's, and drops the daughters when it next saves. One from before there were visits takes a mother's stitch for her daughter's, and forgets the visit when it next saves.
- A player can edit a save, to raise her skills for instance, and it's read so long as it passes the checks below. That cheats nobody else.

## The rules that it keeps

**Every stitch joins two real holes with a fiber long enough to span them.**
It's proved that every stitch has a hole in each edge, that its strand is at least as long as the distance between them on the open leaf, and that no stitch holds by a torn hole. Every hole that she pierces in a nest is proved to be on the leaf, beside the seam. A strand that falls short hangs loose, and isn't a stitch, though it too was meant for two real holes. It's also proved that every strand in a nest that she sews came from that season's tray or litter, is used once, and is no longer than its fiber grows, and that the tray's bundles are gone afterward. Between perfect holes, any strand from the garden is proved to reach straight across, and any of grass or cotton to reach for a cross. What blows in as litter, and what the garden yields, are only tested.

**Only skills that she has used can improve.**
It's proved that a drill changes no skill but its own, that a nest changes only the skills that her own moves used, and not her mother's, and that nothing else in a game changes any bird's. Nothing lowers a bird's skill, and one that was used always rises, up to 100. Pecks count as piercing, tugs as tightening and the rest as threading, so a nest with no strand of hers teaches no threading, and one with no stitch of hers teaches no tightening. It's only tested how fast she learns, when her knacks come, and that each move's success rests on its own skill.

**She chooses materials by her own record of successes.**
It's proved that her record is what her own nests add up to, less any stitch of her mother's, and that each season is sewn by that record: she takes the grown leaf that she trusts most, and each time that she fetches a strand, it's one that she trusts most of those that are left. Her trust is the percentage of tries that held, rounded down, or 100% for something untried, and a tie goes to the gaudier material. Once she can measure by eye, she chooses only among strands that will reach. Of those that she chooses among, she never takes a fiber that has always failed over one that never has. It's only tested that she fetches a strand whenever she could, which holes she sews, and that the page lists her record in order.

**She abandons an unsafe nest before laying.**
It's proved that she lays nothing in an unsafe cradle, lays two to four eggs in any other, and never lays more than it can carry. A cradle is unsafe if more than 32 mm of its seam has no stitch that holds, or if it can't carry her and two eggs. A stitch crosses halfway between its holes. It's proved to count for no more than its fiber or the leaf can bear, for at most half of that if it's slack, and for nothing once it has broken. Exactly what a slack stitch or one near the edge can carry is only tested. A nest that an earlier version saved stays as it was judged, which allowed a gap of up to 33.5 mm.

**A nest in the sampler is what her moves and its trials made.**
It's proved that its cradle is what her moves make of a fresh leaf, less what broke when she inspected it, and that its remains are what the wind and the chicks then left. She can't foresee those, so a nest that she lays in may still be lost, but only by becoming unsafe. Chicks fledge only from one that came through every trial and is still safe with them at their heaviest, which takes at least 23 g. It's also proved that a nest's show plays her moves in order, arrives at the same cradle, remains and outcome, and has no egg before her inspection, and then just those that she laid. Which stitches a trial breaks is only tested, and so are the show's words and pictures.

**No cradle holds more than the tray said it could as she began to sew.**
That's proved of the cradle in which she decides whether to lay, however much she mends. It's only tested that the figure is no higher than the rule above makes it, and that the page shows it.

**Every nest belongs to one bird. Her skills, record and milestones come from her own drills and nests alone. Only a master retires, and nothing of hers changes afterward.**
It's proved that each nest in the sampler is just one bird's, that a new nest is the present bird's, and that no move changes another bird's skills or nests, or a retired bird's gift or dates. A bird's ribbons and her next goal are proved to go by her own nests, and her masterpiece by the figures above. Handing on is proved to be allowed for just the present bird, once she's a master and unless she's Tanka. It leaves the date, pots, basket, tray and mornings as they were, and gives the daughter the chosen gift, no nests and every skill at 5. A saved game in which a retired bird has no masterpiece isn't read. It's only tested that a gift doubles her gains, what earns the four lesser ribbons, and when the report gives a near miss.

**A mother sews at most one stitch of a nest, and only in her own daughter's first three.**
That's proved of every game, and a save that breaks it isn't read. It's also proved that her stitch is the nest's first, comes after the last peck, is snug after one tug, and joins the two holes that are nearest to the row at the tip. Its strand is from a bundle and never the litter, and is one that she trusts most, by her own record, of those that will reach. In those three nests, it's proved that she stays away only if there's no such pair of holes or no such strand. She always measures, and it's proved that no bird can sew a masterpiece before she has that knack. In a show, it's proved that just those two moves are given to her. It's only tested that her daughter sews as she would have if she stays away, that the report leaves her stitch out, and what the picture, the captions and the close-up show of her.

**A game that was saved before there were visits opens with the same nests and ribbons.**
It's proved that a game with no visits passes the check of whose nests were visited, and that each bird's record still counts every stitch in her nests. Opening one, and its ribbons, are only tested.

**A game that was saved before there were daughters opens as Darzi's, with the same nests and ribbons.**
It's proved that such a game passes the new check on reading, and that Darzi's masterpiece is the same nest as it was. Opening one, and its other ribbons, are only tested.

**A close-up marks each stretch of more than 32 mm with no stitch that holds.**
It's proved that just those stretches are found, each at its full length, and that there's one just when she would judge the seam to have a gap. The marks, their labels and the stitches' numbers are only tested.

**The advice never asks for something that you can't do, and doing as it says ends with her ready to sew.**
It's proved that whenever the advice asks for something, the game allows a way to do it, and that you can't go on doing as it says forever, whichever pot or plant you choose where it leaves a choice, and that doing as it says never digs up your last tough plant or your last fiber plant. "Leave out less of it, and offer her…" counts as done once you've done both. It's also proved that the last advice says all is well only if the tray has as many strands as she plans stitches, though some may be too short, and says there are none to spare only if she's short and the basket is empty. The bundle that it asks for when she's short is proved to be the strongest that's spare. A fiber that it warns of is proved to be one that the season's wind can snap, in the leaf that she'll choose. It's only tested that the words and the buttons match the advice that was chosen, that it never goes back to the welcome, which warning is given when, and which plant is the spare one if it isn't turmeric.

**From a new game, filling the pots and then doing as the advice says makes Darzi a master within 18 seasons, in at least 95 games of 100.**
That's only tested, in simulated games. With the pots filled as advised, Darzi is a master in more than 99 of 100, and with them filled at random, in 95.5. It's proved that until the present bird is a master, the last advice comes only in a garden that has a fiber plant and a tough plant, and no turmeric beside a grown tough plant. It's also proved that a master is never given the advice in step 8 above, and that teak and jasmine are called for just when step 9 says, though adding the sentence is only tested. The advice doesn't promise to make a daughter a master. It's tested that a garden of teak, cotton and jasmine can do that for all four.

It's also proved that no move in a game changes a nest that's in the sampler, that the garden always has a grown leaf, that moving a bundle between the basket and the tray neither makes nor loses one, and that the page only calls `start_over` after a yes, though it's only tested that the question was about starting over. The proofs say nothing about a call that panics.

A saved game is checked at run time, whenever it's read, and each of its nests is replayed from its moves and trials. It's proved that the replay can't panic, and passes just the nests whose seams those account for. A save doesn't keep past trays, gardens, drills or gusts, so reading can't tell whether an edited game's strands, choices, skills or damage were honestly come by. Nor does it check that the holes are on the leaf, or that a nest's trials stopped at the first that left it unsafe.

How hard the wind and the chicks pull, the pace of the game, saving, and all else that the page draws or says are only tested.

## Choices that the brief left open

- Mistakes teach her as much as successes do. Drills use scrap, and don't affect her record.
- A strand counts as a success if it's still holding when she leaves the nest. So she blames her own clumsiness on the material, and can come to trust the wrong one.
- Whatever is on the tray is gone by the end of the season. The same is left out again, if the basket has it.
- Her last grown leafy plant can't be dug up, and the button to drill a skill is disabled at 100.
- When the wind can snap her favorite fiber on the tray, the advice is to swap it for the strongest that's spare, if that's stronger. Failing that, it's just to leave out less, if a stronger fiber is on the tray and she can do without a bundle. Otherwise there's no warning, and nor is there if her leaf would tear before the fiber snapped.
- If she has too few strands and none are spare, the last advice says so. Litter doesn't count toward her strands.
- A season is decided and saved as soon as she starts. Skipping the show or reloading doesn't change it.
- Tabs share one game. "Sew anyway" does nothing if another tab has ended the season that it was asked about, or retired the bird. Choosing a daughter does nothing if another tab has retired her mother or started over. The page says so in each case.
- A near miss goes by whether she was a master when she sewed that nest, so a replay still gives it after she has become one.
- The rim and the tip bound a gap, as they do when she judges a nest. A close-up marks the gaps in whichever of its two seams is showing, so one that the wind or the chicks opened is under "As she left it".
- The mother's stitch is in neither bird's record, and the report's scores and memories leave it out. The tray and the advice still count it among the stitches that she'll try, since it takes one of the same strands.
- The mother always measures by eye, as every master can. A nest that she stays away from is still one of the three.
- She lays two eggs, three in a cradle that holds 45 g, and four in one that holds 100 g.
- If a saved game can't be read, the page says so and starts a new one. It does the same if the game has an impossible stitch, loose end, move or clutch, a nest whose seams or outcome don't follow from its moves and trials, litter for a bundle, a retired bird with no masterpiece, or a visit that no mother could have made.

## The code

In site/src, rules/ is the game, and has its claims. Those are written in terms of rules/sketch.stet, which says what each move does, rules/choices.stet, which says what she may choose, and rules/mending.stet, which says why mending adds no stitch to her plan. None of those runs in the page. The sampler is one list for the whole family, and a handover for each retired bird says where her nests end. A nest's moves include any of her mother's, and its visit says which two those are. story/ retells it as beats, captions and advice, and the advice's claims are in story/following.stet. art/ draws it, and ui/ has the panels. play.stet keeps the game, and theater.stet plays the show.

Since reading replays each nest, a change to what a move does, to the trials, to the size of a clutch, to what's safe, to what makes a masterpiece or to when a mother comes can make players' saved games unreadable. `stet check` stops such a change, and rules/saving.tests reads games that earlier versions saved.

The page uses Stet's look, icons, dialog, tabs, toasts, data_table and zoomable. It leaves out tooltips, since each explanation is written where a touch screen can show it, and shortcuts, since a season takes only a few presses. Her record is a pair of ranked lists and not a data_table, because its order is her preference and isn't the player's to sort.
