# The Tailorbird's Apprenticeship

Darzi is a young tailorbird, who sews her nest from a leaf. She's bad at it. You can't sew for her, but each season you can:

- **Grow** leaves and fibers in four pots.
- **Leave out** grass, cotton or spider silk. Noodles and tinsel blow in by themselves.
- **Spend three mornings** on drills in piercing, threading or tightening.

Then watch her sew, and see the cradle through the wind and her growing chicks. Every nest goes into the sampler, where you can zoom in on it, measure its stitches or watch it again. She's a master once she has raised four chicks in a monsoon, which takes about nine seasons of good care. Then she can hand the needle down to a daughter. The game is saved in your browser.

    stet run --watch    # serves the page
    stet test           # runs the tests, some of which need Chromium
    stet prove          # proves the claims
    stet release        # writes the site to site/dist

It's written in Stet, whose pages are experimental. It has been tried only in Chromium.

## The family

There are four birds, in order, and each has a leg ring of her own color. A bird is a master once she has made a masterpiece, which is four chicks fledged in a monsoon, from a cradle that held at least this much when she laid:

| Darzi | Sui | Dhaga | Tanka |
|-|-|-|-|
| 100 g | 120 g | 140 g | 160 g |

Any master but Tanka can take on an apprentice, who is gifted in the skill that you choose. That retires the mother for good, and takes no time, so the date, pots, basket, tray and mornings left all stay. The apprentice begins with every skill at 5, an empty record and no milestones, and each gain in her gifted skill is doubled, up to 100. Three bits of litter blow in for every bird's first nest.

In each of an apprentice's first three nests, once she has pierced the leaf, her mother flies in and sews the first stitch in her place. That's the one at the tip, between the two holes that the apprentice would have used. The mother takes a strand from the tray's bundles, never the litter, and goes by the record that she retired with. She doesn't slip, pulls it snug with one tug, and leaves. If there's no such pair of holes, or no strand of the bundles will reach, she stays away. The stitch counts toward what the cradle holds, and faces the trials like any other, but it isn't the apprentice's work, so it adds nothing to her skills or her record. A replay has the mother too, and the close-up names her.

The sampler has a cloth for each bird, from the present one back to Darzi. Once Tanka is a master, the page shows the four first masterpieces side by side, and she can sew on.

## What it tells you

The advice under the picture gives the first of these that applies to the present bird. Almond and teak are the tough plants, and a seedling counts as a plant. The spare plant is the first of turmeric, lemongrass, jasmine, cotton, almond and teak that's in a pot that can be dug up.

1. In an untouched game, a welcome, which suggests almond and cotton for the empty pots.
2. With an empty pot, plant almond, or cotton if there's a tough plant already.
3. With no fiber plant, plant cotton in place of the spare plant.
4. If she'll run out of strands, leave out a bundle of the strongest fiber that's spare.
5. If the wind can snap her favorite fiber, leave out less of it.
6. If the wind can tear her favorite leaf and a tougher one is grown, dig up her favorite.
7. While there's time, practice her weakest skill.
8. Until she's a master: with no tough plant, plant almond in place of the spare plant, and once a tough plant is grown, plant cotton in place of any turmeric.
9. Let her sew. While Dhaga or Tanka isn't a master, and the garden lacks teak or jasmine, it adds that her masterpiece calls for both.

She lays in a cradle that holds 13 g, since she judges by her eggs, but she and two grown chicks weigh 23 g. The field notes give both figures. If a nest is outgrown and held less than 23 g when she laid, the report says so. Any other nest that's lost is blamed by the stitches that gave way after she laid: on the leaf if they all tore out, and on the fiber if they all snapped. If there were some of each, the cradle is judged with just the torn ones gone, and then with just the snapped ones gone, both with the brood as heavy as when it was lost. If only one of those is unsafe, that material is blamed, and otherwise both are.

The report on a bird's first masterpiece gives what its cradle held when she laid. If a bird who isn't yet a master misses her masterpiece only by what the cradle held, the report gives that figure, and what she needs.

The tray and the advice count strands, whatever their length. So when silk is on the tray and she knows the zigzag, the tray adds that she may make fewer stitches. It also says what her cradle will hold at best. That takes as many strands as she'll try stitches, strongest first, from the tray and the litter, and counts each for its fiber's strength or her leaf's toughness, whichever is less.

A close-up numbers the stitches in the order that she made them, in both its picture and its table. It marks each stretch of more than 32 mm with no stitch that holds, and gives its length.

## Limits

- The advice doesn't undo every poor start. If you fill both pots without it and plant no cotton, Darzi may be a master within 18 seasons in fewer than 95 games of 100. The worst is about 87, for jasmine beside anything but teak or cotton.
- The game is one text in the browser's local storage, which has room for about 750 nests. After that, the page says that it can't save. A browser that's killed can lose the last minute.
- If one nest can't be read, the whole game is set aside under `tailorbird.unread`, and the page can't bring it back.
- A version of the page from before there were daughters reads a family's nests as all Darzi's, and drops the daughters when it next saves. One from before there were visits takes a mother's stitch for her daughter's, and forgets the visit when it next saves.
- A player can edit a save, to raise her skills for instance, and it's read so long as it passes the checks below. That cheats nobody else.

## The rules that it keeps

"Proved" means true of every game, and "tested" means tried on examples. Three limits apply to all of these rules:

- The proofs are about the game's rules. What the page draws and says, what its buttons do, and saving are only tested, except where a rule says otherwise.
- They're about nests that this version sews. A saved game is held to less, as [Saved games](#saved-games) explains.
- They say nothing about a step that stops with an error (a panic).

### Her nests

**Every stitch joins two real holes with a fiber long enough to span them.**

- Proved: a stitch has a hole in each edge, its strand reaches between them on the open leaf, and it stops holding if either hole tears. A strand that falls short hangs loose, and isn't a stitch. Every hole is on the leaf, beside the seam.
- Proved: each strand comes from that season's tray or litter, is used once, and is no longer than its fiber grows. The tray's bundles are gone afterward.
- Proved: between perfect holes, any garden fiber reaches straight across, and grass and cotton also reach for a slanting stitch.
- Only tested: what blows in as litter, and how the garden grows and what it yields.

**Only skills that she has used can improve.**

- Proved: a drill raises only its own skill, and a nest only the skills that she used in it herself. Pecks use piercing, strands use threading, and tugs use tightening. A skill that she used always rises, up to 100. Nothing else changes a skill, and nothing lowers one.
- Only tested: the pace at which she learns, that a gift doubles it, when her knacks come, and that each move's success rests on its own skill.

**She chooses materials by her own record of successes.** Her trust in a material is the percentage of her tries that held, rounded down, or 100% if she hasn't tried it. A tie goes to the gaudier one.

- Proved: her record counts just her own nests, less any stitch of her mother's. She takes the grown leaf that she trusts most, and each strand that she fetches is one that she trusts most of those left. Once she can measure by eye, she considers only strands that will reach. So she never chooses a fiber that has always failed over one that never has.
- Only tested: that she fetches a strand whenever she could, and which holes she sews.

**She abandons an unsafe nest before laying.** A cradle is unsafe if more than 32 mm of its seam has no stitch that holds, or if it can't carry her and two eggs. A slanting stitch closes the seam at the point halfway between its holes.

- Proved: she lays nothing in an unsafe cradle. In any other she lays two to four eggs, and it can carry her and those eggs. The wind or the growing chicks may still wreck it.
- Proved: a stitch counts for no more than its fiber or the leaf can bear, for at most half of that if it's slack, and for nothing once it has broken.
- Only tested: exactly what a stitch can carry if it's slack or near the edge.

**No cradle holds more than the tray said it could as she began to sew.**

- Proved: when she decides whether to lay, the cradle holds no more than that figure, however much she has mended.
- Only tested: that the tray's figure is no higher than [What it tells you](#what-it-tells-you) describes.

**A nest in the sampler is what her moves and its trials made.** The trials are her own inspection, three gusts, and the chicks at three weights.

- Proved: its stitching is just what was sewn, less what the trials broke, and nothing in a game changes it later.
- Proved: a nest with eggs is lost only by becoming unsafe. Chicks fledge only if it came through every trial and is still safe with them at their heaviest, which takes at least 23 g.
- Proved: watching a nest plays its moves in order, and arrives at the same stitching and outcome. No egg appears before her inspection, and then just those that she laid.
- Only tested: how hard the wind and the chicks pull, and which stitches they break.

**A close-up marks each stretch of more than 32 mm with no stitch that holds.**

- Proved: just those stretches are found, each at its full length, and one is found just when she would judge the seam to have a gap.

**A report never blames a material that didn't give way.**

- Proved, of saved nests too: the leaf is found at fault only if a stitch tore out after she laid, and the fiber only if one snapped. If either happened, at least one of them is.
- Only tested: which is blamed when both gave way, and the report's words.

### Her family

**Every nest belongs to one bird. Her skills, record and milestones come from her own drills and nests alone. Only a master retires, and nothing of hers changes afterward.**

- Proved: each nest is just one bird's, and a new one is the present bird's. Nothing changes another bird's skills or nests, or a retired bird's gift or dates. A bird's ribbons and her next goal go by her own nests.
- Proved: she's a master just when she has made a masterpiece, by the figures in [The family](#the-family). The present bird can then retire, unless she's Tanka, and no other bird can.
- Proved: retiring leaves the date, pots, basket, tray and mornings as they were. The daughter has the chosen gift, no nests and every skill at 5.
- Only tested: what a nest needs to earn each ribbon or meet each goal, "Masterpiece" included, and when the report gives a near miss.

**A mother sews at most one stitch of a nest, and only in her own daughter's first three.**

- Proved: she sews no other stitch. In those three nests, she stays away only if there's no pair of holes, or no strand in the tray's bundles will reach between them.
- Proved: her stitch is the nest's first, and comes after the last peck. It joins the two holes nearest to the row at the tip, and is snug after one tug. When you watch the nest, only that stitch is played as hers.
- Proved: she takes a strand from the bundles, never the litter. Of those that will reach, it's one that she trusts most, by her own record. She always measures by eye, and no bird can make a masterpiece without that knack.
- Only tested: that her daughter sews as usual if she stays away, and that the report's scores leave her stitch out.

### The advice and the garden

**The advice never asks for something that you can't do, and doing as it says ends with her ready to sew.** "Leave out less of it, and offer her…" counts as done once you've done both.

- Proved: there's always a way to do what it asks, and the asking comes to an end, whichever pot or plant you pick where it leaves a choice. Following it never digs up your last tough plant or your last fiber plant.
- Proved: it says that all is well only if the tray has a strand for each stitch that she plans, though some may be too short. It says that there are none to spare only if she has too few and the basket is empty.
- Proved: when she has too few strands, it asks for the strongest spare bundle. It warns of a fiber only if the season's wind can snap it, in the leaf that she'll choose.
- Only tested: that following it never leads back to the welcome, which warning is given when, and which plant is the spare one if it isn't turmeric.

**From a new game, filling the pots and then doing as the advice says makes Darzi a master within 18 seasons, in at least 95 games of 100.**

- Only tested, in simulated games: the rate is over 99 in 100 with the pots filled as advised, and 95.5 with them filled at random. Some starts do worse, as [Limits](#limits) says.
- Proved: until the present bird is a master, the advice reaches "let her sew" only in a garden with a fiber plant and a tough plant, and no turmeric beside a grown tough plant. A master is never given the advice's step 8, and teak and jasmine are called for just when its step 9 says.
- The advice doesn't promise to make a daughter a master. It's tested that teak, cotton and jasmine can do that for all four birds, with the right tray.

**Three smaller rules are proved too.** The garden always has a grown leaf. Moving a bundle between the basket and the tray neither makes nor loses one. The page starts over only after you've answered yes, though it's only tested that the question was about starting over.

### The page

**Pressing "Practice" again in the same place drills the same skill, or does nothing.** A drill never scrolls the page, and whatever it can reword keeps room for its longest wording. The drill stays in view, beside the buttons in a wide window and above them in a narrow one. A window that's under 640 px wide and under 544 px high hasn't room for both, and shows the buttons. There, the news of a knack can cover them until it goes.

**When a nest or a replay starts, the whole leaf, the caption and the show's three buttons are in view,** in any window from 320 px wide and 360 px high. The picture shrinks to make room.

**Nothing is planted until you've moved to a plant and chosen it.** A pot's dialog opens on "Leave it", and no dialog opens on a button that changes the game.

- All three are only tested, the first two in Chromium, in about two dozen windows.

### Saved games

**A game that was saved before there were daughters, or before there were visits, opens with the same nests and ribbons.** One from before there were daughters is Darzi's.

- Proved: the checks that were added for daughters and visits refuse no such game. Darzi became a master with the same nest as before, and a bird's record still counts every stitch in her nests.
- Only tested: that the game then opens, and has the same ribbons.

**A saved game is checked whenever it's read.** Each nest is sewn again from its moves and trials. The game isn't read if a nest comes out differently, a retired bird has no masterpiece, or a mother sewed where she couldn't have.

- Proved: sewing a nest again can't stop with an error, and passes just the nests whose stitching follows from their moves and trials.
- Not checked: whether an edited game's strands, choices, skills or damage were honestly come by, since a save doesn't keep past trays, gardens, drills or gusts. Nor that its holes are on the leaf, or that its trials stopped at the first that left a nest unsafe.
- A saved nest may have eggs beside a gap of up to 33.5 mm, since an earlier version allowed that.

## Choices that the brief left open

- Mistakes teach her as much as successes do. Drills use scrap, and don't affect her record.
- A strand counts as a success if it's still holding when she leaves the nest. So she blames her own clumsiness on the material, and can come to trust the wrong one.
- Whatever is on the tray is gone by the end of the season. The same is left out again, if the basket has it.
- Her last grown leafy plant can't be dug up, and the button to drill a skill is disabled at 100.
- When the wind can snap her favorite fiber on the tray, the advice is to swap it for the strongest that's spare, if that's stronger. Failing that, it's just to leave out less, if a stronger fiber is on the tray and she can do without a bundle. Otherwise there's no warning, and nor is there if her leaf would tear before the fiber snapped.
- If she has too few strands and none are spare, the last advice says so. Litter doesn't count toward her strands.
- A season is decided and saved as soon as she starts. Skipping the show or reloading doesn't change it.
- Tabs share one game. "Sew anyway" does nothing if another tab has ended the season that it was asked about, or retired the bird. Choosing a daughter does nothing if another tab has retired her mother or started over. The page says so in each case.
- A near miss goes by whether she was a master when she sewed that nest, so a replay still gives it after she has become one.
- The rim and the tip bound a gap, as they do when she judges a nest. A close-up marks the gaps in whichever of its two seams is showing, so one that the wind or the chicks opened is under "As she left it".
- The mother's stitch is in neither bird's record, and the report's scores and memories leave it out. The tray and the advice still count it among the stitches that she'll try, since it takes one of the same strands.
- The mother always measures by eye, as every master can. A nest that she stays away from is still one of the three.
- She lays two eggs, three in a cradle that holds 45 g, and four in one that holds 100 g.
- If a saved game can't be read, the page says so and starts a new one. It does the same if the game has an impossible stitch, loose end, move or clutch, a nest whose seams or outcome don't follow from its moves and trials, litter for a bundle, a retired bird with no masterpiece, or a visit that no mother could have made.

## The code

In site/src, rules/ is the game, and has its claims. Those are written in terms of rules/sketch.stet, which says what each move does, rules/choices.stet, which says what she may choose, and rules/mending.stet, which says why mending adds no stitch to her plan. None of those runs in the page. The sampler is one list for the whole family, and a handover for each retired bird says where her nests end. A nest's moves include any of her mother's, and its visit says which two those are. story/ retells it as beats, captions and advice, and the advice's claims are in story/following.stet. art/ draws it, and ui/ has the panels. play.stet keeps the game, and theater.stet plays the show. app.css places the picture in each shape of window, and any words near the practice buttons that a drill can change need a `RoomFor`.

Since reading replays each nest, a change to what a move does, to the trials, to the size of a clutch, to what's safe, to what makes a masterpiece or to when a mother comes can make players' saved games unreadable. `stet check` stops such a change, and rules/saving.tests reads games that earlier versions saved.

The page uses Stet's look, icons, dialog, tabs, toasts, data_table and zoomable. It leaves out tooltips, since each explanation is written where a touch screen can show it, and shortcuts, since a season takes only a few presses. Her record is a pair of ranked lists and not a data_table, because its order is her preference and isn't the player's to sort.
