# The Tailorbird's Apprenticeship

This is a web game about helping someone learn. Darzi is a young tailorbird, who sews her nest from a leaf, and she's bad at it. You can't sew for her, but you can grow her leaves, leave out fibers and give her time to practice. The wind and her growing chicks test each cradle, and a sampler keeps every nest, so that you can zoom in on it, measure its stitches or watch it again. About nine seasons of good care make her a master, and then she can hand the needle down to a daughter.

## Running it

    stet run --watch    # serves the page at http://127.0.0.1:8080
    stet test           # runs the tests, some of which need Chromium
    stet prove          # proves the claims
    stet release        # writes the site to site/dist

It's written in Stet, whose pages are experimental, and it has been tried only in Chromium.

## A first season

1. **Grow.** Two of the four pots are empty. Plant almond in one and cotton in the other, and each says "in 2 seasons".
2. **Leave out.** The tray has two bundles of grass, and says "At best, her cradle will hold 30 g." Press + beside cotton. That makes "12 strands for the 6 stitches she’ll try", and 38 g at best.
3. **Practice.** A season has three mornings. Spend one each on piercing, threading and tightening, and each skill rises from 5 to 13.
4. **Press "Let her sew a nest",** and watch, or press "Skip". She reaches first for the noodles that have blown in. The rest is luck, but the report will almost surely say "Abandoned", and her piercing gains 4 all the same.
5. **Press "On to Summer, year 1".** The nest is in the sampler with a "First try" ribbon, and the advice under the picture says what to do next.

## The rules

"Proved" means true of every game, and "only tested" means tried on examples. The proofs are about the game's rules, and about nests that this version sews, except where a line says otherwise. They say nothing of a step that stops with an error (a panic). Whatever isn't called proved is only tested, including saving, what the page draws and says, and what its buttons do.

### The garden and the tray

You can leave out grass, cotton or spider silk. Litter blows in by itself, and every bird's first nest gets three bits. After a nest, the same bundles are left out again if the basket has more.

The tray says what her cradle will hold at best. That takes as many strands as she'll try stitches, strongest first, from the tray and the litter, and counts each for its fiber's strength or her leaf's toughness, whichever is less. The tray and the advice count strands whatever their length, so when silk is out and she knows the zigzag, the tray adds that she may make fewer stitches.

- It's proved that her last grown leafy plant can't be dug up, that moving a bundle neither makes nor loses one, and that a nest uses up every bundle on the tray.
- It's proved that when she decides whether to lay, the cradle holds no more than the tray said as she began, however much she has mended.
- It's only tested that the tray's figure is no higher than described, what blows in, and how the garden grows and yields.

### Sewing

**Every stitch joins two real holes with a fiber long enough to span them.** A strand that falls short hangs loose, and isn't a stitch.

- That's proved, for a hole in each edge of the open leaf. It's also proved that a stitch stops holding if either hole tears, and that every hole is on the leaf, beside the seam.
- It's proved that each strand comes from that season's tray or litter, is used once, and is no longer than its fiber grows. Between perfect holes, any garden fiber reaches straight across, and grass and cotton also reach for a slanting stitch.

**Only skills that she has used can improve.** Pecks use piercing, strands use threading, and tugs use tightening. Mistakes teach her as much as successes do, and a skill at 100 can't be drilled.

- It's proved that a drill raises only its own skill, and a nest only those that she used in it herself. A skill that she used always rises, up to 100. Nothing else changes a skill, and nothing lowers one.
- The pace at which she learns, when her knacks come, and that each move rests on its own skill are only tested.

**She chooses materials by her own record of successes.** A strand is a success if it's still holding when she leaves the nest, so she blames her clumsiness on the material, and can come to trust the wrong one. Her trust is the percentage of her tries that held, rounded down, or 100% if she has made none. A tie goes to the gaudier material. Drills use scrap, and don't count.

- It's proved that she takes the grown leaf that she trusts most, and that each strand she fetches is one that she trusts most of those left. Once she can measure by eye, she considers only strands that will reach. So she never chooses a fiber that has always failed over one that never has.
- It's only tested that she fetches a strand whenever she could, and which holes she sews.

### Eggs and chicks

**She abandons an unsafe nest before laying.** A cradle is unsafe if it has a gap, or can't carry her and her brood. A gap is more than 32 mm of the seam with no stitch that holds. The rim and the tip bound one too, and a slanting stitch closes the seam halfway between its holes. She judges by her own weight and two eggs, which is 13 g, though she and two grown chicks weigh 23 g. The field notes give both figures.

She lays two eggs in a safe cradle, three if it holds 45 g, and four if it holds 100 g. Its trials are her own inspection before she lays, three gusts, and the chicks at three weights.

- It's proved that she lays in every safe cradle and in no other, and that it can carry her and those eggs.
- It's proved that a stitch counts for no more than its fiber or the leaf can bear, for at most half of that if it's slack, and for nothing once it has broken.
- It's proved that a nest with eggs is lost only by becoming unsafe. Chicks fledge only if it came through every trial, and is still safe with them at their heaviest, which takes at least 23 g.
- Exactly what a stitch carries if it's slack or near the edge is only tested. So are how hard the wind and the chicks pull, and which stitches they break.

### The report and the sampler

If a nest is outgrown and held less than 23 g when she laid, the report says so. Any other that's lost is blamed by the stitches that gave way after she laid: on the leaf if they all tore out, and on the fiber if they all snapped. If there were some of each, the cradle is judged with just the torn ones gone, and then with just the snapped ones gone, with the brood as heavy as when it was lost. If only one of those is unsafe, that material is blamed, and otherwise both are.

The report on a bird's first masterpiece gives what its cradle held when she laid. If she missed one only by that figure, and wasn't yet a master when she sewed that nest, the report gives it and what she needs, in a replay too.

A close-up numbers the stitches in the order that she made them, in its picture and its table. It marks each gap, with its length, in whichever of its two seams is showing, so one that the wind or the chicks opened is under "As she left it".

- It's proved that a nest's stitching is just what was sewn, less what the trials broke, and that nothing in a game changes it later.
- It's proved that watching a nest plays its moves in order, and arrives at the same stitching and outcome. No egg appears before her inspection, and then just those that she laid.
- It's proved that a close-up's gaps are found exactly, each at its full length, and that there's one just when she would judge so.
- It's proved, of saved nests too, that the leaf is found at fault only if a stitch tore out after she laid, and the fiber only if one snapped. If either happened, at least one of them is. Which is blamed when both gave way is only tested.

### The family

There are four birds, each with a leg ring of her own color. A bird is a master once she has made a masterpiece, which is four chicks fledged in a monsoon, from a cradle that held at least this much when she laid:

| Darzi | Sui | Dhaga | Tanka |
|-|-|-|-|
| 100 g | 120 g | 140 g | 160 g |

Any master but Tanka can take on the next bird as her apprentice. That retires the mother for good, and takes no time, so the date, pots, basket, tray and mornings left all stay. The apprentice begins with every skill at 5, and no nests, record or ribbons. She's gifted in the skill that you choose, and each gain in it is doubled.

The sampler has a cloth for each bird, from the present one back to Darzi. Once Tanka is a master, the page shows the four first masterpieces side by side, and she can sew on.

- It's proved who's a master, who can retire, what retiring leaves as it was, and how the apprentice begins.
- It's proved that each nest is just one bird's, and that a new one is the present bird's. A bird's record, ribbons and next goal go by her own nests. Nothing changes another bird's skills or nests, or a retired bird's gift or dates.
- The gift's doubling is only tested, and so is what a nest needs for each ribbon or goal, "Masterpiece" included.

### The mother's stitch

In each of an apprentice's first three nests, her mother flies in after the last peck, sews the first stitch, and leaves. It joins the two holes nearest to the row at the tip, and is snug after one tug. She takes the strand from the tray's bundles, never the litter. Of those that will reach, it's one that she trusts most, by the record that she retired with. She stays away only if there's no such pair of holes or no such strand, and that nest is still one of the three.

The stitch takes the place of one of her daughter's, so the tray and the advice count it. It adds to what the cradle holds, and faces the trials like any other. But it's in neither bird's record, teaches no skill, and is left out of the report's scores and memories. A replay has the mother too, and the close-up names her.

- It's proved when she comes, what she sews and with which strand, and that she sews nothing else. She always measures by eye, and no bird can make a masterpiece without that knack.
- It's proved that the stitch adds to no record or skill, and that only that stitch is played as hers.
- It's only tested that her daughter sews as usual if she stays away.

### The advice

The advice gives the first of these that applies to the present bird. Almond and teak are the tough plants, and a seedling counts as a plant. The spare plant is the first of turmeric, lemongrass, jasmine, cotton, almond and teak that can be dug up.

1. In an untouched game, it welcomes you, and suggests almond and cotton for the empty pots.
2. If a pot is empty, plant almond, or cotton if there's a tough plant already.
3. If there's no fiber plant, plant cotton in place of the spare plant.
4. If she'll run out of strands, not counting litter, leave out a bundle of the strongest fiber that's spare.
5. If the wind can snap her favorite fiber on the tray before her leaf would tear, swap it for the strongest that's spare, if that's stronger. Failing that, leave out less of it, if a stronger fiber is on the tray and she can do without a bundle.
6. If the wind can tear her favorite leaf and a tougher one is grown, dig up her favorite.
7. While there's time, practice her weakest skill.
8. Until she's a master, plant almond in place of the spare plant if there's no tough plant, and cotton in place of any turmeric once a tough plant is grown.
9. Let her sew. If she has too few strands and none are spare, it says so. While Dhaga or Tanka isn't a master, and the garden lacks teak or jasmine, it adds that her masterpiece calls for both.

**The advice never asks for something that you can't do, and doing as it says ends with her ready to sew.**

- That's proved, whichever pot or plant you pick where it leaves a choice, and with a swap counted as done once you've done both halves. Following it never digs up your last tough plant or your last fiber plant.
- It's proved that step 4 names the strongest spare bundle, that step 5 warns only of a fiber that the season's wind can snap in the leaf that she'll choose, and that a master is never given step 8.
- It's proved that step 9 says that all is well only if the tray has a strand for each stitch that she plans, and says that none are spare only if she has too few and the basket is empty. Teak and jasmine are called for just when it says. Until she's a master, it's reached only in a garden with a fiber plant and a tough plant, and no turmeric beside a grown tough plant.
- It's only tested that following it never leads back to the welcome, which warning is given when, and which plant is the spare one if it isn't turmeric.

**From a new game, filling the pots and then doing as the advice says makes Darzi a master within 18 seasons, in at least 95 games of 100.** That's only tested, in simulated games. The rate is over 99 with the pots filled as advised, and 95.5 with them filled at random. It's also tested that teak, cotton and jasmine can make all four birds masters, with the right tray.

### The page

**Pressing "Practice" again in the same place drills the same skill, or does nothing.** A drill never scrolls the page, and whatever it can reword keeps room for its longest wording. If it clears the warning about an unreadable game, a blank strip stays until the season ends. The drill stays in view. It's beside the buttons in a wide window, or a sideways one from 640 px wide, and it stays at the top of a narrow one as you scroll.

**When a nest or a replay starts, the whole leaf, the caption and the show's three buttons are in view,** in any window from 320 px wide and 360 px high. The picture shrinks to make room, and the four masterpieces don't scroll into view if they appear just then.

**No dialog opens on a button that changes the game.** A pot's opens on "Leave it", beside its heading, so nothing is planted until you've moved to a plant and chosen it.

- All three are only tested, the first two in Chromium, in about two dozen windows.
- It's proved that the page starts over only after you've answered yes. It's only tested that the question was about starting over.

### Saved games

The game is saved in your browser. A season is decided and saved as soon as she starts, so skipping the show or reloading doesn't change it.

Tabs share one game. "Sew anyway" does nothing if another tab has ended the season that it was asked about, or retired the bird. Choosing a daughter does nothing if another tab has retired her mother or started over. The page says so in each case.

**A saved game is checked whenever it's read,** and each nest is sewn again. If the game can't be read, the page says so and starts a new one. It refuses a game that has any of these:

- an impossible stitch, loose end, move or clutch
- a nest whose seams or outcome don't follow from its moves and trials
- litter for a bundle
- a retired bird with no masterpiece
- a visit that no mother could have made

**A game from an earlier version opens with the same nests and ribbons.** One from before there were daughters is Darzi's. A saved nest may have eggs beside a gap of up to 33.5 mm, since an earlier version allowed that.

- It's proved that sewing a nest again can't stop with an error, and passes just the nests whose stitching follows from their moves and trials.
- It's proved that the checks on daughters and visits refuse no game from before those came. In such a game, Darzi became a master with the same nest, and a bird's record counts every stitch in her nests. That it then opens with the same ribbons is only tested.

## Limits

- The advice doesn't undo every poor start. If you fill both pots without it and plant no cotton, Darzi's rate can fall below 95 in 100. The worst is about 87, for jasmine beside anything but teak or cotton.
- The advice alone seldom makes Dhaga or Tanka a master, and it promises nothing for any daughter.
- After a drill, the picture keeps the scrap leaf, even while the advice names another.
- The captions and the advice aren't announced to a screen reader, and a season's last drill drops the keyboard's focus.
- A window that's under 640 px wide and under 544 px high shows the practice buttons and not the drill. There, the news of a knack can cover them until it goes.
- The game is one text in local storage, which has room for about 750 nests. After that, the page says that it can't save. A browser that's killed can lose the last minute.
- If one nest can't be read, the whole game is set aside under `tailorbird.unread`, and the page can't bring it back. A damaged game that fills over half of the storage can't be set aside, and later saves then fail.
- Going back to an older page loses data when it next saves. One from before there were daughters reads every nest as Darzi's, and drops the daughters. One from before there were visits takes a mother's stitch for her daughter's, and forgets the visit.
- A player can edit a save, which cheats nobody else. Nothing checks that its strands, choices, skills or damage were honestly come by, since it doesn't keep past trays, gardens, drills or gusts. Nor does anything check that its holes are on the leaf, or that its trials stopped at the first that left a nest unsafe.

## The code

The code is in site/src, and a file's tests are beside it.

| Where | What it has |
|-|-|
| rules/ | This is the game, with its claims. game.stet plays a season, sewing.stet sews a nest, ordeal.stet puts it through its trials, and nest.stet is what the sampler keeps. retracing.stet and old_measure.stet check a saved nest. |
| story/ | This retells the game as beats, captions, advice and reports. blame.stet says why a nest was lost. |
| art/ | This draws the garden, the birds and the nests. |
| ui/ | This has the panels. steady.stet lays them out, and keeps "Practice" still. Any words above that button that a drill can change need its `RoomFor`. |
| app.stet, play.stet, theater.stet | These are the page, the game that it keeps, and the show that it plays. |
| fixtures/ | This has the tests' shared helpers, and the games that earlier versions saved. |

Four files are only for proofs, and never run in the page. sketch.stet says what each move does, choices.stet what she may choose, mending.stet why mending adds no stitch to her plan, and following.stet what it is to follow the advice. Those, `course`, `is_stitched_below` and the tests' `fair_blame` restate the code on purpose, so don't merge them with what they check.

The sampler is one list for the whole family, and a handover for each retired bird says where her nests end. A nest's moves include any of her mother's, and its visit says which two those are. A saved game calls the pots "beds". Since reading replays each nest, a change to a move, the trials, a clutch, what's safe, what makes a masterpiece or when a mother comes can make players' games unreadable. `stet check` stops such a change, and rules/saving.tests reads the old games.

The page uses Stet's look, icons, dialog, tabs, toasts, data_table and zoomable. It leaves out tooltips, since each explanation is written where a touch screen can show it, and shortcuts, since a season takes only a few presses. Her record is a pair of ranked lists and not a data_table, because its order is her preference and isn't the player's to sort.
