# Pouring Over Coffee

This is a toy that shows home brewers what a pour does inside a cone of coffee. You steer a kettle over a cutaway bed of grounds, and see which parts are washed bare while others stay dry. The water takes up three flavors, which color it: sour yellow first, then sweet orange, then bitter violet. The cup fills in layers and gets a verdict, and at the last drip the bed turns into a map of where the water went.

It isn't a brewing guide. Its numbers were chosen so that a brew takes about a minute, or two if the filter clogs, and a real cup wouldn't stay in layers.

## Brew a first cup

You need Stet, and a browser that has WebGPU. Run this in the project's folder:

    stet run

1. Open http://127.0.0.1:8080. The kettle is already pouring, on a tour of three recipes.
2. Click **Slow circles** within the first minute, or else reload first, since each new bed is a little different.
3. Wait for the last drip. The verdict is **Sweet and balanced**, and the page shows these figures:

| Time | Poured | Ratio | Extracted | In the cup | Strength |
|-|-|-|-|-|-|
| 1:02 | 250 g | 1:15.6 | 19.8% | 221 g | 1.43% |

Now click **Fresh bed**, and press and hold over the cone to pour a cup of your own. The higher you hold the kettle, the harder it pours. You can also steer with the arrow keys, and hold Space to pour.

## The rules

A rule that's **proved** holds for every pour, and `stet prove` checks it. One that's **only tested** has been tried on particular pours by `stet test`, which needs Chromium and can take over half an hour.

The proofs cover the coffee's accounts, the cups, what each request does, and the figures that the page is given. They stop short of the page itself. It's only tested that each button and key asks for the right thing, that the page runs the brew, and that the words, the figures and the picture show it truly. The picture has only been tried on a GPU that runs in software. Nor is it proved that nothing panics, so indexes and sums are checked at run time.

### The coffee

Grounds, water, flavor and dust are counted in whole units in a ledger, and only the ledger can move them. "A brew's cups" are all that it has filled, even those that have been pushed off the counter.

These are proved:

- Each flavor is always in the grounds, the water or the brew's cups, and its total never changes. Nor do the totals of water, grounds and dust. Flavor that has left the grounds always has water to carry it.
- Dry grounds give up nothing, even if they were wet before. Nothing in a dry cell changes until water comes, not even the dust in one that a crater has emptied.
- No step ends with water overfilling a cell by more than an eighth.
- A brew doesn't finish until its kettle is empty or shut, and under two grams of loose water are left. After that it never changes, though its kettle can be moved.

These are only tested:

- Water seeps, pools, wells up and drains to sensible places, and the map's rivers follow the water that seeped. Steam and splashes are only for show.
- A fine grind is slow and bitter, and a coarse one is quick and sour. A pour in one spot washes one side bare, and leaves the other dry. Wet grounds go on steeping during a pause, and may be washed bare that way.
- A hard pour digs craters and channels, and washes dust down to clog the paper. A gentle one moves no grounds.
- The cone doesn't overflow, since the kettle waits while any wave is near the rim.
- Loose water is measured as all that the grounds don't cling to. Every brew finishes once its kettle is empty or shut, with no puddle left on the bed. One that's trapped on dry grounds soaks in once the rest has drained.

### The cups

These are proved:

- Each cup begins empty, and gains only the drips that land while it's under the cone. Its layers add up to its contents, and a layer never changes once it's covered. A brew's cups add up to all that has dripped.
- **Swap the cup** puts the cup first on the counter, and an empty one under the cone. It's available while the brew is unfinished and the cup holds 20 g.
- **Bring it back** makes the cup under the cone and the first on the counter trade places, each just as it is. It's available when a swap is, once this brew has had one. So an earlier brew's cup never comes back.
- Neither of those changes the cone or the recipe. The same pour gives the same drips, whichever cups catch them.
- A new bed puts the last cup on the counter if it holds 20 g, and otherwise pours it away. A cup there never changes, and stays until it's brought back or pushed off by three in front of it.
- A brew's cups have numbers just if it has had a swap. Each new cup gets the next unused one, and keeps it wherever it stands.
- The verdict comes only from what's in the cup, by the table below. A cup that's called sour has over a third of its flavor sour, and one is only called balanced if sweetness leads.

| The cup's flavor | Strength under 0.15% | From 0.15% | From 1.3% | From 1.81% |
|-|-|-|-|-|
| At least 24% bitter | water | hollow | bitter | bitter |
| Otherwise, at least as sour as it's sweet | water | sour | sour | sour |
| Otherwise | water | thin | balanced | heavy |

The table uses the words on the cups' tags, so "heavy" is the verdict "Rich and syrupy", and "water" is "Hot water".

### The controls

These are proved:

- **Enough water** shuts the kettle for the rest of the brew, whatever is held, and a recipe's light goes out. It's available from the first water until the kettle is empty or shut. Nothing else shuts a kettle.
- That button and the two for the cups change nothing at all while they're unavailable.
- **Fresh bed**, a recipe and another grind each start over without asking, with a dry bed and a full, open kettle. Asking for a recipe lights it, and a pour takes the kettle from it.
- The grind that you already have changes nothing, unless a recipe is lit, even after a swap or the last drip. Then it lays a fresh bed, and hands you the kettle.
- Only the tour clears a brew away unasked. It does so once the brew has finished, or when you pour after its kettle is empty. It ends for good when you pour, ask for a new bed, shut the kettle or swap a cup.

These are only tested:

- Left alone, the tour plays the three recipes in turn. Each new bed has its clumps in new places.
- The kettle pours for as long as anything is held, and of several fingers the first one steers. A pour goes on through a swap, a trade or a change of view. A new bed ends it, and it then takes a new press to pour.
- While the picture has the focus, the arrows and Space work, C swaps the cup and B brings one back. A note says so, except on a touch screen. Keys with Alt, Ctrl or Meta are left to the browser. Each press swaps or trades just once, however long C, B or "Bring it back" is held.
- A click or a tap on a button, a view or elsewhere in their panels leaves the focus with the picture, so Space never presses what you last clicked. A control that you reach with Tab works by its keys, and keeps the focus.
- A finger presses one of the three buttons by the scale as it lifts, even while another pours. One that's canceled, or has ever strayed over 15 pixels from where it landed, presses nothing and doesn't scroll the page.
- The brew waits while the browser has no GPU. Nothing is saved across a reload.

### What the page shows

It's proved that the page is given these:

- It gets each cup's own verdict and number, and the verdict is final just when the brew has finished. "In the cup", Strength and the main verdict are those of the cup under the cone.
- On the scale, Poured is the whole grams that have left the kettle, and Left is the rest of 250. The bed counts as 16 g, so Ratio is Poured over 16, and Extracted is the flavor in all the brew's cups as a percentage of 16 g. Both are rounded down to a tenth.
- The flavor bars count all the brew's cups. They, "Still dry" and "Washed bare" are right to the nearest percent, except the water's part of a bar, which is within one. Grounds are still dry if water has never reached them, and bare if under a fifth of their flavor is left.
- The hint is never "Press and hold to pour" while a pour is held. Knowing that one is held is only tested.

These are only tested:

- Time and Clogged are right, and each verdict has its own headline and remark.
- The hint tells each stage of a brew, and whether a pour is hard. The one about the rim stays until the water has been clear for three seconds, unless the kettle is emptied or shut, or there's a new bed.
- The views show the water, the flavor that's left, and the map. Each has a legend, and Water also has a key to plain, sour, sweet and bitter water, in the picture's colors. The last drip turns the view to Map once, and a new bed turns it to Water.
- The cup's marks are numbered every 50 g, and coffee that stands at one weighs what it says. The numbers keep beside their marks, and clear of each other and the drips.
- A list gives the verdict, grind, grams and strength of each cup on the counter. Each tag is under its own cup and clear of the others, and the cup under the cone has its number below it.
- The kettle stays below the top of the picture in any window, though in a narrow one it may leave by the side.
- At 1280 by 760 and at 390 by 800, the scale, its three buttons and the whole picture are on the screen together, and nothing covers the cone or the cups. No hint or verdict moves those buttons, in windows from 240 to 1920 pixels wide.

## The code

It's all in site/src. A file's tests are beside it, and the page's other tests are named for their subject, such as page/cups.tests and page/focus.tests.

| Where | What |
|-|-|
| rules/ | The ledger, the cup, the dust and the verdict, with their claims. Start with ledger.stet. |
| physics/ | What moves where, on the CPU. brew.stet runs a brew. cups.stet keeps the books of its cups, and cone_step.stet calls the rest, which never sees them. |
| drawing/ | The shaders. scene.stet calls the rest. There are no images or meshes. |
| world.stet, shelf.stet, lens.stet | The brew and the tour, the cups on the counter, and the views. |
| reading.stet, tally.stet, scale.stet | The verdicts and figures that the page is given. |
| app.stet, page/ | The page. session.stet has the frame loop, and steering.stet, keys.stet and tapping.stet have the input. The rest are the panels and the labels over the picture. |
| testing/ | The helpers that the page's tests share. |

The page uses Stet's look, icons and tabs. It leaves widgets/shortcuts, which runs a command at each press, because pouring needs to know how long a key is held, and C and B belong with those keys. It leaves extra/data_table too, since the counter's list is three short entries in a narrow panel, with nothing to sort or filter.
