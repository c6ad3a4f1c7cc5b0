# Pouring Over Coffee

A kettle over a cutaway cone of coffee grounds, written in Stet and drawn by WebGPU. Water seeps between the grains and takes up three flavors, which color it: sour yellow first, then sweet orange, then bitter violet. The cup fills in layers of whatever came through, and at the last drip the bed turns into a map of where the water went. Wet grounds go on steeping during a pause, as real ones do, and may become "washed bare" that way.

- **Press and hold to pour.** The higher you hold the kettle, the harder it pours. A hard pour digs craters and channels, and washes dust down to clog the paper. Dust in a cell that a crater has emptied stays there until water comes. When the picture has the focus, the arrow keys, Space, C and B work too, and a note says so, except on a touch screen.
- **The kettle waits while any wave is near the rim.** The hint says so until the water has been clear of the rim for three seconds, unless the kettle is emptied or shut, or there's a new bed.
- **Mix clicks and keys.** A click or a tap on any button or view, or elsewhere in their panels, leaves the focus with the picture, so Space never presses what you last clicked. A held pour goes on through a change of view. A new bed ends it, and it then takes a new press to pour. A control that you reach with Tab works by its keys, and keeps the focus.
- **Choose a grind,** and try for a cup that's "Sweet and balanced". Each fresh bed has its clumps in new places, and your last three cups stay on the counter. Pressing the grind that you already have changes nothing, unless a recipe is lit, when it lays a fresh bed and hands you the kettle. Another grind, a recipe and "Fresh bed" start over without asking. Nothing is saved across a reload.
- **Pour by the scale.** The bed counts as 16 g of coffee. Poured is the whole grams that have left the kettle, and Left is the rest of 250. Ratio is Poured over 16, and Extracted is the flavor in all of this brew's cups as a percentage of 16 g. Both are rounded down to a tenth.
- **"Enough water"** shuts the kettle for the rest of the brew, which drains and finishes as usual. It's available from the first water until the kettle is empty or shut. A recipe's light goes out, and the brew is your own.
- **"Swap the cup",** or C while the picture has the focus, puts the cup first on the counter and an empty one under the cone. It's available while the brew is unfinished and the cup holds 20 g. A recipe or a held pour goes on. Either of these two buttons ends the tour for good, unless it's unavailable, when pressing it changes nothing. Holding C down swaps only once.
- **"Bring it back",** or B while the picture has the focus, makes the first cup on the counter and the cup under the cone trade places, each just as it is. New drips land on top of what the returned cup holds. It's available while the brew is unfinished, the cup under the cone holds 20 g, and the first cup on the counter is one of this brew's. Otherwise pressing it changes nothing. A recipe or a held pour goes on, and each press trades once, however long it's held.
- **A swipe presses none of those three buttons.** A finger that has strayed over 15 pixels from where it landed is swiping, even if it comes back, and it doesn't scroll the page either. Any other finger presses once, as it lifts.
- **Read the cup** by its marks, which are numbered every 50 g. "In the cup", Strength, the layers and the verdict are those of the cup under the cone, while the flavor bars count every cup of the brew. A list gives the verdict, grind, grams and strength of each cup on the counter, and the cups of a brew with a swap are numbered, including the one under the cone, whose number is below it. A cup keeps its number wherever it stands, and a swap's new cup gets the next unused one. A brew's last cup is poured away if it has under 20 g, even after a swap.
- **Look inside** at the water, at the flavor that's left, or at the map. Each view has a legend, and the Water view also has a key to plain, sour, sweet and bitter water, in the picture's own colors.
- **Or just watch.** Left alone, the kettle tours three ways to pour.

To run it:

    stet run      # serves it at http://127.0.0.1:8080
    stet prove    # proves the claims
    stet test     # runs the tests, some of them in Chromium

## The rules

Grounds, water, flavor and dust are counted in whole units, in a ledger. The physics asks for things to be moved, but only the ledger can move them. These rules are **proved**, through every step of a brew. "A brew's cups" means all that it has filled, even those that have been pushed off the counter.

The coffee:

- **Each flavor is always in the grounds, the water or the brew's cups, and its total never changes** during a brew. Nor do the totals of water, grounds and dust. Flavor that has left the grounds always has water to carry it.
- **Dry grounds give up nothing,** not even dust, and even if they were wet before. Nothing in a dry cell of the bed changes until water comes to it, and cells that water has never reached are exactly as they began.
- **Water never overfills a cell by more than an eighth** at the end of a step.
- **A brew doesn't finish until it has drained.** Its kettle is empty or shut, and under two grams of loose water are left, which is water that the grounds don't cling to. Measuring that water is only tested. That every brew does finish is only tested too.
- **A finished brew never changes,** though its kettle can be moved.

The cups:

- **The verdict comes only from what dripped.** Each cup begins empty, and gains only the drips that land while it's under the cone. Two cups with the same contents get the same verdict.
- **Each verdict has its band,** in the table below. A cup that's called sour has over a third of its flavor sour, and one is only called balanced if sweetness leads.
- **A cup's layers add up to its contents,** and a layer never changes once it's covered.
- **A brew's cups add up exactly to all that has dripped,** in water and in each flavor.
- **Swapping and trading cups change nothing in the cone.** The same pour gives the same drips, whichever cups catch them. It's only tested that the pour itself goes on as before, from a recipe or by hand.
- **Trading two cups spills nothing, and pours nothing from one into the other.** Each has exactly the layers and the number that it had, and the other cups stay put.
- **An earlier brew's cup never comes back,** since it would bring in coffee that this bed never gave. "Bring it back" does nothing until this brew has had a swap.
- **No two cups of a brew have the same number.** A swap's new cup gets the next unused one.
- **A cup on the counter never changes.** A cup is kept if it holds 20 grams, and stays until it's brought back, or pushed off by three cups in front of it. It keeps its number if its brew had a swap, and otherwise has none.

The controls:

- **"Enough water", "Swap the cup" and "Bring it back" each work just when they're available,** as set out above. Otherwise they change nothing at all.
- **After "Enough water", the kettle gives that brew nothing more,** whatever is held. Nothing else shuts the kettle, and a fresh bed's is full and open.
- **While no recipe is lit, only another grind, a recipe or "Fresh bed" clears your brew away,** and each of those always does. The grind that you already have changes nothing. While a recipe is lit, even after a swap or the last drip, that grind clears the brew away too.
- **Only the tour clears a brew away unasked.** It does so once the brew has finished, or when you pour after its kettle is empty.
- **The tour ends for good** when you pour, ask for a new bed, shut the kettle or swap a cup. A pour takes the kettle from any recipe.

The figures:

- **The page is given each cup's own verdict and number.** The verdict is marked as final just when the brew has finished.
- **The flavor bars, "Still dry" and "Washed bare" are right to the nearest percent,** except the water's part of a bar, which is within one. Grounds are still dry if water has never reached them, and bare if under a fifth of their flavor is left.
- **The hint is never "Press and hold to pour" while a pour is held.** Knowing that one is held is only tested.
- **The scale's four figures are right,** and rounded as set out above.

| The cup's flavor | Strength under 0.15% | From 0.15% | From 1.3% | From 1.81% |
|-|-|-|-|-|
| At least 24% bitter | water | hollow | bitter | bitter |
| Otherwise, at least as sour as it's sweet | water | sour | sour | sour |
| Otherwise | water | thin | balanced | heavy |

The table uses the words on the cups' tags, so "heavy" is the verdict "Rich and syrupy", and "water" is "Hot water".

The proofs stop short of the page itself. It's only tested that each button and key asks for the right thing, that the page runs the brew, and that the words, the figures and the picture show it truly. Nor do the proofs say that the physics moves things to sensible places, or that nothing panics. Indexes and sums are **checked at run time**.

These are **only tested**, on particular pours:

- How water seeps, pools, wells up and drains, and how fast each flavor dissolves. A fine grind is slow and bitter, and a coarse one is quick and sour. A pour in one spot washes one side bare and leaves the other dry.
- A hard pour digs a channel and clogs the filter, and a gentle one moves no grounds. The hint says which it is.
- The flows that the map's rivers are traced from are just the water that seeped.
- Until there's a new bed, the kettle pours for as long as anything is held, and of several fingers the first one steers. Every button and view leaves the focus and a held pour as set out above, by mouse, finger or key. A pour goes on through a swap or a trade by a second finger too. Each tap, click or press of a key trades just once, and a swipe presses none of the three buttons. Keys with Alt, Ctrl or Meta are left to the browser.
- The kettle stays below the top of the picture at any height or tilt, in any window. In a narrow one it may leave by the side.
- Coffee that stands at a mark weighs what its number says. The numbers keep beside their marks, and clear of each other and the drips.
- The figures for the time and the clogging.
- With none of the three buttons used, the three recipes on Medium make exactly the cups that they made before there were buttons.
- At 1280 by 760 and at 390 by 800, the scale, all three buttons and the whole picture are on the screen together, and nothing covers the cone or the cups.
- No change of hint or verdict moves the three buttons, in windows from 240 to 1920 pixels wide.
- The cone doesn't overflow, since the kettle waits when it's full and waves stop short of the paper's edge.
- Every brew finishes by itself once its kettle is empty or shut, wherever the last of its water lies, and with no puddle left on the bed. One that's trapped on dry grounds soaks in once the rest has drained.
- Each verdict has the right headline and remark, each stage of a brew the right hint, and each view the right legend and key. The hint about the rim stays up for its three seconds, and no longer. The page shows the verdicts and figures that it's given, with each tag under its own cup and clear of the others.
- The picture matches the ledger. The tests look for the grounds, water, kettle, stream, drips, dust, steam, foam, cups and map, on a GPU that runs in software. It hasn't been tried on a real one.

It's a toy and not a brewing guide. Its numbers were chosen so that a brew takes about a minute, or two if the filter clogs, and a real cup wouldn't stay in layers. Its allowances are two grams for the loose water that a brew may end with, and an eighth for how far a cell may be overfilled. Steam and splashes are only for show, and take nothing from the ledger.

## The code

It's all in site/src.

| Where | What |
|-|-|
| rules/ | The ledger, the cup, the dust and the verdict, with their claims. Start with ledger.stet. |
| physics/ | What moves where, on the CPU. brew.stet calls the rest, and keeps the cups, which the rest never sees. |
| drawing/ | The shaders. scene.stet calls the rest. There are no images or meshes. |
| world.stet, shelf.stet | The brew, the tour and the earlier cups. |
| reading.stet, tally.stet, scale.stet | The verdicts and figures that the page is given. |
| app.stet, page/ | The frame loop, the input and the panels. |

The page uses Stet's look, icons and tabs. It leaves widgets/shortcuts, which runs a command at each press, because pouring needs to know how long a key is held, and C and B belong with those keys. It leaves extra/data_table too, since the counter's list is three short entries in a narrow panel, with nothing to sort or filter.
