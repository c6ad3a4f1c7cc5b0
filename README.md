# Pouring Over Coffee

A kettle over a cutaway cone of coffee grounds, written in Stet and drawn by WebGPU. Water seeps between the grains and takes up three flavors, which color it: sour yellow first, then sweet orange, then bitter violet. The cup fills in layers of whatever came through, and at the last drip the bed turns into a map of where the water went.

- **Press and hold to pour.** The higher you hold the kettle, the harder it pours. A hard pour digs craters and channels, and washes dust down to clog the paper. When the picture has the focus, the arrow keys and Space work too.
- **Choose a grind,** and try for a cup that's "Sweet and balanced". Each fresh bed has its clumps in new places, and your last three cups stay on the counter.
- **Look inside** at the water, at the flavor that's left, or at the map.
- **Or just watch.** Left alone, the kettle tours three ways to pour.

To run it:

    stet run      # serves it at http://127.0.0.1:8080
    stet prove    # proves the claims
    stet test     # runs the tests, some of them in Chromium

## The rules

Grounds, water and flavor are counted in whole units, in a ledger. The physics asks for things to be moved, but only the ledger's methods can move them. These are **proved**, for every call that returns:

- **Each flavor is always in the grounds, the water or the cup, and its total never changes.** Nor do the totals of water, grounds and dust. Flavor that has left the grounds is never without water to carry it.
- **Dry grounds give up nothing,** even if they were wet before. Grounds that water has never reached are exactly as they began.
- **The verdict comes only from what dripped.** A cup begins empty and changes only by a drip, in which it gains just what the water lost. Two cups with the same contents get the same verdict.
- **The verdict is fair.** A cup that's called sour has over a third of its flavor sour, and one that's called bitter or hollow has over a fifth of it bitter. A cup is only called balanced if sweetness leads and its strength is from 1% to 2%, and a range of good cups always are.
- **The cup's layers add up to its contents,** and a layer never changes once it's covered.

These are **only tested**, on particular pours:

- How water seeps, pools and drains, and how fast each flavor dissolves. A fine grind is slow and bitter, and a coarse one is quick and sour. A pour in one spot washes one side bare and leaves the other dry.
- A hard pour digs a channel and clogs the filter, and a gentle one moves no grounds.
- The cone doesn't overflow, since the kettle waits when it's full, and a brew ends once the kettle has been emptied.
- The page judges the right cup, and its picture and figures match the ledger. The tests look for the grounds, water, kettle, stream, drips, dust, steam, foam, cups and map, on a GPU that runs in software. It hasn't been tried on a real one.

It's a toy and not a brewing guide. Its numbers were chosen so that a brew takes about a minute, and a real cup wouldn't stay in layers. Steam and splashes are only for show, and take nothing from the ledger.

## The code

It's all in site/src.

| Where | What |
|-|-|
| rules/ | The ledger, the cup, the dust and the verdict, with their claims. Start with ledger.stet. |
| physics/ | What moves where, on the CPU. brew.stet calls the rest. |
| drawing/ | The shaders. scene.stet calls the rest. There are no images or meshes. |
| world.stet | The brew, the tour and the earlier cups. |
| app.stet, page/ | The frame loop, the input and the panels. |

The page uses Stet's look, icons and tabs. It leaves widgets/shortcuts, which runs a command at each press, because pouring needs to know how long a key is held.
