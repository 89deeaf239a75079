# Room for One More Seed

A flower head that grows by one rule: each seed settles as near to the center as it can without overlapping anything. Nothing that places a seed knows of an angle. Left alone, the sunflower's spirals climb through 2, 3, 5, 8, 13, 21, 34, 55 and 89, and its seeds come to lie 137.5° apart.

    stet run    # serves the page, for a browser that has WebGPU

- **Shrink or swell** the coming seeds. A seed is painted green where a row splits or begins, and pink where one merges or ends. One that splits a row one way and merges rows the other is half green and half pink. A view of the rows that run one way paints only their changes.
- **Wedge in a pebble** by clicking beside the seeds, and see whether the pattern heals. There are forty.
- **Point at a seed** to trace its spirals, and to count those that cross a ring there.
- **Change the view** to see the contacts, or the rows that run one way, numbered so that a class can check the count. Zoom in as far as the first seed.
- **Pause, step or rewind.** Rewinding puts seeds back in the packet.
- **Try another packet.** They differ only in the sizes and number of their seeds, and give doubled Fibonacci numbers, Lucas numbers, 50 and 81, a jumble or a honeycomb.

"How it works", on the page, lists the keys.

## The rules

Places and radii are whole numbers, on a square plot. These are **proved**, for any sizes and any order of sowing, wedging and taking back:

- No two seeds or pebbles overlap, and laying one moves no other.
- Each seed takes the innermost place where it fits: at every point of the plot that's nearer to the center, it would overlap something. A pebble likewise takes the free place that's nearest to where it's aimed.
- A seed is refused only if the packet is empty, or there's no room for it anywhere.
- The seeds in the head and those left in the packet always add up to the packet's starting count.
- Each contact that's found joins two seeds that touch. Touching allows for rounding, by about a thousandth of a full-grown seed's radius, and by a few hundredths of the smallest's.

These are **only tested**:

- The search for that place ends, and the place is a notch between two earlier discs. It's compared with a slow construction from every pair. Each packet fits the plot at the smallest size and the largest.
- The contacts with both sides of a notch are found, and are sorted into clockwise and counterclockwise. A count is the number of them that cross a ring, and it changes only at the splits and merges.
- The counts that the sunflower and the three "alike" packets pass through, and the sunflower's angle.
- What's drawn and what the page says. The tests look in the picture for seeds, paint, contacts, rings, pebbles and petals, and read the figures back. They use a software GPU, and the page hasn't been tried on a real one.

## What the brief left open

- **Sizes are chosen, though the angle isn't.** Equal seeds make a honeycomb, as Peas shows. So a sunflower's seeds grow along a smooth curve, which was picked from a wide range that give Fibonacci numbers. The slider scales that curve, and eases to a new size over a few laps of the rim at most.
- **The center is a point that no seed may cover,** so the first two seeds meet there and make the first notches.
- **An old hole is a notch too.** Seeds that have shrunk far enough fill the holes before they go back to the rim, and their contacts are counted and painted like any others.
- **No spiral runs through a pebble,** and a seed that touches three discs is taken to rest on the outer two.
- **The rim's count is taken about a seed's width in,** where the contacts are complete: even the smallest seed that's still to come couldn't touch one that's inside the rim. That goes by where the slider stands. Moving it down afterward can send seeds into holes inside the rim, and the counts and the paint there then change with the contacts. The graph keeps what was counted at the time.

## The code

It's all in site/src. room.stet and head.stet have the rule, contacts.stet and spirals.stet do the counting, and garden.stet and world.stet grow a head over time. art/ draws it, and app.stet is the page.

The page uses Stet's look, icons, dialog, shortcuts, gestures and zoom buttons. It leaves out extra/zoomable's frame, which would stretch the canvas where this has to draw it afresh at up to a thousand times the size. It leaves out tabs, since the four views share one canvas, and toasts and tooltips, since a hint should stay up while a class reads it.
