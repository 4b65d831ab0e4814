# Reviews

## 2027-01-08, after road works (83e6c12)

I read all the code, and drove the built page in Chromium with a mouse and with emulated touch. I
tried two tabs, Undo after New, a file and a save cut short, full storage, a save from the page
before road works, and 480 blocks with closures (5 seconds to plan, or 14 with four sweepers).
Outside the browser I closed and reopened each block of the sample, with and without pins, and
took all of Costly signs' advice with each one closed. I also closed and reopened blocks in 4,000
random towns, with the simulated driver following each sheet. Nothing panicked, no route broke rules
1 to 6, and each saving was what its advice said. I didn't try paper or a real phone.

Positions below are in feet east and south of the yard. Each town has a new town's one sweeper.

### Bugs, worst first

**1. Drawing over a closed street that bends a little sends the sweeper through the works.**

- Input: the ticket's square town, but with a corner in Main St's middle block at (1980, 40), so
  that it bends by 40 ft. Close the block from 1st Ave to that corner. Monday has 2.0 mi brushes up.
  Now draw Main St again, by clicking the yard and then the dead end, as in the ticket's case 4.
- Right: Monday still goes round by Mill St, or the street is refused. The ticket says that drawing
  over a closed block doesn't reopen it, and README.md that drawing over adds only what's new.
- Seen: with no warning, a second, open Main St is laid from 1st Ave to 2nd Ave. Monday drops to
  1.0 mi, the sheet says "Continue on Main St, left fork", and its map shows one road, with the
  route running under the barricade. The two blocks start together and are never more than 40 ft
  apart, which rule 11's 25 ft lets by.
- The sample does it too. Close River Rd from 3rd Ave to 5th Ave, and draw it again between those
  corners. It gets two open blocks under the barricades.

**2. A pin that can be kept is marked as not kept, and reopening a block can leave it so.**

- Input: six dead-end streets from the yard, each posted on both sides for Monday. North St to
  (0, -4400) and South St to (0, 4400) have 8–9 AM. East St to (4400, 0) and West St to (-4400, 0)
  have 9:30–10:30 AM. Oak St to (3100, 3100) and Elm St to (-3100, -3100) have 11 AM–12 PM. Pin all
  12 curbs in that order, going out and back along each street.
- Right: the pin is kept, with a refill after South St and another after West St. Each pair of
  streets takes 50 minutes, and a trip to the yard may come between a pin's curbs. Given a file
  with just that order of stops, the page shows it as legal and the pin as kept.
- Seen: "No route was found that sweeps all of these in this order". It sweeps South, North, West,
  East, Elm and Oak, with those same two refills. Three tries of Redo the rest changed nothing.
- Open that file, close East St and reopen it, and the pin goes from kept to not kept. README.md
  says that it's marked so only "until the block reopens".

**3. On a touch screen, a name that was typed is lost when the map is tapped.**

- Input: in the sample, under Streets, tap a block of Maple St and type "Pine St" as its name. Then
  tap a block of Church St, without pressing Enter.
- Right: the first block is Pine St, as it is after the same steps with a mouse.
- Seen: it's still Maple St, and nothing says so. A new town name is lost in the same way. This
  happened at a phone's size and, for the street, at a tablet's.

**4. A short closed block has no mark that can be seen, if it's beside the yard.**

- Input: Depot Rd runs 120 ft east from the yard, and Main St carries on from there. Close Depot Rd.
- Right: a barricade shows, since every map marks a closed block.
- Seen: the yard's symbol hides all of it, under Streets and on the sheet, though the key explains
  the mark. On a closed one-way block of 160 ft, the arrow hides the stripes, and only the two posts
  stick out.

### For the owner to decide

README.md allows each of these. I tried them, and each could hurt.

- **An old tab erases every closure.** A tab that still has the page from before road works routes
  through a closed block. Renaming the town there reopened it in the new tab too, with no warning.
- **Costly signs advises new signs because of road works, and doesn't say so.** In the sample, close
  Market St from 3rd Ave to 4th Ave. It offers to move eight of River Rd's curbs from Thursday to
  Friday to save 1.7 mi a week, which it doesn't offer while that block is open.
- **Costly signs can take most of a block's parking if its signs already overlap.** One side was
  posted 8–10 AM and the other 9:45 AM–12 PM, with a shift that ends at 9:30. It offered 8–10 AM for
  both, which leaves nowhere to park for two hours, where it was 15 minutes.
- **A sheet never mentions a barrier.** With the next block of a straight Main St closed, it says
  "Sweep right curb 1,320 ft to the bend" and "Turn around on Main St". There's no bend.
- **A sheet's map leaves out a closure that's far from its route,** while its key still lists the
  mark. The ticket says "Every map marks a closed block".
- **Closing and reopening can leave a day worse than it was,** and only Undo is sure to bring the
  old routes back. Two of the 4,000 random towns missed one more curb. The sample, with a 1.5-mile
  tank and each day pinned whole, drove up to 0.9 mi more in a day, counting trips to the yard.
- **A file in which an open block overlaps half of a closed one is opened,** and routes use the
  open one. I made that file by hand.

## 2027-01-08, a second look (3f1f373)

The code is as it was for the review above, so its bugs stand and aren't repeated here. In Chromium
I drew towns with small slips of the hand, changed whole streets, painted signs, searched Curbs,
typed odd numbers under Sweeper, typed and edited during planning, printed to PDF, and timed 480
blocks with many pins. Outside the browser I made up to five edits in a row in each of 1,500 random
towns (drawing, dragging, pinning, moving the yard and taking advice), and took all the advice in 72
variants of the sample and 300 crowded grids. Nothing panicked, each of the 1,500 read back as it
was saved, and their sheets all led the simulated driver right. I didn't try paper or another
browser.

Positions are in feet east and south of the yard. Each bug's town was drawn with the mouse in a
blank town, in the order given.

### Bugs, worst first

**1. A street that's drawn just beside a corner lets a route make that corner's forbidden turn.**

- Input: draw Main St from (0, 0) to (2640, 0), and 2nd Ave from (1320, 660) to (1320, -1320). At
  their corner, forbid the left turn onto 2nd Ave going east. Draw Broadway from (620, 660) to
  (1940, -660), which misses the corner by 28 ft. Post the east side of 2nd Ave's long north block.
- Right: the sweeper doesn't get from Main St onto 2nd Ave by turning left there, since SPEC.md says
  that no route makes a forbidden turn. With Broadway drawn 20 ft farther east, it turns right and
  comes back up 2nd Ave, for 1.0 mi brushes up.
- Seen: with no warning, the directions say "Left onto Broadway", "Brushes up 57 ft to 2nd Ave" and
  "Left onto 2nd Ave", for 0.8 mi. The map shows one intersection, with no island in it, and the
  route turns left there under the no-left-turn sign.

**2. "Change all blocks" leaves out part of a street that forks, so closing it leaves some open.**

- Input: draw Main St round a green, through (0, 0), (600, 0), (1200, -200) and (1800, 0), and then
  through (600, 0), (1200, 200), (1800, 0), (2400, 0) and (3000, 0). That's seven joined blocks.
  Draw Mill St through (0, 0), (0, 800), (2400, 800) and (2400, -600), and Elm St from (3000, 0) to
  (3000, 600). Post Elm St's west side. Click Main St's first block, choose to change all its
  blocks, and tick "Closed for road works".
- Right: all seven are closed, and Elm St is missed. The ticket says that a closure, like a block's
  other settings, "can be changed for all of a street's blocks at once".
- Seen: the button says "Change all 5 blocks", whichever of the seven is clicked. The two east of
  the green stay open, and the directions send the driver "Right onto Main St". Only the count and
  the map show that they were left out.
- Choosing "One-way east" in the same way leaves those two blocks two-way, and makes the two south
  of the green one-way west.

**3. Two streets can be joined on the map, but not for the routes.**

- Input: draw Main St from (0, 0) to (2640, 0). Draw 1st Ave and 3rd Ave north from its ends to
  y = -1320, and 2nd Ave from (1320, 0) to (1320, -1280), which is about 8 pixels short. Draw North
  St from the end of 1st Ave to the end of 3rd Ave. Post 2nd Ave's east side.
- Right: 2nd Ave joins North St, or else the map shows a gap. They do join if the same clicks draw
  North St first.
- Seen: the map shows an ordinary T junction, but the directions say "Sweep right curb 1,280 ft to
  the dead end" and "Turn around on 2nd Ave". That's a U-turn at the junction, by a sweeper that
  isn't set to make them. Make 2nd Ave one-way north, and its curb is missed, with "There's no legal
  way back to the yard from there". The routes are the same if it's 60 ft short.

### For the owner to decide

- **"Change all blocks" also stops at a gap in a street.** In the sample, closing all of 3rd Ave
  from its block south of Church St closes four of its five blocks. Monday still sweeps the fifth.
- **With "Change all blocks", changing one part of a sign replaces the whole sign on every block.**
  In the sample, click Main St's west block and end its north side at 10:30. That side's Wednesday
  signs, and its Monday and Thursday ones, all become Monday 8–10:30 AM, with no warning.
- **Only a route's first printed page says whose it is, or for which day.** The sample's week takes
  11 pages. Monday's second and third have just numbered lines, so a fleet's are easily mixed up.
- **A sheet's map can't be read in a big town.** For a route that reaches 8,400 ft from north to
  south, the street names and step numbers are about 2 points high.
- **Costly signs can advise a change that makes more of those very curbs missed.** It did in 4 of
  the 300 crowded grids. Once it moved a street that was fully swept on Tuesday to Monday, where 4
  of its 10 curbs were missed. The week did miss 2 fewer, which is the only figure for misses that
  a card gives.
- **Pins slow planning down more than README.md's times suggest.** With 480 blocks and four
  sweepers, an edit took 7 seconds with no pins, and 21 with 40 pins of six curbs. Once the sweeper
  that had half of those pins was taken off its weekdays, an edit took 35.
