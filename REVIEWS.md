# Reviews

## 2027-01-08, after road works (83e6c12)

I read all the code, and drove the built page in Chromium with a mouse and with emulated touch. I
tried two tabs, Undo after New, a file and a save cut short, full storage, a save from the page
before road works, and 480 blocks with closures (5 seconds to plan, or 14 with four sweepers).
Outside the browser I closed and reopened each block of the sample, with and without pins, and
took all of Costly signs' advice with each one closed. I also closed and reopened blocks in 4,000
random towns, with the simulated driver following each sheet. Nothing panicked, no route broke rules
1 to 6, and each saving was what its advice said. I didn't try paper or a real phone.

Positions below are in feet east and south of the yard. Each town has a new town's one sweeper.

### Bugs, worst first

**1. Drawing over a closed street that bends a little sends the sweeper through the works.**

- Input: the ticket's square town, but with a corner in Main St's middle block at (1980, 40), so
  that it bends by 40 ft. Close the block from 1st Ave to that corner. Monday has 2.0 mi brushes up.
  Now draw Main St again, by clicking the yard and then the dead end, as in the ticket's case 4.
- Right: Monday still goes round by Mill St, or the street is refused. The ticket says that drawing
  over a closed block doesn't reopen it, and README.md that drawing over adds only what's new.
- Seen: with no warning, a second, open Main St is laid from 1st Ave to 2nd Ave. Monday drops to
  1.0 mi, the sheet says "Continue on Main St, left fork", and its map shows one road, with the
  route running under the barricade. The two blocks start together and are never more than 40 ft
  apart, which rule 11's 25 ft lets by.
- The sample does it too. Close River Rd from 3rd Ave to 5th Ave, and draw it again between those
  corners. It gets two open blocks under the barricades.

**2. A pin that can be kept is marked as not kept, and reopening a block can leave it so.**

- Input: six dead-end streets from the yard, each posted on both sides for Monday. North St to
  (0, -4400) and South St to (0, 4400) have 8–9 AM. East St to (4400, 0) and West St to (-4400, 0)
  have 9:30–10:30 AM. Oak St to (3100, 3100) and Elm St to (-3100, -3100) have 11 AM–12 PM. Pin all
  12 curbs in that order, going out and back along each street.
- Right: the pin is kept, with a refill after South St and another after West St. Each pair of
  streets takes 50 minutes, and a trip to the yard may come between a pin's curbs. Given a file
  with just that order of stops, the page shows it as legal and the pin as kept.
- Seen: "No route was found that sweeps all of these in this order". It sweeps South, North, West,
  East, Elm and Oak, with those same two refills. Three tries of Redo the rest changed nothing.
- Open that file, close East St and reopen it, and the pin goes from kept to not kept. README.md
  says that it's marked so only "until the block reopens".

**3. On a touch screen, a name that was typed is lost when the map is tapped.**

- Input: in the sample, under Streets, tap a block of Maple St and type "Pine St" as its name. Then
  tap a block of Church St, without pressing Enter.
- Right: the first block is Pine St, as it is after the same steps with a mouse.
- Seen: it's still Maple St, and nothing says so. A new town name is lost in the same way. This
  happened at a phone's size and, for the street, at a tablet's.

**4. A short closed block has no mark that can be seen, if it's beside the yard.**

- Input: Depot Rd runs 120 ft east from the yard, and Main St carries on from there. Close Depot Rd.
- Right: a barricade shows, since every map marks a closed block.
- Seen: the yard's symbol hides all of it, under Streets and on the sheet, though the key explains
  the mark. On a closed one-way block of 160 ft, the arrow hides the stripes, and only the two posts
  stick out.

### For the owner to decide

README.md allows each of these. I tried them, and each could hurt.

- **An old tab erases every closure.** A tab that still has the page from before road works routes
  through a closed block. Renaming the town there reopened it in the new tab too, with no warning.
- **Costly signs advises new signs because of road works, and doesn't say so.** In the sample, close
  Market St from 3rd Ave to 4th Ave. It offers to move eight of River Rd's curbs from Thursday to
  Friday to save 1.7 mi a week, which it doesn't offer while that block is open.
- **Costly signs can take most of a block's parking if its signs already overlap.** One side was
  posted 8–10 AM and the other 9:45 AM–12 PM, with a shift that ends at 9:30. It offered 8–10 AM for
  both, which leaves nowhere to park for two hours, where it was 15 minutes.
- **A sheet never mentions a barrier.** With the next block of a straight Main St closed, it says
  "Sweep right curb 1,320 ft to the bend" and "Turn around on Main St". There's no bend.
- **A sheet's map leaves out a closure that's far from its route,** while its key still lists the
  mark. The ticket says "Every map marks a closed block".
- **Closing and reopening can leave a day worse than it was,** and only Undo is sure to bring the
  old routes back. Two of the 4,000 random towns missed one more curb. The sample, with a 1.5-mile
  tank and each day pinned whole, drove up to 0.9 mi more in a day, counting trips to the yard.
- **A file in which an open block overlaps half of a closed one is opened,** and routes use the
  open one. I made that file by hand.
