# Reviews

## 2027-01-09, at ee48565

### Bugs
**1. While Restore is on, a refused hatch can say to wait for the pumps, and waiting doesn't open it.** It's minor, since the hatch gives new advice when Restore ends.

- **Input:** Open `/?storm=7`. At 0:00 touch the Greenhouse's pump and press Seal, and then touch the Cupola's pump without sealing it. At 1:00 the Hub reads 76.0, the Greenhouse 0.9 and the Quarters 100.0. Press R, and point at the hatch between the Greenhouse and the Quarters. Then give no order for 15 seconds, and touch that hatch.
- **Right answer:** Advice that opens the hatch after 15 seconds. README.md says that the forecast allows for pumps that are already running, and that advice only fails because of other rooms' pumps, a strike or an errand. None of those happens here.
- **What it did:** It said "100 kPa across this hatch, and it opens at 20. Wait 15 seconds for the pumps.", and still said to wait at 1:03. The refill stopped by 1:04, and at 1:15 the hatch refused with 27 kPa across it. If R is pressed twice at 1:00, the same advice works.
- **How often:** Of 2,000 random games on station 7 and storm 7, that advice was given 48 times during a Restore with no other room's pump running. It failed 25 times.

### For the owner to decide
- **Should Restore reach a full room when the Hub has leaked?** README.md says that a hatch may refuse if the tanks ran dry or the Hub was pumped out. It also does after ordinary leaking, with air in the tanks. In `/?storm=7`, seal the Greenhouse at 0:00 with its pump off, and press R at 2:10. The Hub reads 74.8 and the Greenhouse 100.0, and both of its hatches stay shut, with 116 kg in the tanks. One message shows, which says "this hatch" without naming it, and doesn't mention the other.
- **Should the rooms' labels be readable on the smallest phone on its side?** On a touch screen at 568 by 320, storm 7's names and gauges run into each other until you zoom in: Greenhouse over Quarters, and Laboratory, Reactor and Workshop over one another. They're clear at 667 by 375 and at 320 by 568.

### What was tried, and found sound
- **Whole games, without the page.** Watch finished stations 0 to 1199 and weathered storms 0 to 999, and never missed a hole. It took over 700 stations and 400 storms after random sealing, pumping and Restore, and never got stuck, though 4 of those storms were lost. Every Restore in the 2,000 games above ended within 7 seconds.
- **Errands.** Every touch on a floor or a hull of 600 stations, at twelfths of a tile, sends the caretaker to that room's floor. No errand got stuck on 800 stations with random touches, Seal and Restore.
- **The page, in Chromium.** N, T, R, W and S with the help open over a game that's under way; R with Ctrl, Alt or Shift; a finger that's down as the score opens; a second try at a station; a better best from another tab; a stored best that isn't a number; losing the GPU; a weathered storm's dialog on three small touch screens; and 200 random steps from each of three addresses.
- **Two gaps that README.md names.** Starting other rooms' pumps can spoil a hatch's advice, and it then gives new advice. In a wider font (DejaVu Sans), a long hint takes a third line at 320 by 568 and rises over the edge of the station's frame, and every button stays inside the window. Neither does much harm.
- **Not tried:** a real GPU, a real phone, or any browser but Chromium.
