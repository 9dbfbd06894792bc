# Reviews

## 2027-01-09, a second look, at 21438a1
This looked where the review below didn't. That one's bug and questions are still open.

### Bugs
**1. A refused hatch's advice can fail if its steps are taken a couple of seconds apart.** It costs the player time and air, but the hatch then gives new advice.

- **Input:** Open `/?station=7`. At 0:00 touch the Greenhouse's pump twice and press Seal, and then touch the Cupola's pump and press Seal. At 1:10 touch the hatch between the Hub and the Greenhouse. It says "22 kPa across this hatch, and it opens at 20. Pump out the Greenhouse. Seal the Hub and pump it out. Then wait 15 seconds." At 1:11 touch the Greenhouse's pump. At 1:14 touch the Hub's pump and press Seal. At 1:29 touch the hatch.
- **Right answer:** It opens. README.md says that it does 15 seconds after the steps are taken, and that they only fail because of other rooms' pumps, a strike or an errand. None of those happens here, and a person needs a moment to get from one room's controls to another's.
- **What it did:** The tanks filled, the advice changed to refilling both rooms, and at 1:29 the hatch refused with 38 kPa across it, more than before. It also refuses if the two pumps are started 2 seconds apart, and opens if that's 1 second. The new advice worked.
- **How often:** Without the page, a player who took 3 seconds to read and 1.5 for each press obeyed 4,611 refusals on stations and storms, and 15 failed. In 13 of those the advice was replaced during the wait. The other two were "Refill" beside a leaking room in a storm, and gave no sign before the hatch refused again.

**2. A refused hatch's advice shows an F8 key that does nothing.** It's minor.

- **Input:** Open `/?station=7`. Aim with the arrow keys at the hatch between the Greenhouse and the Quarters, and press E. Then press F8, and Enter.
- **Right answer:** The message shows no key, or else the key does something. Neither the help nor README.md mentions F8.
- **What it did:** The message had a key cap marked "F8" after its words. F8 and Enter left the message and the focus as they were. The cap also appears if the hatch was clicked and a key is pressed afterward.

**3. In a lost storm, a patch vanishes from the picture if the GPU is lost and found.** It's only cosmetic.

- **Input:** Open `/?storm=7`, patch the Cupola's hole after the first strike, and leave the storm to be lost. Press Look around, and call `tab.lose_gpu()`, which stands for a computer's long sleep.
- **Right answer:** The same picture of the station. README.md says that patches stay on.
- **What it did:** It drew frost where the patch had been, while the panel still read "1 of 6 leaks patched".

### For the owner to decide
- **Should an ordinary station's score open if Watch is turned on just after the last patch?** README.md says that it doesn't open while Watch is on. Patch station 7's last leak yourself, and press W within 1.5 seconds: it opens, and goes when Watch starts the next station. The player did earn it, so the rule may only need rewording.

### What was tried, and found sound
- **The games that the last review left.** Watch finished stations 1200 to 9999, so all 10,000 have now been played, and weathered storms 1000 to 5143. It never missed a hole.
- **Advice that's obeyed at once,** on many stations and storms, where the tests use only stations. It worked for all but 2 of 15,789 refusals in random play. Both were given and obeyed in the very tick of a strike, which no player could do.
- **Windows between the tested ones.** At about 260 widths from 320 to 1456, with a mouse and with a touch screen, and with the longest names and hints put in, no button left the window and neither bar changed its height.
- **Input, in Chromium.** Caps Lock, Enter held on a button, scrolling the help by keys, a right click, a drag that ends on a button, a tap with two fingers, a canceled touch, turning a phone, a window of 1 by 1, and 13 odd addresses. After a zoom by the wheel, the hint can describe where the pointer was until it next moves.
- **Full storage** gives the score, with a notice that it couldn't be saved. The page's memory stayed near 6 MB through 48 new games.
- **Not tried:** storms 5144 to 9999, hours of Watch, a real GPU, a real phone, or any browser but Chromium.

## 2027-01-09, at ee48565

### Bugs
**1. While Restore is on, a refused hatch can say to wait for the pumps, and waiting doesn't open it.** It's minor, since the hatch gives new advice when Restore ends.

- **Input:** Open `/?storm=7`. At 0:00 touch the Greenhouse's pump and press Seal, and then touch the Cupola's pump without sealing it. At 1:00 the Hub reads 76.0, the Greenhouse 0.9 and the Quarters 100.0. Press R, and point at the hatch between the Greenhouse and the Quarters. Then give no order for 15 seconds, and touch that hatch.
- **Right answer:** Advice that opens the hatch after 15 seconds. README.md says that the forecast allows for pumps that are already running, and that advice only fails because of other rooms' pumps, a strike or an errand. None of those happens here.
- **What it did:** It said "100 kPa across this hatch, and it opens at 20. Wait 15 seconds for the pumps.", and still said to wait at 1:03. The refill stopped by 1:04, and at 1:15 the hatch refused with 27 kPa across it. If R is pressed twice at 1:00, the same advice works.
- **How often:** Of 2,000 random games on station 7 and storm 7, that advice was given 48 times during a Restore with no other room's pump running. It failed 25 times.

### For the owner to decide
- **Should Restore reach a full room when the Hub has leaked?** README.md says that a hatch may refuse if the tanks ran dry or the Hub was pumped out. It also does after ordinary leaking, with air in the tanks. In `/?storm=7`, seal the Greenhouse at 0:00 with its pump off, and press R at 2:10. The Hub reads 74.8 and the Greenhouse 100.0, and both of its hatches stay shut, with 116 kg in the tanks. One message shows, which says "this hatch" without naming it, and doesn't mention the other.
- **Should the rooms' labels be readable on the smallest phone on its side?** On a touch screen at 568 by 320, storm 7's names and gauges run into each other until you zoom in: Greenhouse over Quarters, and Laboratory, Reactor and Workshop over one another. They're clear at 667 by 375 and at 320 by 568.

### What was tried, and found sound
- **Whole games, without the page.** Watch finished stations 0 to 1199 and weathered storms 0 to 999, and never missed a hole. It took over 700 stations and 400 storms after random sealing, pumping and Restore, and never got stuck, though 4 of those storms were lost. Every Restore in the 2,000 games above ended within 7 seconds.
- **Errands.** Every touch on a floor or a hull of 600 stations, at twelfths of a tile, sends the caretaker to that room's floor. No errand got stuck on 800 stations with random touches, Seal and Restore.
- **The page, in Chromium.** N, T, R, W and S with the help open over a game that's under way; R with Ctrl, Alt or Shift; a finger that's down as the score opens; a second try at a station; a better best from another tab; a stored best that isn't a number; losing the GPU; a weathered storm's dialog on three small touch screens; and 200 random steps from each of three addresses.
- **Two gaps that README.md names.** Starting other rooms' pumps can spoil a hatch's advice, and it then gives new advice. In a wider font (DejaVu Sans), a long hint takes a third line at 320 by 568 and rises over the edge of the station's frame, and every button stays inside the window. Neither does much harm.
- **Not tried:** a real GPU, a real phone, or any browser but Chromium.
