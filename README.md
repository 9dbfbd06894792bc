# Air on a Drifting Station
This is a browser game about saving the air of an old space station that leaks. You follow drifting mist to four to six hidden holes, and send the station's caretaker to patch them. No more air ever comes, and your score is what's left when the last hole is patched.

## Running it
The game is written in Stet, and needs a browser that has WebGPU. Run `stet run` in this folder, and open http://127.0.0.1:8080. The page starts with Watch on, which means that an autopilot plays one station after another until you take over.

`stet prove` proves the claims. `stet test` runs the tests, which takes over half an hour, since many of them use Chromium.

## Your first leak
1. Open http://127.0.0.1:8080/?station=7 in a window that's wider than it's tall.
2. Touch or click the floor of the Stores, which is left of the Hub, away from the pump in its middle. The caretaker goes there.
3. When the caretaker has arrived, press Seal. The room's hatches shut and its gauge keeps falling, so it has a hole.
4. Touch the floor again. The caretaker releases green tracer, which streams out through the top wall, near its left end.
5. Touch the wall there. The page says "Patched a leak in the Stores." and "1 of 4 leaks patched", and the gauge holds.

The Galley and the Reactor have holes too. The last is in the Quarters, which was breached before you woke, so its hatch won't open. Touch that hatch, and do what it says.

## The controls
| Touch | To |
|-|-|
| a hatch | shut it or open it |
| the floor | send the caretaker to release a puff of tracer |
| the hull | send the caretaker to patch it. A wrong guess only costs time |
| a pump | move its room's air into the tanks, refill the room if it's empty, or stop the pump |

The Seal, Pump out and Refill buttons work on the room that you last touched. Restore (R) refills the low rooms and opens the hatches again. Storm (T) starts a second kind of game, which rewards preparing, and can be lost. Scroll or pinch to zoom, and drag to pan. The arrow keys aim, + and - zoom, E touches, and ? shows the rest.

Frost slowly grows around a hole, though at first it only shows in the caretaker's lamp.

Every ordinary station has a breached room, whose hatches won't open at first. To get in, seal the room next to it and pump out both, since the breached one still has some air. On the way out, the room that you emptied meets a full one. Seal that and pump it out too if the tanks have the space, which is only two rooms or so. Otherwise seal the room that you emptied, and refill it.

## The rules
Each rule ends by saying whether it's *proved*, for every game, or *only tested*, on some. No proof rules out a panic, such as from an index that's out of range, or covers what the page draws. The proofs about the best, the help and the question also rely on Stet's experimental model of a page.

These three matter most. They're proved of the air (air.stet), and of every order and every tick of a game, storms included (game.stet). A tick is a sixtieth of a second.

- **Air in rooms, tanks and space always adds up to the starting supply,** and what has gone to space never comes back. *Proved.*
- **A hatch refuses to open if the pressures on its two faces differ by more than 20 kPa.** Within that it opens when it's asked to, and it can always be shut. *Proved.*
- **A sealed room without a hole neither loses air nor gains any.** One with a hole loses only what the hole lets out, all of it to space. Here, sealed means that its hatches are shut and its pump is off. The Seal button only shuts the hatches, and the caretaker can still open one. *Proved.*

### The air
Air is counted in whole units, in a grid of cells. These proofs are of the air alone (air.stet and room.stet), whose fields other modules can't write.

- No cell holds less than nothing, and the tanks never overflow. *Proved.*
- A room's air only changes by what passes its hatches, its pump and its holes. Nothing passes a shut hatch, a pump that's off or a patched hole, and a pump never runs backward. *Proved.*
- Air crosses an open hatch from each cell to the one that faces it, toward the lower pressure, and never overshoots. If one room's pressure is above the other's throughout, by 0.00003 kPa or more, some does cross. *Proved.*
- Spreading within a room never takes a cell above the room's highest pressure, or below its lowest. *Proved. That air spreads at all, and toward the lower pressure, is only tested.*
- Working a hatch, a pump or a patch moves no air by itself, and nor does making a hole. The air's movement never works a hatch or a pump, or patches a hole. *Proved.*
- A hole keeps its place and its size, and a patch never comes off. A room without an open hole only gets one from debris, and while no room has one, nothing goes to space. *Proved.*
- Holes leak and pumps pump, they and the hatches do so at sensible rates, and a pump stops when it's done. *Only tested.*
- The draft leads to a hole. Tracer leaves by one, and stays in a sound, sealed room. *Only tested.*
- The ledger's three figures, rounded to kilograms, add up to the supply. *Proved if the supply is whole kilograms, which is only tested.*

### Stations and orders
- `/?station=7` and `/?storm=7` open that game with Watch off, and the storm if both are named. Numbers run from 0 to 9999, and any other is ignored. *Only tested.*
- Each room has a pump, each hatch joins cells that exist in two different rooms, and no cell is at a hatch twice. *This is checked whenever a station is built, and the proofs of the flows rely on it. A test builds all 10,000 stations and all 10,000 storms.*
- A station's cells, doorways and holes match its floor plan, and the leaks that the page counts are all of its holes. *Only tested.*
- A station can be finished. *Only tested. The autopilot finishes forty, and others after random use of the hatches and pumps.*
- A pump only starts when it's ordered to, and an order to one leaves the others as they were. *Proved.*
- Seal shuts all of a room's hatches, and on a sealed room it opens just those that are within 20 kPa. Neither moves another room's hatch. *Proved. That the button does the right one of the two, to the room that you chose, is only tested.*

### The caretaker
- The caretaker is always on a room's floor, and only gets to another if a hatch joins the two and is open at the end of that tick. *Proved. Crossing at the doorway is only tested.*
- The caretaker opens shut hatches to get through, but never against more than 20 kPa. Once the errands are over, each of those is shut again, unless the hatches have been given an order since, Restore has finished or the storm is lost. No other is shut. *Proved, except that opening them is only tested.*
- The caretaker gets where it's sent, never jumps and keeps clear of the hull, and a patch has to be near its hole. *Only tested.*

### A hatch that refuses
Pointing at such a hatch, touching it, or being stopped by it gives the difference in pressure, the limit, and advice.

- **The advice opens the hatch.** A step is one sentence. Take the steps in order, each within 3 seconds of the message or of the step before, and then wait 15 seconds. *Only tested. The tests read the message and obey it all through stations 1 to 100. They also obey it at up to 3 seconds a step, after random play, in close calls, and with the pumps on its two sides at every setting.*
- **It can still fail** if you take the steps out of order or more slowly, or if something else moves the air: other rooms' pumps, a strike, or a caretaker who opens a room that you've sealed, since sealing stops no errand. Rarely, a close call fails because the forecast is out. The hatch then gives new advice.
- **It only involves the rooms on its two sides,** and never pumps into full tanks or refills from empty ones. *Proved (advice.stet).*
- **It saves air where it can.** A room that's pumped is always sealed. Steps that you've already taken are left out, because a second press of a button undoes it. *Only tested.*
- **There's advice just when Restore is off.** While that's on, the hatch says "Restore is still refilling.", and names no step or wait. *Proved (refusal.stet), except for the words, which are only tested.*
- **A hatch that refuses Restore or Seal is named,** as in "32 kPa across the hatch between the Greenhouse and the Quarters, and it opens at 20." If several refuse, the message begins with how many, as in "2 hatches stayed shut.", and advises on the one that's fewest hatches from the caretaker. The pointer's hint, a touch and an errand say "this hatch". *Only tested.*
- **The message stays for 15 seconds,** or until the hatch is opened, Restore is pressed or the game is left. If the tanks fill or empty and no longer allow its steps, new advice for the same hatch replaces it. "Restore is still refilling." goes when Restore ends, and calling Restore off just takes it down. No message shows a key. *Only tested.*
- **The help's way works at any hatch:** seal the rooms on both sides and pump both out, and if the tanks fill first, refill both. *Only tested.*

The advice is the first of these ways that's forecast to leave 18 kPa or less after 15 seconds. The 2 kPa to spare cover the forecast's error.

1. Pump out the fuller room. It may say to seal the other too.
2. Pump out both rooms.
3. Refill the emptier room.
4. Refill both.

That way is then forecast with up to 3 seconds before each step. It stands if it still leaves 19.75 kPa or less, or 18 while a pump is running in an open room, where the forecast is rougher. Otherwise the advice is the first way that leaves 18 at every such pace. So where the forecast can't tell, it gives the safer way. It allows for pumps that are already running, and counts tanks within a kilogram of full or empty as full or empty.

### Restore
Restore works on the whole station, whichever room is chosen, in a storm or on an ordinary station. Its proofs are in restore.stet and game.stet.

- **A press sets every pump.** Just the rooms that are more than 5 kPa below the Hub start refilling, and every other pump stops. No pump is emptying while Restore is on, and the tanks don't gain. *Proved.*
- **A refill stops** just when its room is within 5 kPa of the Hub as that is then, or is full, or the tanks are empty. It doesn't start again if the room falls. *Proved.*
- **When the last has stopped, every hatch within 20 kPa opens and stays open,** even one that the caretaker was going to shut, and Restore is over. That's at once if no room needed air. It opens none before then, and shuts none. *Proved. That the last refill does stop is only tested.*
- **A hatch over the limit still refuses,** and gives its advice. That may happen if the tanks ran dry, if the Hub was pumped out, or if a full, sealed room's neighbors have leaked to over 20 kPa below it. *The refusal is proved, and that it gives advice is only tested.*
- **A second press calls it off,** and does nothing else. An order to a hatch or a pump, Seal, turning Watch on and losing the storm call it off too, and it then opens nothing. Errands, warnings and strikes don't, and only a press starts it. *Proved.*
- **Once it's called off, its pumps carry on as ordinary refills.** The order that called it off takes effect as usual, so Refill stops a room that's already refilling. *Only tested.*
- **It stops no errand,** and doesn't keep a game from being your best. A new game starts without it. *Proved.*
- **The button and R give that order,** and like any order they take over from Watch. The button shows as pressed while Restore is on. *Only tested.*

### Storms
The proofs are in storm.stet and game.stet.

- **A storm starts full and sound.** Storm 7 has station 7's rooms, all at 100 kPa, with no holes, every hatch open, and 120 kg in the tanks. Storm or T starts one at random, and leaves Watch as it was. *Only tested.*
- **There are four waves.** Each begins with a 20-second warning, and ends in a strike. The first warning begins at 0:00. Each later one begins when every hole is patched, or 60 seconds after the last strike, whichever comes first. *Proved by the storm's own clock. That this keeps time with the game's, and so that the waves come at all, is only tested.*
- **Wave n marks n + 1 different rooms,** never the Hub. Debris then makes one hole in each of n of them, and nothing announces which. A room can be struck again, even while it's leaking, but at least three tiles from any earlier hole. *Only tested, on all 10,000 storms.*
- **The storm's number alone settles the marks and the holes' places.** *It's proved that nothing changes those that it began with, and that no order changes the storm. The rest is only tested.*
- **A hole only ever appears at a strike,** in a room that was marked for the 20 seconds before. An ordinary station never gets one. *Proved.*
- **A strike leaves the station leaking, and does nothing but make holes.** It moves no air, and works no hatch or pump. *Proved. That it stops no errand, and makes new holes when one is already open, is only tested.*
- **Pressure tears a hole wider.** In a room that's above 20 kPa at the strike, it's as big as an ordinary station's breach. Otherwise it's as small as the smallest pinhole. *Proved. That it starts without frost is only tested.*
- **A storm is lost** as soon as more than half the supply is in space, even if the last patch lands at that instant. It stays lost, with no score. The air, the clock and the caretaker stop, and orders do nothing. *Proved. That orders don't even take over from Watch is only tested.*
- **A dialog gives either ending,** and lists each wave that struck, with the whole kilograms lost through its holes. Each is rounded up or down so that they add up to the ledger's Space. *It's proved that each is rounded by less than a kilogram, and that they add up to their total, rounded up. The rest is only tested.*
- **The page shows** the storm's number, the wave, a warning's seconds left, and how many of the leaks so far are patched. A marked room has stripes around it and a warning sign over its name. *Only tested.*

### The score and the best
- **The score** is the air in the rooms and the tanks, rounded down to kilograms. An ordinary game has one just when every hole is patched. A storm is weathered, and has one, when its fourth wave has struck too and it isn't lost. The score that's worked out for the dialog is that same number. *Proved.*
- **Once a game has ended, its result never changes.** *Proved.*
- **Your best is kept in the browser,** as the score's share of the supply, in thousandths. It's only stored from a finished game that wasn't helped, and whose share is above the one to beat. *Proved (bests.stet).*
- **Storms keep a best of their own.** The share to beat is your best for that kind of game, a better one is stored in its place, and neither kind changes the other's. *Only tested.*
- **A game is helped just when one of the autopilot's errands has patched a hole.** An errand is the autopilot's if it gave it, or if Watch was on while your own was under way. That lasts until it ends or you give another, even if you take over. *Proved, except that it's only tested that Watch runs the autopilot.*
- **Just watching isn't help,** since the page opens watching, and a newcomer's first game should count. A second try at a station counts too. *Only tested.*

### Watch
- It starts another game of the same kind 12 seconds after one ends. *Only tested.*
- It plays storms too, and pumps out marked rooms. It can't read which will be struck, since that's private to storm.stet. *Only tested. It weathers storms 1 to 20.*
- A storm's dialog opens even while Watch is on. An ordinary station's score doesn't if Watch was on for its last patch, but does if you turn Watch on just afterward. Either goes when the next game starts. *Only tested.*

### Leaving and waiting
- **Leaving a game asks first.** If Watch is off and a game is under way, New station, Storm and their keys ask "Leave this station?", and leave the game as it was. An ordinary station is under way while some of its leaks are patched but not all, and a storm from its first strike until its end. *Proved (session.stet), as is that the question is about the kind of game that you asked for. That N, T and their buttons go that way is only tested.*
- **Stay goes on just where the game was.** It has the focus, and Escape means Stay. Leave starts the kind of game that you asked for, and leaves the bests as they were. At any other time those buttons act at once, and a reload doesn't ask. *Only tested.*
- **The station waits while the help or that question is open.** No tick, order, press of Watch or new game changes it, so the air, the clock, the caretaker and a storm all stop. *Proved (session.stet). It's only tested that an ending's dialog and Watch's 12 seconds wait too, and that the game goes on afterward.*

### The page
All of these are *only tested*.

- **No panel hides a room's floor or hull.** The whole station is fitted between the panels, and doesn't move or change size when the hint's words change, or as a storm's waves pass. Passing messages may lie over it, as may the rooms' own names and gauges. The tests measure thirteen windows, from 320 by 568 to 1920 by 1080, with a mouse and with a touch screen. In a wider font, a long hint could take another line, and rise over the station's edge.
- **Every button is wholly inside the window,** down to 320 by 568. The help scrolls to its own, and all of it can be reached.
- **No room's name, gauge or warning sign overlaps another,** in windows down to 568 by 320 and 320 by 568. Where space is short, the long names are cut to Green, Quart, Lab, React and Work, "kPa" goes, and a warning sign is smaller. The text keeps its size, and zooming in brings back the whole names. The tests measure every kind of room in 71 windows, with a mouse and with a touch screen, in one font.
- **The keys' aim is drawn wherever it is,** and the view follows it. Only the arrows repeat while they're held.
- **The text and the picture follow the game.** Tests play whole games through the page, with help and without, and read the score and the stored best. They look in the picture for the sky, hull, furniture, tanks, hatches, pumps, mist, tracer, frost, patches, caretaker, a storm's stripes and its debris. It has only been drawn by Chromium's software GPU, so its frame rate on a real one isn't known.

## Known faults
- In a lost storm, a patch is drawn as frost once the GPU is lost and found.
- In a small window, a button's tip can cover the end of a hatch's advice.

## The code
It's all in site/src, and AGENTS.md says where the tests are.

| Files | What's in them |
|-|-|
| room, air | the air's rules, and their claims |
| tiles, plan, deck, station | generating a station |
| storm | a storm's waves: their marks, holes, timing and losses |
| draft | how the air is moving, for the mist, the tracer and the autopilot |
| refusal, advice, forecast | what a hatch that refuses says, and how to get through it |
| game, restore, clock, orders, target, route, caretaker, autopilot, outcome | playing |
| session, pause, messages, endings, bests, camera | the page's state. Start with session.stet |
| app, input, viewport, readings, words, panels, dialogs | what the page shows, and its input |
| draw/ | the shaders. Start with scene.stet. There are no images |

Mist and tracer are only for the eye. They go the way that the air does, with eddies added, at the square root of its speed, so that a faint draft and a rush can both be seen.

The autopilot knows which rooms are holed, but finds each hole by following the draft, unless the room is empty. During a warning it leaves any holes, seals the marked rooms, and pumps as many as the tanks can take to just under 20 kPa. It never uses Restore.

The page uses Stet's look, icons, dialog, toasts, tooltips, shortcuts and extra/gestures. It leaves extra/zoomable, which enlarges finished markup, because the canvas has to be drawn again at each zoom to stay sharp. It leaves extra/data_table too, since a storm's dialog lists four figures at most, with nothing to sort or filter.
