# Air on a Drifting Station
An old space station is leaking, and its caretaker has a fixed supply of air. Mist drifts through the rooms toward four to six hidden holes, and frost slowly grows around them, which at first only shows in the caretaker's lamp. Your score is the air that's left when all of them are patched. It's written in Stet, and needs a browser that has WebGPU.

    stet run     # builds it, and serves it at http://127.0.0.1:8080
    stet prove   # proves the claims
    stet test    # runs the tests, some of them in Chromium

The caretaker works alone, on one station after another, until you take over. `/?station=7` opens that station for you to play from the start.

| Touch | To |
|-|-|
| a hatch | shut it or open it. If a sealed room's gauge keeps falling, it has a hole |
| the floor | send the caretaker to release a puff of tracer, which streams out through a hole |
| the hull | send the caretaker to patch it. A wrong guess only costs time |
| a pump | move its room's air into the tanks, or refill the room if it's empty |

The Seal, Pump out and Refill buttons work on the room that you last touched. The caretaker opens shut hatches to get through, and shuts them again afterward.

One room was breached before you woke, and its hatches won't open. To get in, seal the room next to it and pump out both rooms, since the breached one still has some air. On the way out, the room that you emptied meets a full one. Seal that and pump it out too if the tanks have the space, which is only two rooms or so. Otherwise seal the room that you emptied, and refill it. At any hatch, you can seal the rooms on both sides and pump both out, and if the tanks fill first, refill both. A hatch that refuses tells you which steps you need.

Scroll or pinch to zoom, and drag to pan. The arrow keys aim, and the view follows them. + and - zoom, E touches, and ? shows the rest. Only the arrows repeat while they're held. Your best share of the air is kept in the browser, unless the caretaker patched a leak alone. A patch counts as the caretaker's if the autopilot ordered it, even if you take over before it's on, or if Watch was on while your own was under way.

## Storms
A storm is a second kind of game, which rewards preparing, and can be lost. Storm or T starts one at random, and leaves Watch as it was. `/?storm=7` opens storm 7 with Watch off, even if a station is named too. Numbers run from 0 to 9999, and any other is ignored. Storm 7 has station 7's rooms, all at 100 kPa, with no holes, every hatch open, and 120 kg in the tanks. No more air ever comes.

- **There are four waves.** Wave n begins with a 20-second warning that marks n + 1 different rooms, never the Hub. Then debris strikes n of those at once, and makes one hole in each. Nothing announces which. The first warning begins at 0:00. Each later one begins when every hole is patched, or 60 seconds after the last strike, whichever comes first. The storm's number alone settles the marks and the holes' places.
- **The page shows** the storm's number, the wave, a warning's seconds left, and how many of the leaks so far are patched. A marked room has stripes around it and a warning sign over its name.
- **A hole only ever appears at a strike,** in a room that was marked for the 20 seconds before. The strike itself moves no air, works no hatch or pump, and stops no errand. Patches stay on. The rules for the supply, for hatches and for sealed rooms hold throughout.
- **Pressure tears a hole wider.** In a room that's above 20 kPa at the strike, it's as big as an ordinary station's breach. Otherwise it's as small as the smallest pinhole. It keeps that size, and starts without frost. A room can be struck again, even while it's leaking, but at least three tiles from any earlier hole.
- **A storm is weathered** once the fourth wave has struck and every hole is patched. Its score is the air that's left.
- **It's lost** as soon as more than half the supply is in space, even if the last patch lands at that instant. Then the air, the clock and the caretaker stop, and there's no score. Orders do nothing, and don't even take over from Watch.
- **A dialog gives either ending.** It lists each wave that struck, with the whole kilograms lost through that wave's holes. Each is rounded up or down so that they add up to the ledger's Space.
- **Storms keep a best share of their own,** by the same rules. Neither kind of game changes the other's best.
- **Watch plays storms too.** It pumps out marked rooms without knowing which will be struck, and starts another storm 12 seconds after either ending.
- **A storm's dialog opens even while Watch is on,** and goes when the next storm starts. An ordinary station's score doesn't, if Watch was on for its last patch.

## Restore
Restore or R refills the low rooms and then opens the hatches, in a storm or on an ordinary station. It works on the whole station, whichever room is chosen.

- **It sets every pump.** A room that's more than 5 kPa below the Hub starts refilling, and every other pump stops. It never pumps a room out.
- **Each refill stops** once its room is within 5 kPa of the Hub, as the Hub is then, or when the tanks are empty. It doesn't start again if the room falls.
- **When the last has stopped, every hatch opens and stays open,** even one that the caretaker was going to shut. If no room needed air, they open at once. It opens none before then.
- **A hatch with over 20 kPa across it still refuses,** as it may if the tanks ran dry or the Hub was pumped out. It gives its advice, the others open, and Restore is over. So a full, sealed room stays shut when its neighbors have leaked to over 20 kPa below it.
- **The button shows as pressed until then.** A second press calls it off, as does any order to a hatch or a pump, Seal, or turning Watch on. It then opens nothing, and its pumps carry on as ordinary refills. That order takes effect as usual, so Refill stops a room that's already refilling.
- **No hatch gives steps or promises a wait while it's on.** One that's over the limit gives the difference and the limit, and then "Restore is still refilling." Those words go when Restore ends or is called off. Starting it takes down any advice that's showing.
- **Errands, warnings and strikes don't call it off,** and it stops no errand. Losing the storm does call it off.
- **It's an order like the others.** It takes over from Watch, waits for the help and the question, and does nothing in a lost storm. A new game starts without it, and it doesn't keep a game from being your best. Watch never uses it.

## The rules
- **Once a game has ended, its result never changes.**
- **Leaving a game asks first.** If Watch is off and a game is under way, New station, Storm and their keys ask "Leave this station?". An ordinary station is under way while some of its leaks are patched but not all, and a storm from its first strike until its end. Stay has the focus, and Escape means Stay. Stay goes on just where the game was. Leave starts the kind of game that you asked for, and leaves the bests as they were. At any other time they act at once, and a reload doesn't ask.
- **The station waits while the help or that question is open.** The air, the clock, the caretaker and a storm's warnings and strikes stop, and no order is taken. An ending's dialog that's due waits too, and so does the count of 12 seconds after which a finished game that's being watched gives way to the next.
- **No panel hides a room.** The whole station is fitted between the panels, and doesn't move or change size when the hint's words change, or as a storm's waves pass. A refused hatch's advice and other passing messages may lie over it, as may the rooms' own names and gauges.
- **No room's name or gauge overlaps another,** in windows down to 568 by 320 and 320 by 568. Where space is short, the long names are cut to Green, Quart, Lab, React and Work, "kPa" goes, and a warning sign is smaller. The text keeps its size, and zooming in brings back the whole names.
- **Every button is wholly inside the window,** down to 320 by 568. The help scrolls to its own.
- **A score that you earned opens even if you turn Watch on just after your last patch.** It goes when Watch starts the next station.
- **Watching doesn't keep a game from being your best.** Only the autopilot's patches do, since the page opens watching, and a newcomer's first game should count. A second try at a station counts too.
- **A hatch that refuses Restore or Seal is named,** as in "32 kPa across the hatch between the Greenhouse and the Quarters, and it opens at 20." If several refuse, the message begins with how many, as in "2 hatches stayed shut.", and advises on the one that's fewest hatches from the caretaker. The pointer's hint, a touch on a hatch and an errand say "this hatch".
- **A refused hatch's advice allows 3 seconds a step.** A step is one sentence. Take them in order, the first within 3 seconds and each other within 3 seconds of the one before, and count the wait from the last.
- **That advice doesn't allow for an errand or a strike.** Sealing a room doesn't stop the caretaker, and the hatch gives new advice if the old fails.

### Proved
No proof rules out a panic, such as from an index that's out of range, or covers what the page draws. The rules about the best, the help and the question also rely on Stet's experimental model of a page.

**The air** (air.stet and room.stet) is counted in whole units, in a grid of cells, and other modules can't write its fields.

- Air in rooms, tanks and space always adds up to the starting supply. No cell holds less than nothing, the tanks never overflow, and what has gone to space never comes back.
- A shut hatch opens when it's asked to if the pressures on its two faces are within 20 kPa, and never opens otherwise. It can always be shut.
- A sealed room without a hole neither loses air nor gains any. One with a hole loses only what the hole lets out, and all of that goes to space. Here, sealed means that its hatches are shut and its pump is off. The Seal button only shuts the hatches, and the caretaker can still open one to get through.
- A room's air only changes by what passes its hatches, its pump and its holes. Nothing passes a shut hatch, a pump that's off or a patched hole, and a pump never runs backward.
- Air crosses an open hatch from each cell to the one that faces it, toward the lower pressure, and never overshoots. If one room's pressure is above the other's throughout, by 0.00003 kPa or more, some does cross. Spreading within a room never takes a cell above the room's highest pressure, or below its lowest.
- Working a hatch, a pump or a patch moves no air by itself, and nor does making a hole. The air's movement never opens or shuts a hatch, sets a pump or patches a hole.
- A hole keeps its place and its size, and a patch never comes off. A room without an open hole only gets one from debris, and while no room has one, nothing goes to space.
- The ledger's three figures, rounded to kilograms, add up to the supply if that's a whole number of kilograms.

The rules for the supply, for opening a hatch and for sealed rooms are also proved of every order and every tick (a sixtieth of a second) of a game, storms included (game.stet). The rest are proved of the air alone. In a game, a pump only starts when it's ordered to, and an order to one pump leaves the others as they were.

**Seal** shuts all of a room's hatches, and opening a sealed room opens just those of its hatches that are within 20 kPa. Neither moves a hatch that isn't that room's. That the button does the right one of the two, to the room that you chose, is only tested.

**Restore** (game.stet):

- It never pumps a room out. No pump is emptying while it's on, and the tanks don't gain.
- A press starts refilling just the rooms whose gauges are more than 5 kPa below the Hub's, and stops every other pump. A refill stops just when its room is within 5 kPa of the Hub, or is full, or the tanks are empty.
- It opens no hatch while one of its refills is running, or once it has been called off. When the last stops, or at once if there are none, every hatch that's within 20 kPa is open, and the caretaker isn't going to shut it. It shuts none.
- A second press calls it off and does nothing else. An order to a hatch or a pump, Seal, turning Watch on and losing the storm call it off too. Errands, warnings and strikes don't, and only a press starts it.
- A press stops no errand, and doesn't keep a game from being your best. A new game starts without it.

That the button and R give that order and take over from Watch, that the button shows as pressed, and that a refusal gives its advice are only tested. So is that Restore comes to an end.

**The score** is the air in the rooms and the tanks, rounded down to kilograms. An ordinary game has one just when every hole is patched. A storm also needs its fourth wave to have struck, and no more than half of the supply in space. Nothing that's done afterward changes it. The score that's worked out for the dialog is that same number.

**A storm** (storm.stet and game.stet):

- A hole only ever appears in a room that has been marked for the last 20 seconds, as its mark goes. An ordinary station never gets one.
- A strike leaves the station leaking, and does nothing but make holes. A hole is a breach if its room's gauge is above 20 kPa, and the smallest pinhole otherwise. That a strike makes new holes when one is already open is only tested.
- By the storm's own clock, a warning ends in a strike after 20 seconds. The next begins once every hole is patched, or 60 seconds after the strike, and there's no fifth. That this clock keeps time with the game's, and so that the waves come at all, is only tested.
- No order changes the storm, and nothing changes the marks and the holes' places that it began with.
- It's lost just when more than half of the supply is in space. It then stays lost, with no score, and with the same clock and the same air in space. No tick and none of the page's orders changes it at all.
- The waves' losses are each rounded by less than a kilogram, and add up to their total, rounded up. That each is what went through its wave's holes, and so that the total is the ledger's Space, is only tested.

**The caretaker** is always on the floor of some room, and only gets to another if a hatch joins the two and is open at the end of that tick. The caretaker never opens one against more than 20 kPa. Once its errands are over, it has shut each hatch that it opened, unless the hatches have been given an order since, Restore has finished or the storm is lost. It shuts no other. That it crosses at the doorway is only tested.

**The best** (session.stet and game.stet):

- It's only stored from a finished game that wasn't helped, and whose share is above the one to beat. A share is the game's own score, in thousandths of its supply.
- A game is helped just when one of the autopilot's errands has patched a hole. The autopilot, which is what plays while Watch is on, counts any errand that's under way as its own. That lasts until the errand ends or you give another.

It's only tested that Watch runs the autopilot, that the share to beat is your best for that kind of game, and that a better share is then stored in its place.

**While the help or the question is open,** no tick, order, press of Watch or new game changes the game (session.stet). With Watch off and a game of either kind under way, asking for another opens the question about the kind that was asked for, and leaves the game as it was. It's only tested that N, T and their buttons go that way, that they act at once at other times, that Stay and Leave do as they say, and that the game goes on afterward.

**The advice** for a refused hatch never pumps into full tanks or refills from empty ones, and only involves the rooms on its two sides (advice.stet). A refusal is given advice just when Restore is off (refusal.stet). It's only tested that its words then name no step or wait, and that a message goes when Restore starts or ends.

### Checked as it runs
When a station is built, the air checks that each room has a pump, that each hatch joins cells that exist in two different rooms, and that no cell is at a hatch twice. The proofs of the flows rely on that. A test builds all 10,000 stations that the page can ask for, and all 10,000 storms.

### Only tested
- That wave n marks n + 1 different rooms, never the Hub, and holes n of them, three tiles or more from any earlier hole. A test goes through all 10,000 storms.
- That a storm starts full and sound, that a strike stops no errand, and that the autopilot pumps out marked rooms and weathers storms 1 to 20. It can't read which will be struck, since that's private to storm.stet.
- That a refusal's words name its steps, that the hatch opens 15 seconds after the last, and that they're the ones that save air. The tests read the message and obey it, all through stations 1 to 100. They also obey it at up to 3 seconds a step, after random play, in close calls, and with the pumps on its two sides at every setting.
- That the message after Restore or Seal counts the hatches that stayed shut, and names the nearest, and that no message shows a key.
- That a generated station's cells, doorways and holes match its floor plan, that the leaks which the page counts are all of its holes, and that its supply is whole kilograms.
- That air spreads within a room at all, and toward the lower pressure.
- That holes leak and pumps pump at all, that they and the hatches do so at sensible rates, and that a pump stops when it's done.
- That the draft leads to a hole, and that tracer leaves by one and stays in a sound, sealed room.
- That a station can be finished. The autopilot finishes forty, and others after random use of the hatches and pumps.
- That a patch has to be near its hole, and that the caretaker gets where it's sent, never jumps and keeps clear of the hull.
- That the keys' aim is drawn wherever it is and the view follows it, that a held key acts once, and that all of the help can be reached in a small window.
- That the panels are clear of every room's floor and hull, that their buttons are wholly inside the window, and that neither the hint nor a storm's waves move the station. The tests measure them in thirteen windows, from 320 by 568 to 1920 by 1080, with a mouse and with a touch screen. In a wider font, a long hint could take another line, and rise over the station's edge.
- That the rooms' names, gauges and warning signs are clear of each other. The tests measure every kind of room in 71 windows, with a mouse and with a touch screen, in one font.
- The page's text, and the picture. Tests play whole games through the page, with help and without, and read the score and the stored best. They look in the picture for the sky, hull, furniture, tanks, hatches, pumps, mist, tracer, frost, patches, caretaker, a storm's stripes and its debris.

It has only been drawn by Chromium's software GPU, so its frame rate on a real one isn't known.

Mist and tracer are only for the eye. They go the way that the air does, with eddies added, at the square root of its speed, so that a faint draft and a rush can both be seen. The autopilot knows which rooms are holed, but finds each hole by following the draft, unless the room is empty. During a warning it leaves any holes, seals the marked rooms, and pumps as many as the tanks can take to just under 20 kPa.

### A refused hatch's advice
A refusal gives the difference in pressure, the limit, and the first of these that's forecast to leave 18 kPa or less after 15 seconds. The 2 kPa to spare cover the forecast's error.

1. Pump out the fuller room. It may say to seal the other too.
2. Pump out both rooms.
3. Refill the emptier room.
4. Refill both.

That way is then forecast with up to 3 seconds before each step. It stands if it still leaves 19.75 kPa or less, or 18 while a pump is running in an open room, where the forecast is rougher. Otherwise the advice is the first way that leaves 18 at every such pace.

A room that's pumped is always sealed. Steps that you've already taken are left out, because a second press of a button undoes it. Tanks within a kilogram of full or empty count as full or empty.

The message stays for 15 seconds, or until the hatch is opened or Restore is pressed. If the tanks fill or empty meanwhile and no longer allow its steps, it's replaced by new advice for the same hatch.

The forecast allows for pumps that are already running. The steps can still fail if they're taken out of order or more slowly than 3 seconds each, or if something else moves the air meanwhile. That means the pumps of other rooms, a storm's strike, or a caretaker who is still on an errand and opens a room that you've sealed. Rarely, a close call may also fail because the forecast is out by more than it had to spare. The hatch then gives new advice.

## Known faults
- In a lost storm, a patch is drawn as frost once the GPU is lost and found.
- In a small window, a button's tip can cover the end of a hatch's advice.

## The code
It's all in site/src.

| | |
|-|-|
| room, air | the rules, and their claims |
| tiles, plan, deck, station | generating a station |
| storm | a storm's waves: their marks, holes, timing and losses |
| draft | how the air is moving, for the mist, the tracer and the autopilot |
| refusal, advice, forecast | what a hatch that refuses says, and how to get through it |
| game, target, route, caretaker, autopilot, outcome | playing |
| draw/ | the shaders. Start with scene.stet. There are no images |
| app, session, input, viewport, readings, words, panels, dialogs | the page |

The page uses Stet's look, icons, dialog, toasts, tooltips, shortcuts and extra/gestures. It leaves extra/zoomable, which enlarges finished markup, because the canvas has to be drawn again at each zoom to stay sharp. It leaves extra/data_table too, since a storm's dialog lists four figures at most, with nothing to sort or filter.
