# Reviews

## 2027-01-09, at 024804a

**No bug found.**

### For the owner to decide

Each of these was seen on the page, and is deliberate or a known gap. In 1 to 4 the player still
loses the time that the last ticket set out to save.

1. **With the planner on, a quick slip often can't be undone.** This is README.md's open question.
   Open the page, turn the plan off, and turn it on a quarter of a second later. It said "From the
   next berthing" in all six tries in the first five seconds. Over the five ships' calls, she's
   refused 18% of the time after 0.2 s, 44% after 1 s and 60% after 2 s.
2. **With the planner on, a forgotten switch can't be mended.** Let any of the five ships berth with
   the plan off. The planner starts a pour that's off her plan on her first step, so the switch is
   refused while she still reads "0% loaded in 0:00".
3. **With the planner off, a waiting press spoils her plan.** As Storm Petrel berths, press hold 3
   twice, for malachite. After 1 s, turn the plan off, and on 0.15 s later. The second press has
   taken belt A, and pours limonite. She's refused, and stays so once that lands. README.md doesn't
   warn of this.
4. **A slip while she waits to be trimmed sends her off.** With the planner off, and Marigold full
   and "Needs trimming" with no pump running, turn the plan off, and on 0.3 s later. She has already
   cast off, 38% stern down, with no time.
5. **Stopping a belt can damage her,** as README.md says. As Storm Petrel berths with the planner
   off, press holds 1, 1 and 7. Left alone, she stays sound. Stop belt B after 2 s, and her bending
   reaches 119%.

### What was tried

- **The rules,** from a scratch caller. 9,000 random games over all five ships used every control,
  and checked the grains, the order of the layers, the loaders, stopped belts, held tanks and harm.
  In 3,000 more, the planner took over from safe play by hand with up to two tanks held, and it
  always filled her and, under her plan, left her level. So it did with each tank held, at every
  fifth second of each ship's call.
- **The page,** in Chromium, with real clicks and keys: five ships left alone; Enter, Space and a
  digit kept down on a hold; keys after a switch, after sending her off and under the help; and that
  no control is covered, at seven sizes from 320 to 1,920 pixels wide. The picture was only looked
  at once, on a software GPU.
- **The claims.** In a scratch copy, the harbor was made to ignore the Planner switch, and "full" to
  count only hematite. The claims in harbor.stet and call.stet were still proved, so README.md now
  calls those two things only tested.

## 2027-01-09, at 2d6bd2d

**Two bugs found,** both in where the page takes a press. None was found in the rules.

### Bugs

1. **While a deep ship needs trimming, the lower part of her tanks ignores presses.**
   - *Input.* At 1,280 by 800, turn the planner off, and send Marigold and Storm Petrel off. As
     Ferrous Belle berths, pause, turn the planner on, press each of her nine tanks twice to hold
     it, and go on. At 1:41 she "Needs trimming". Click the middle of tank 1's "Held" badge, or
     below it.
   - *Right answer.* The tank is freed and its pump starts, as README.md and the tank's tip say. The
     page is asking for a tank to be pressed just then.
   - *What it did.* Nothing, and nothing says why. A press on the tank's upper half works. A tap at
     390 by 800 is lost in the same way.
   - It's the same when she's loaded by hand with no pumping, while the player is racing for a time.
     Then 40% to 50% of each button of tanks 1 to 7 is dead, which is the lowest 20% to 35% of the
     tank as it's drawn. On Marigold and Halcyon, up to 30% of a button is. The end tanks work.
2. **On a touch screen 320 pixels wide, a tap on Pause can turn her plan off.**
   - *Input.* Open the page at 320 by 568 with touch, and tap the lower part of the Pause icon, about
     7 pixels below its middle.
   - *Right answer.* The game pauses, and she stays under her plan.
   - *What it did.* "Stowage plan" went off, and the game ran on. With the planner on, that often
     loses her time, as the last review found. The word "plan" is drawn over the icon. It doesn't
     happen at 344 pixels or wider, or with a mouse.

### For the owner to decide

1. **Rings that are pressed while a ship is "Sailing" are forgotten.** Connect all three belts to
   azurite as Marigold sails. The rings light, but Storm Petrel comes in with limonite, malachite and
   azurite. Each ship is meant to start that way, but neither README.md nor the help says so.
2. **A phone on its side shows little of the game.** At 844 by 390, the header and the plans leave
   120 of the stage's 450 pixels. The ship is out of sight until the player scrolls down.
3. **Some text is hard to read.** On a full Ferrous Belle with her ballast, the line of buoyancy
   runs through "She needs trimming…". At 1,280 by 800, azurite's label lies over the foot of "Free
   loading sets no time".

### What was tried

This looked where the last review didn't: late in a call, touch, the picture and long runs. The page
was the built one, in Chromium, and mostly had its frames driven faster than real time.

- **Presses.** Which controls are covered, every two seconds through five ships' calls, and once each
  ship was stowed by hand. Clicks that last up to 150 ms on a running pump. Taps at five phone and
  tablet sizes. Keys with Caps Lock, Ctrl, Alt and the number pad. Tips whose button changes or goes.
- **The picture,** on a software GPU: a full ship, a tipped and cracked one, one coming in, and
  windows from 1 by 1 to 3,000 pixels wide.
- **Long runs.** Left alone for 13 hours of game time, the page loaded 418 ships soundly, kept to 6
  or 7 MB of heap, and still drew correctly. Random presses over 215 ships, 50 of them with the
  picture's code running, gave no panic. The weight, the level mark and the marked rings agreed with
  the text. "Needs a belt on…" once outlasted its reason, by a single step.
- **The planner,** from a scratch caller. It filled every ship, and left her level if she was under
  her plan: with the plan turned off at each second of each call, with one or two belts stopped
  throughout, and in 1,499 games that kept forcing all three belts onto one pile.
