# Reviews

## 2027-01-09, at 024804a

**No bug found.**

### For the owner to decide

Each of these was seen on the page, and is deliberate or a known gap. In 1 to 4 the player still
loses the time that the last ticket set out to save.

1. **With the planner on, a quick slip often can't be undone.** This is README.md's open question.
   Open the page, turn the plan off, and turn it on a quarter of a second later. It said "From the
   next berthing" in all six tries in the first five seconds. Over the five ships' calls, she's
   refused 18% of the time after 0.2 s, 44% after 1 s and 60% after 2 s.
2. **With the planner on, a forgotten switch can't be mended.** Let any of the five ships berth with
   the plan off. The planner starts a pour that's off her plan on her first step, so the switch is
   refused while she still reads "0% loaded in 0:00".
3. **With the planner off, a waiting press spoils her plan.** As Storm Petrel berths, press hold 3
   twice, for malachite. After 1 s, turn the plan off, and on 0.15 s later. The second press has
   taken belt A, and pours limonite. She's refused, and stays so once that lands. README.md doesn't
   warn of this.
4. **A slip while she waits to be trimmed sends her off.** With the planner off, and Marigold full
   and "Needs trimming" with no pump running, turn the plan off, and on 0.3 s later. She has already
   cast off, 38% stern down, with no time.
5. **Stopping a belt can damage her,** as README.md says. As Storm Petrel berths with the planner
   off, press holds 1, 1 and 7. Left alone, she stays sound. Stop belt B after 2 s, and her bending
   reaches 119%.

### What was tried

- **The rules,** from a scratch caller. 9,000 random games over all five ships used every control,
  and checked the grains, the order of the layers, the loaders, stopped belts, held tanks and harm.
  In 3,000 more, the planner took over from safe play by hand with up to two tanks held, and it
  always filled her and, under her plan, left her level. So it did with each tank held, at every
  fifth second of each ship's call.
- **The page,** in Chromium, with real clicks and keys: five ships left alone; Enter, Space and a
  digit kept down on a hold; keys after a switch, after sending her off and under the help; and that
  no control is covered, at seven sizes from 320 to 1,920 pixels wide. The picture was only looked
  at once, on a software GPU.
- **The claims.** In a scratch copy, the harbor was made to ignore the Planner switch, and "full" to
  count only hematite. The claims in harbor.stet and call.stet were still proved, so README.md now
  calls those two things only tested.
