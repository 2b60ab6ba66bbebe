# Reviews

## 2027-01-09, at 0cd2b00
"The example" is README.md's site. Its bottom water is at 3 °C, and there's no sun.

### Bugs, worst first
1. **In steady snow and wind, the opening doubles and halves from hour to hour.**
   - Input: the example at 100 litres a second, with the pump always on. Give it 72 dry hours at -8 °C with a wind of 8 m/s, and then the same weather with 2 mm of precipitation an hour.
   - Right: a nearly steady opening, since the weather doesn't change. README.md allows only "a small flicker" at the rim. The owner's ticket in 15f65b0 called a swing from 14 to 33 m² a fault, since what members are shown depends on the hour.
   - Seen: 52.25 m² after the 47th snowy hour, and 113.5625 after the 48th. It doesn't settle: the 239th and 240th give 51.5625 and 119.375. Hours 47 and 48 give 9.1875 and 20.0625 m² at 40 litres a second, and 2.5625 and 6.0625 with the example's own pump. The one square that I followed was thinned ice when it wasn't open, so it kept a warning.
2. **The club's program reads five numbers as six if two of them run together.**
   - Input: `echo '-6 -3 2 40 0.3.2' | club 18 7`, with a full stop typed for the last space of `-6 -3 2 40 0 3.2`.
   - Right: "day 1: expected six numbers" and exit code 1, as for any other line of five.
   - Seen: exit code 0 and no warning. It runs with 0.3 mm of precipitation and bottom water at 0.2 °C, and shows no open water and 130 minutes. The intended line gives 0.8 m² and 79 minutes. `club plan 750 25` takes `-6 -3 2 40 0.3.2 1000` too.
3. **The club's program can go just above a day's high, so snow turns to rain or a good day is refused.**
   - Input: `echo '-1.2 1 2 0 24 3.2' | club 18 7`.
   - Right: all 24 mm fall as snow, since the day is never above 1 °C (NOTES.md). That's 2.5 cm of slush and 108 minutes, as with a high of 0.9999999, or a low of -1.3.
   - Seen: an hour's snow is lost, which leaves 2.2 cm of slush and 106 minutes. A low of -1.7 loses it too. Likewise `-14.4 50 2 40 0 3.2` is refused with "the air temperature is out of range", though both are in range.
4. **A hole that's exactly 100 m across may be refused.**
   - Input: the example with the hole (28.3, 8) (128.3, 8) (128.3, 11) (28.3, 11).
   - Right: accepted, as it is from 0 to 100. Only a hole that's more than 100 metres across is to be refused.
   - Seen: `hole_too_large`. So are 144 of the 1,000 such holes whose west side is at 0.0, 0.1, … 99.9.

### For the owner to decide
- **Ice that the pump leaves behind slows the lake**, which the ticket rules out (NOTES.md's open question). After an hour's pumping in each of 200 places, a night takes 84 ms in place of 2, and a change of pump 24 ms in place of 3. Nights are fast again after the thaw. I'd keep it, since forgetting that ice would hide open water.
- **A detailed shoreline makes `new` and `change_pump` slow.** With 200,000 corners, they take 1.5 s each with the example's pump and hole, and 72 s and 56 s with the largest. That's even for the same pump again. With 20,000 corners, the largest takes 7 s and 5 s.
- **Some slips in an outline pass without a word**, as NOTES.md's rule on crossing sides allows. The hole (-2, 8) (0, 9.5) (2, 11) (2, 8) (-2, 11) crosses itself at a corner, and takes 34 minutes in place of 68. If the example's dock has its four corners listed twice over, it vanishes, and (0, 4) is shown as ice.
- **A weather file whose lines end in CR alone is one comment, if it begins with `#`.** The club's program then runs no days, draws a map of the untouched lake "after the last morning's chopping", and exits with 0. An empty file draws that map too.
- **A forecast's pump setting that isn't free, on or off ends the process**, where every other bad field gets a refusal. It takes a mistake in the C program.

### Tried, with nothing found
- 2,500 random sites from C, some at national-grid coordinates, with 40 steps each of ordinary or extreme weather, chopping, changes of pump and plans. The opening's outlines, the count of thinned squares and the work agreed with `spot_at`, square by square. Plans came true when followed an hour at a time. Giving the same pump again changed nothing, and a pump was refused just when a new site refused it. Memory didn't grow.
- Headings of 0, 90, 180, 270 and 360 give the same figures on a symmetric site. An aimed pump reaches three times as far ahead as behind, and more flow never shrank the opening.
- Ice that's weaker than the rest but isn't listed as thinned, which README.md names as a limit. In 85 random spells of 30 or 120 days, no unlisted square that I sampled had a thickest sheet under 90% of the undisturbed lake's.
- A wall of 25 cm stops the current, and one of 20 cm can let it through, as README.md says.
- README.md's times for planning a week, and for a snowy day on the largest site, hold. So do 200 days of `club plan`, and a lake that's handed to another thread.
