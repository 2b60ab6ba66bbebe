# Reviews

## 2027-01-09, at 0cd2b00
"The example" is README.md's site. Its bottom water is at 3 °C, and there's no sun.

### Bugs, worst first
1. **In steady snow and wind, the opening doubles and halves from hour to hour.**
   - Input: the example at 100 litres a second, with the pump always on. Give it 72 dry hours at -8 °C with a wind of 8 m/s, and then the same weather with 2 mm of precipitation an hour.
   - Right: a nearly steady opening, since the weather doesn't change. README.md allows only "a small flicker" at the rim. The owner's ticket in 15f65b0 called a swing from 14 to 33 m² a fault, since what members are shown depends on the hour.
   - Seen: 52.25 m² after the 47th snowy hour, and 113.5625 after the 48th. It doesn't settle: the 239th and 240th give 51.5625 and 119.375. Hours 47 and 48 give 9.1875 and 20.0625 m² at 40 litres a second, and 2.5625 and 6.0625 with the example's own pump. The one square that I followed was thinned ice when it wasn't open, so it kept a warning.
2. **The club's program reads five numbers as six if two of them run together.**
   - Input: `echo '-6 -3 2 40 0.3.2' | club 18 7`, with a full stop typed for the last space of `-6 -3 2 40 0 3.2`.
   - Right: "day 1: expected six numbers" and exit code 1, as for any other line of five.
   - Seen: exit code 0 and no warning. It runs with 0.3 mm of precipitation and bottom water at 0.2 °C, and shows no open water and 130 minutes. The intended line gives 0.8 m² and 79 minutes. `club plan 750 25` takes `-6 -3 2 40 0.3.2 1000` too.
3. **The club's program can go just above a day's high, so snow turns to rain or a good day is refused.**
   - Input: `echo '-1.2 1 2 0 24 3.2' | club 18 7`.
   - Right: all 24 mm fall as snow, since the day is never above 1 °C (NOTES.md). That's 2.5 cm of slush and 108 minutes, as with a high of 0.9999999, or a low of -1.3.
   - Seen: an hour's snow is lost, which leaves 2.2 cm of slush and 106 minutes. A low of -1.7 loses it too. Likewise `-14.4 50 2 40 0 3.2` is refused with "the air temperature is out of range", though both are in range.
4. **A hole that's exactly 100 m across may be refused.**
   - Input: the example with the hole (28.3, 8) (128.3, 8) (128.3, 11) (28.3, 11).
   - Right: accepted, as it is from 0 to 100. Only a hole that's more than 100 metres across is to be refused.
   - Seen: `hole_too_large`. So are 144 of the 1,000 such holes whose west side is at 0.0, 0.1, … 99.9.

### For the owner to decide
- **Ice that the pump leaves behind slows the lake**, which the ticket rules out (NOTES.md's open question). After an hour's pumping in each of 200 places, a night takes 84 ms in place of 2, and a change of pump 24 ms in place of 3. Nights are fast again after the thaw. I'd keep it, since forgetting that ice would hide open water.
- **A detailed shoreline makes `new` and `change_pump` slow.** With 200,000 corners, they take 1.5 s each with the example's pump and hole, and 72 s and 56 s with the largest. That's even for the same pump again. With 20,000 corners, the largest takes 7 s and 5 s.
- **Some slips in an outline pass without a word**, as NOTES.md's rule on crossing sides allows. The hole (-2, 8) (0, 9.5) (2, 11) (2, 8) (-2, 11) crosses itself at a corner, and takes 34 minutes in place of 68. If the example's dock has its four corners listed twice over, it vanishes, and (0, 4) is shown as ice.
- **A weather file whose lines end in CR alone is one comment, if it begins with `#`.** The club's program then runs no days, draws a map of the untouched lake "after the last morning's chopping", and exits with 0. An empty file draws that map too.
- **A forecast's pump setting that isn't free, on or off ends the process**, where every other bad field gets a refusal. It takes a mistake in the C program.

### Tried, with nothing found
- 2,500 random sites from C, some at national-grid coordinates, with 40 steps each of ordinary or extreme weather, chopping, changes of pump and plans. The opening's outlines, the count of thinned squares and the work agreed with `spot_at`, square by square. Plans came true when followed an hour at a time. Giving the same pump again changed nothing, and a pump was refused just when a new site refused it. Memory didn't grow.
- Headings of 0, 90, 180, 270 and 360 give the same figures on a symmetric site. An aimed pump reaches three times as far ahead as behind, and more flow never shrank the opening.
- Ice that's weaker than the rest but isn't listed as thinned, which README.md names as a limit. In 85 random spells of 30 or 120 days, no unlisted square that I sampled had a thickest sheet under 90% of the undisturbed lake's.
- A wall of 25 cm stops the current, and one of 20 cm can let it through, as README.md says.
- README.md's times for planning a week, and for a snowy day on the largest site, hold. So do 200 days of `club plan`, and a lake that's handed to another thread.

## 2027-01-09, second review, at 252d2cf
The code hasn't changed since the review above, so this one looked elsewhere. "The example" is README.md's site, with bottom water at 3 °C.

### Bugs, worst first
1. **A trace of snow stops most of the sun's melting, so spring ice is shown far too thick.**
   - Input: the example with the pump off, for 6 hours at 0 °C, with a wind of 3 m/s, 500 W/m² of sun and 0.001 mm of precipitation an hour.
   - Right: within a few hundredths of a millimetre of the dry answer, which is 75,160 µm of black ice. Each hour's snow is 3 µm deep, and that sun melts it in about 4 seconds. After that, the ice is as bare as on a dry day.
   - Seen: 94,576 µm, so 5 mm melt in place of 25. The profile shows no snow after any of the hours.
   - It adds up in the club's program. Given `-6 1 2 500 0 3` each day, `club 18 7` shows 8.4 cm of ice after a week, and 3.4 cm after two. With 0.1 mm a day, `-6 1 2 500 0.1 3`, it shows 16.0 and 16.9 cm, with "snow <0.1". So ice that's nearly gone is shown as growing. Even 0.01 mm a day gives 16.0 cm after a week.
2. **Behind a thin slanting wall, the current goes too far, and thinned ice elsewhere is left out.**
   - Input: the example with the shoreline (-500, 0) (12.3, 0) (-2.7, 15) (-2.3, 15) (12.7, 0) (500, 0) (500, 800) (-500, 800). That's a wall at 45°, 28 cm wide, where README.md asks for 25. Run the pump for 168 dry, sunless hours at -5 °C, with a wind of 3 m/s.
   - Right: nearly what a wall of 35 cm gives, with the corners (-2.2, 15) and (12.8, 0), since the water has the same way to go around both. There, (-13, 9), which is 13 m from the pump over open lake, is thinned to 161,280 µm. (8, 5.5), which is 21 m away around the wall, has the undisturbed 185,485.
   - Seen: the other way round. (-13, 9) is untested ice of 185,485 µm, and (8, 5.5) is thinned. 994 squares, or 62 m², that the wider wall lists as thinned aren't listed, and as many others are. Moved 25 cm west, the thin wall gives the right reach.

### For the owner to decide
- **A file that's cut short in a day's first price is taken as whole.** `club plan` reads what's left as one price for the day, with no warning, even if the line has no ending. Cut week.txt after the `30` of day 2's first `3000`, and it plans `03-07` for 0.01 euros, in place of `00-05` for 0.12.
- **A small pump that points straight up thins the ice unevenly.** Put the example's pump at (0, 200), at 1 litre a second, for 48 hours at -5 °C with a wind of 3 m/s. The four squares beside its own have 44, 57, 65 and 70 mm of ice. At 20 litres a second, squares that mirror each other east and west differed by under 3 mm.
- **A square whose centre is just on a slanting side may be in or out, by the way that the side is drawn.** The hole (6, 16) (-1, 9) (0, 16) takes 114 minutes, or 115 if it's listed backward. The hole (0, 8) (7, 15) (0, 8) has no area, but is accepted and takes 2 minutes. An island that's joined to the shoreline by a line at 45°, out and back, may leave single squares of land along that line.

### Tried, with nothing found
- The current's reach around 300 random straight walls, against a taut string. It was never more than 0.6 m too far. Only walls at 45° and under 35 cm wide showed bug 2.
- Adding 0.001 to one reading in every hour, in 150 random spells of four days for each reading. Only precipitation moved the undisturbed ice by more than 0.04 mm, which is bug 1.
- 60 spells of steady dry weather, with and without sun. The opening never flickered.
- From C, under valgrind: empty and null lists, a site that's freed after `new`, a lake that's moved in memory, results that outlive their lake, and points that aren't numbers. The header also compiles as C++.
- README.md's three C examples run, and the plan is as it says. A library from `stet release` gives both of the club's expected reports.
- The club's program with hours of 0 and 24, and in a pipe to itself. It refuses a decimal comma, a byte order mark, a typographic minus and a comment that doesn't begin its line.
