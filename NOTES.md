# Notes

## Rules that must always hold
1. A column's layers are in order: black ice at the bottom, then snow ice and slush by turns, and snow on top. Slush and snow always rest on ice.
2. The layers' thicknesses are whole numbers, and add up to the column's total.
3. Slush forms only where the load pushes the ice below the waterline.
4. No result calls any ice safe to walk on, and thinned ice is never left out of the results.
5. The pump never gives the ice more heat than it lifts from the bottom, and its water never crosses land. After a change of pump, the heat goes only where the new current goes.
6. Chopping clears the whole swimming hole and nothing else, and the work that's reported is what was cleared.
7. An impossible entry is refused, and leaves the lake, and its pump, as they were.
8. No ice, slush or snow leaves a column unless heat has paid to melt it, or the volunteers have chopped it.
9. A plan comes true. If the forecast is right and the club follows it, every morning's work, opening and thinned ice are exactly as planned. That goes for a plan that's made after a change of pump too.
10. No allowed choice of a day's pump hours beats the one that's planned.
11. Asking for a plan never changes the lake.
12. A trace of snow changes the sun's melting by only a trace. On a mere film of ice, even a dusting is much of the column, and so counts for more than a trace.
13. The current gets behind a wall of 25 cm or more only by going around it.
14. While the weather and the pump stay the same, a square that has frozen over stays closed until it's chopped. No hour opens a covered square if open water on that square would freeze in it.

## Other rules
- The C program supplies the hole's outline, along with the shoreline and the dock's.
- The dock stands on posts, and water passes under it. A solid pier has to be drawn as part of the shoreline.
- Squares are 25 cm wide, so a wall has to be drawn at least that wide to stop the current.
- A square is land, dock or water according to its centre. So a spit narrower than 25 cm may be missed, and a point within 18 cm of the shore or the dock may be put on the wrong side.
- A corner that's within 9 nanometres of a row or a column of squares' centres counts as on it, so that rounding can't open a gap in a wall.
- The dock counts as land where it's outside the shoreline.
- A hole or a dock is refused if two of its sides cross, which means that they pass through each other at a point that's an end of neither. Sides may touch or lie along each other, and a corner may be given twice.
- A corner counts as on a side if the rounding of its coordinates could account for the gap. So one that's typed in decimals can touch a slanting side.
- Any other problem with a site is named before sides that cross, and the dock's sides before the hole's. Each refusal keeps its number in C.
- Precipitation is snow at 1 °C or colder, and settles at once to 300 kg/m³. Rain and meltwater drain away, and make no slush.
- Snow that falls in open water melts and chills it. The first ice is always black ice.
- New ice insulates within the hour that it forms. Ice that's melting from below insulates as it did at the start of the hour, so it comes out a little thin.
- Flooding happens at the end of each hour, and goes right up to the waterline. A first cover that's overloaded floods in its first hour.
- Slush freezes from the top, and the black ice doesn't grow until all of it has frozen.
- A crust thinner than 1 cm floats up on a new flood. A thicker one stays, and gets a new layer of slush on it.
- Heat from below, whether the pump's or the lake bed's, melts slush and snow at the same cost as heat from above. It leaves the last micrometre of ice under them, melts them from the bottom up, and only then melts that micrometre and carries on upward. It starts on them as soon as only that micrometre is left, even if it couldn't have melted the micrometre.
- A square with that one micrometre isn't open water. It floods, freezes, is judged thinned and is chopped like any other.
- Ice that has as much solid ice and as much black ice as the undisturbed lake isn't thinned, however it's layered. It keeps its warning.
- The lake bed gives all the ice 2 W/m². So fully loaded ice keeps sinking a little, and may show a film of slush a few micrometres thick.
- Each litre per second of the pump covers 20 m² before it sinks again. An aimed pump reaches three times as far ahead as behind.
- The current starts and stops with the hour. Open water stores no heat, and the pump doesn't use up the warm bottom water.
- A change of pump takes no time, so every square keeps its ice. From the next hour on, the current and its heat are those of a new site with that pump.
- Ice that the pump has left behind, outside the hole and the current, is followed with none of its heat, and is forgotten once it has just the undisturbed lake's layers. That's looked at when the pump is changed, and at the end of each `pass_hours`.
- A change to a different pump may reorder the thinned squares and the opening's outlines, since they follow the current's order, as on a new site.
- A new pump is refused just as a new site's would be: for its position, then its flow, and then its heading.
- Chopping takes one volunteer a minute for each square metre, and a minute for each 20 kg. Each of the two is rounded up to a whole minute. What's lifted out is carried off the ice.
- The pump's reach and the chopping rates are guesses.
- The club's program needs white space between a line's numbers. Two that run together get the message for a wrong count of numbers. That goes for prices too, such as `10-5`.
- The club's program refuses a day whose low is above its high, before it looks at any reading's range. The two may be equal. No hour is warmer than the day's high or colder than its low.
- A plan keeps the hours that are set on or off. Of a day's free hours, it pumps in none, or in all from one to the same or a later one.
- The choices within the chopping limit compete, or if there's none, those with the fewest minutes. The cheapest wins, with a price below 0 counted as 0. Ties go to the fewest pumped hours, then the fewest minutes, then the latest start.
- Each day is chosen by itself, from the lake that the day before leaves. So a plan never pumps today to save money tomorrow.
- A day's cost is at the real prices, rounded up to a whole cent. The total adds up those rounded costs.
- A bad request names its first problem: the power, the limit, the number of days, and then each day's length and its hours in turn. Within an hour, the order is air, wind, sun, precipitation, bottom water and price.
- `club plan` shows the clock hour when the pump starts and the one when it stops, so `00-05` is five hours. Midnight is always `00`, as in `22-00`.
- `club plan` takes its watts, minutes and prices as plain whole numbers, so `1000.0` is a bad price. Watts or minutes that are out of range get the usage message.
- `club plan` checks a line's count of numbers, then that its prices are whole, then its low and high, and then the ranges.
- `club plan` shows the total kWh exactly, with a third decimal if it needs one.
