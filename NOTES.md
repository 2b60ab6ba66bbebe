# Notes

## Rules that must always hold
1. A column's layers are in order: black ice at the bottom, then snow ice and slush by turns, and snow on top. Slush and snow always rest on ice.
2. The layers' thicknesses are whole numbers, and add up to the column's total.
3. Slush forms only where the load pushes the ice below the waterline.
4. No result calls any ice safe to walk on, and thinned ice is never left out of the results.
5. The pump never gives the ice more heat than it lifts from the bottom, and its water never crosses land. After a change of pump, the heat goes only where the new current goes.
6. Chopping clears the whole swimming hole and nothing else, and the work that's reported is what was cleared.
7. An impossible entry is refused, and leaves the lake, and its pump, as they were.
8. No ice, slush or snow leaves a column unless heat has paid to melt it, or the volunteers have chopped it.
9. A plan comes true. If the forecast is right and the club follows it, every morning's work, opening and thinned ice are exactly as planned. That goes for a plan that's made after a change of pump too.
10. No allowed choice of a day's pump hours beats the one that's planned.
11. Asking for a plan never changes the lake.
12. A trace of snow changes the sun's melting by only a trace. On a mere film of ice, even a dusting is much of the column, and so counts for more than a trace.
13. The current gets behind a wall of 25 cm or more only by going around it.
14. While the weather and the pump stay the same, a square that has frozen over stays closed until it's chopped. No hour opens a covered square if open water on that square would freeze in it.

## Other rules

### The site
- The dock stands on posts, and water passes under it. It counts as land where it's outside the shoreline. A solid pier has to be drawn as part of the shoreline.
- A square is land, dock or water according to its centre. So a spit narrower than 25 cm may be missed, and a point within 18 cm of the shore or the dock may be put on the wrong side. A corner that's within 9 nanometres of a row or a column of centres counts as on it.
- Two sides cross if they pass through each other at a point that's an end of neither. So sides may touch or lie along each other, and a corner may be given twice. A corner counts as on a side if the rounding of its coordinates could account for the gap.
- Each of a site's refusals has a fixed number in C, so a new one goes at the end.

### The ice
- Rain and meltwater drain away. Snow that falls in open water melts and chills it, and the first ice is always black ice.
- New ice insulates within the hour that it forms. Ice that's melting from below insulates as it did at the start of the hour, so it comes out a little thin.
- Flooding happens at the end of each hour, so a first cover that's overloaded floods in its first hour. A crust thinner than 1 cm floats up on a new flood. A thicker one stays, and gets a new layer of slush on it.
- Slush freezes from the top, and the black ice doesn't grow until all of it has frozen.
- Heat from below melts slush and snow at the same cost as heat from above. As soon as only a micrometre of ice is left under them, it melts them from the bottom up. Only then does it melt that micrometre and carry on upward. Until then the square isn't open water, and it floods, freezes, is judged and is chopped like any other.
- The lake bed gives all the ice 2 W/m². So fully loaded ice keeps sinking a little, and may show a film of slush a few micrometres thick.

### The pump and the chopping
- Each litre per second of the pump covers 20 m² before it sinks again. An aimed pump reaches three times as far ahead as behind.
- The current starts and stops with the hour. Open water stores no heat, and the pump doesn't use up the warm bottom water.
- The thinned squares and the opening's outlines follow the current's order, so a change to a different pump may reorder them.
- Chopping takes one volunteer a minute for each square metre, and a minute for each 20 kg. Each of the two is rounded up to a whole minute. What's lifted out is carried off the ice.

### Plans
- A day's allowed choices are to pump in none of its free hours, or in all from one to the same or a later one. Those within the chopping limit compete, or if there's none, those with the fewest minutes. The cheapest wins, with a price below 0 counted as 0. Ties go to the fewest pumped hours, then the fewest minutes, then the latest start.
- A request is checked in this order: the power, the limit, the number of days, and then each day's length and its hours in turn. Within an hour, the order is air, wind, sun, precipitation, bottom water and price.

### The club's program
- It checks a line's count of numbers, then that any prices are whole, then that the low isn't above the high, and then the ranges. Two numbers with no white space between them, such as `10-5`, get the message for a wrong count.
- A day's low and high may be equal. No hour is warmer than the high or colder than the low.
- Watts, minutes and prices are plain whole numbers, so `1000.0` is a bad price. Watts or minutes that are out of range get the usage message.
- A plan's report shows the clock hour when the pump starts and the one when it stops, so `00-05` is five hours. Midnight is always `00`, as in `22-00`. The total kWh is exact, with a third decimal if it needs one.
