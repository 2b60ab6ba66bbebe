// Moves or adjusts the pump of a lake whose winter has begun.

part of avanto

// Gives the lake a new pump, from the next hour on, and leaves all the ice as it is. The pump is
// refused just as it would be in a new site, and the old one then stays.
export fn Lake.change_pump(edit self, pump: Pump) fails SiteProblem {
  if @site.problem_with(pump) is some(problem) { fail problem }

  site = Site { ..@site, pump }
  var patches = patches_for(site, @undisturbed)
  for square, patch in @patches {
    if patch.column == @undisturbed { continue }

    // To forget a square that the old pump has changed would hide its thinned ice or open water.
    left_behind = Patch { column: @undisturbed, is_left_behind: true }
    patches.get_or_insert(square, left_behind).column = patch.column
  }

  self = Lake { site, patches, undisturbed: @undisturbed }
}
