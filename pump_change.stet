// Moves or adjusts the pump of a lake whose winter has begun.

part of avanto

// Gives the lake a new pump, from the next hour on, and leaves all the ice as it is. The pump is
// refused just as it would be in a new site, and the old one then stays.
export fn Lake.change_pump(edit self, pump: Pump) fails SiteProblem {
  // Rule 7. Just the impossible pumps are refused, each for its first problem, and change nothing.
  claim succeeds == (old @site).allows(pump)
  claim if fails SiteProblem(problem) { problem == (old @site).problem_with(pump) }
  claim if fails { identical(self, old self) }

  // Rule 5. Lake's own claims then give each square the warmth that this site's current does.
  claim if succeeds { identical(@site, Site { ..old @site, pump }) }

  // Rules 3, 4 and 8. No ice changes anywhere, so no thinned ice or open water is forgotten.
  claim identical(@undisturbed, old @undisturbed)
  claim every square: Square { identical(@column_at(square), (old self).column_at(square)) }

  // Rule 6. The same squares get chopped.
  claim every square: Square {
    (@patches.get(square)?.role == :in_hole) == ((old @patches).get(square)?.role == :in_hole)
  }

  if @site.problem_with(pump) is some(problem) { fail problem }

  site = Site { ..@site, pump }
  var patches = upkeep.patches_for(site, current.warmth_by_square(site), @undisturbed)
  spec fresh = patches
  for square, patch in @patches {
    invariant every other, _ in fresh { patches.has(other) }
    invariant every other, now in patches {
      if fresh.get(other) is some(new) {
        now.role == new.role and identical(now.pump_warmth, new.pump_warmth)
      } else {
        now.role is :left_behind
          and identical(now.pump_warmth, 0.0)
          and now.column != @undisturbed
          and @patches.has(other)
      }
    }

    invariant every other: Square {
      identical(
        patches.get(other)?.column else @undisturbed,
        if _rest.has(other) { @undisturbed } else { @column_at(other) },
      )
    }

    if patch.column == @undisturbed { continue }

    // To forget a square that the old pump has changed would hide its thinned ice or open water.
    left_behind = Patch { column: @undisturbed, role: :left_behind }
    patches.get_or_insert(square, left_behind).column = patch.column
  }

  prove every square, _ in patches { site.ground_at(square) is :water }
  prove every square, patch in patches {
    identical(patch.pump_warmth, current.warmth_by_square(site).get(square) else 0.0)
  }

  self = Lake { site, patches, undisturbed: @undisturbed }
}
