// Keeps up the lake's patches: makes them, gives them each hour, and forgets those that have become
// ordinary lake again. The results are listed in the patches' order, so that has to be kept.

import ./column { Column }
import ./grid { Square }
import ./patch { Patch }
import ./site { Site }
import ./weather { Hour }

// Returns a patch with this column for each square of water in a site's current or its hole.
pub fn patches_for(site: Site, warmth: Map<Square, F64>, column: Column) -> Map<Square, Patch> {
  claim every square, _ in result { site.ground_at(square) is :water }
  claim every _, patch in result {
    identical(patch.column, column) and patch.role is not :left_behind
  }

  claim every square, patch in result { identical(patch.pump_warmth, warmth.get(square) else 0.0) }

  claim every square, patch in result {
    (patch.role is :in_hole) == site.hole_squares().has(square)
  }

  claim every square, patch in result { patch.role is :in_hole or warmth.has(square) }

  claim every square in site.hole_squares() { result.has(square) }
  claim every square, _ in warmth { site.ground_at(square) is not :water or result.has(square) }

  var patches = Map<Square, Patch>()
  for square, pump_warmth in warmth {
    invariant every warmed, patch in patches { patch.role is :in_current and warmth.has(warmed) }
    invariant every warmed, patch in patches {
      identical(patch.pump_warmth, warmth.get(warmed) else 0.0)
    }

    invariant every warmed, _ in warmth {
      _rest.has(warmed) or site.ground_at(warmed) is not :water or patches.has(warmed)
    }

    if site.ground_at(square) is :water {
      patches[square] = Patch { column, pump_warmth, role: :in_current }
    }
  }

  hole = site.hole_squares()
  for at, square in hole {
    invariant every done in hole[..at] {
      patches.get(done) is some(patch) and patch.role is :in_hole
    }

    invariant every marked, patch in patches {
      if patch.role is :in_hole { hole.has(marked) } else { warmth.has(marked) }
    }

    invariant every warmed, patch in patches {
      identical(patch.pump_warmth, warmth.get(warmed) else 0.0)
    }

    invariant every warmed, _ in warmth {
      site.ground_at(warmed) is not :water or patches.has(warmed)
    }

    patches.get_or_insert(square, Patch { column, role: :in_hole }).role = :in_hole
  }

  patches
}

// The hole's patches, in order, for claims.
pub spec fn hole_among(patches: [Patch]) -> [Patch] {
  patches.filter(patch => patch.role is :in_hole)
}

// Returns a copy of the hole's patches, in order.
pub fn copy_hole(patches: Map<Square, Patch>) -> List<Patch> {
  claim identical(result[..], hole_among(patches.values()))

  patches.filter_map((_, patch) => if patch.role is :in_hole { patch } else { none })
}

// Takes every patch through an hour whose readings are all in range.
pub inline fn pass_hour(edit patches: Map<Square, Patch>, hour: Hour) {
  claim identical(
    hole_among(patches.values()),
    hole_among((old patches).values()).map(patch => patch.after(hour)),
  )

  claim every square, before in old patches {
    patches.get(square) is some(after) and identical(after, before.after(hour))
  }

  for _, edit patch in patches { patch.pass(hour) }
  proof hole_gets_the_hour((old patches).values(), patches.values(), hour)
}

// Drops the patches that were left behind, and now have just the undisturbed ice.
pub fn forget_recovered(edit patches: Map<Square, Patch>, undisturbed: Column) {
  // Rules 4 and 8. Forgetting a square never changes its ice.
  claim every square, before in old patches {
    if patches.get(square) is some(after) {
      identical(after, before)
    } else {
      before.role is :left_behind and identical(before.column, undisturbed)
    }
  }

  claim every square, patch in patches {
    (old patches).has(square) and not patch.has_recovered(undisturbed)
  }

  claim identical(hole_among(patches.values()), hole_among((old patches).values()))

  if not patches.any((_, patch) => patch.has_recovered(undisturbed)) { return }

  patches.retain((_, patch) => not patch.has_recovered(undisturbed))
  patches.shrink_to_fit()
  proof hole_is_kept((old patches).entry_list(), undisturbed)
}

// Lemmas for the two functions above, which say that the hole's patches keep their order.

proof fn hole_gets_the_hour(before: [Patch], after: [Patch], hour: Hour) {
  require after.size == before.size
  require every at, patch in before {
    identical(after[at], patch.after(hour)) and after[at].role == patch.role
  }

  claim identical(hole_among(after), hole_among(before).map(patch => patch.after(hour)))

  if before.size > 0 {
    hole_gets_the_hour(before[..before.size - 1], after[..after.size - 1], hour)
  }
}

proof fn hole_is_kept(entries: [MapEntry<Square, Patch>], undisturbed: Column) {
  spec kept = entries.filter(entry => not entry.value.has_recovered(undisturbed))

  claim identical(
    hole_among(kept.map(entry => entry.value)),
    hole_among(entries.map(entry => entry.value)),
  )

  if entries.size > 0 { hole_is_kept(entries[..entries.size - 1], undisturbed) }
}
