// Why the parts of a census add up to the whole.
part of census

spec fn are_allowed_codes(
  codes: [u32],
  start: Int,
  end: Int,
  space: Space,
  givens: [Formula],
) -> Bool {
  opaque
  is_rising(codes) and every code: u32 {
    codes.has(code) == (start <= code < end and is_allowed(code, space, givens))
  }
}

proof fn allowed_codes_join(
  codes: [u32],
  later: [u32],
  start: Int,
  middle: Int,
  end: Int,
  space: Space,
  givens: [Formula],
) {
  require start <= middle <= end,
    are_allowed_codes(codes, start, middle, space, givens),
    are_allowed_codes(later, middle, end, space, givens)
  claim are_allowed_codes(codes + later, start, end, space, givens)
}

spec fn follows(rule: Linear?, assignment: Assignment) -> Bool {
  if rule is some(solved) { solved.holds(assignment) } else { true }
}

// Whether the world follows the rule, and meets the first `count` of the other givens.
spec fn Survey.passes(self, world: Int, count: Int) -> Bool {
  assignment = @grid.assignment(@space, world)
  @grid.is_world(@space, world)
    and @rule.holds(assignment)
    and every at in 0..min(count, @others.size) { @others[at].term.value(assignment) == 1 }
}

// Whether the world is possible, and its word's place is in first..end.
spec fn Survey.is_in_window(self, world: Int, first: Int, end: Int) -> Bool {
  32 * first <= world < 32 * end and is_possible(world, @grid, @space, @givens)
}

proof fn window_is_in_band(survey: Survey, first: Int, end: Int) {
  spec grid = survey.grid

  require 0 <= first < end <= grid.first_place(grid.row_count)

  claim every place in first..end {
    grid.row_at(first) <= grid.row_at(place) <= grid.row_at(end - 1)
      and grid.row_at(place) < grid.row_count
  }

  claim every world: Int {
    survey.passes(world, survey.others.size)
      == is_possible(world, grid, survey.space, survey.givens)
  } by {
    if grid.is_world(survey.space, world) {
      assignment_has_cards(survey.space, grid.code_for(survey.space, world))
    }
  }
}

spec fn Survey.are_codes_of_window(self, codes: [u32], first: Int, end: Int) -> Bool {
  opaque
  is_rising(codes) and every code: u32 {
    codes.has(code)
      == (code < @space.code_count and @is_in_window(@grid.world_for(@space, code), first, end))
  }
}

proof fn worlds_give_codes(survey: Survey, worlds: [Int], codes: [u32], first: Int, end: Int) {
  spec (grid, space) = (survey.grid, survey.space)

  require world_set.rise_below(worlds, 1 << 37),
    every world: Int { worlds.has(world) == survey.is_in_window(world, first, end) }
  require codes.size == worlds.size,
    every at in 0..worlds.size { codes[at] == grid.code_for(space, worlds[at]) }

  claim survey.are_codes_of_window(codes, first, end)

  prove every at in 0..codes.size {
    codes[at] < space.code_count
      and grid.world_for(space, codes[at]) == worlds[at]
      and survey.is_in_window(worlds[at], first, end)
  } by {
    world_has_code(grid, space, worlds[at])
  }

  prove every later in 0..codes.size {
    every at in 0..later { codes[at] < codes[later] }
  } by {
    if codes[later] < codes[at] { worlds_rise_with_codes(grid, space, codes[later], codes[at]) }
  }

  prove every code: u32 {
    if code < space.code_count and survey.is_in_window(grid.world_for(space, code), first, end) {
      codes.has(code)
    }
  } by {
    code_has_world(grid, space, code)
  }
}

spec fn Survey.is_piece(self, piece: Piece, first: Int, end: Int) -> Bool {
  opaque
  (not piece.suits(:packed) or @are_codes_of_window(piece.codes, first, end))
    and (not piece.suits(:in_rows) or every world: Int {
      piece.worlds.contains(world) == @is_in_window(world, first, end)
    })
}

// Whether there's a piece for each window between the bounds.
spec fn Survey.fill_windows(self, pieces: [Piece], bounds: [Size]) -> Bool {
  bounds.size == pieces.size + 1
    and every at in 0..pieces.size { @is_piece(pieces[at], bounds[at], bounds[at + 1]) }
}

spec fn Survey.is_remade(
  self,
  better: Piece?,
  piece: Piece,
  first: Int,
  end: Int,
  form: Form,
) -> Bool {
  opaque
  (better else piece).suits(form) and (better is none or @is_piece(better else piece, first, end))
}

// Whether the pieces cover the grid, and all have the right form.
spec fn Survey.are_pieces(self, pieces: [Piece], bounds: [Size], form: Form) -> Bool {
  bounds.size == pieces.size + 1
    and bounds[0] == 0
    and bounds[pieces.size] == @grid.first_place(@grid.row_count)
    and every at in 0..pieces.size {
      bounds[at] < bounds[at + 1]
        and pieces[at].suits(form)
        and @is_piece(pieces[at], bounds[at], bounds[at + 1])
    }
}

spec fn concatenated(lists: [[u32]], count: Int) -> [u32] {
  decreases count

  if 0 < count <= lists.size { concatenated(lists, count - 1) + lists[count - 1] } else { [] }
}

proof fn windows_join(survey: Survey, codes: [u32], later: [u32], middle: Int, end: Int) {
  require 0 <= middle <= end,
    survey.are_codes_of_window(codes, 0, middle),
    survey.are_codes_of_window(later, middle, end)
  claim survey.are_codes_of_window(codes + later, 0, end)

  prove every code in codes {
    every other in later { code < other }
  } by {
    if other < code {
      worlds_rise_with_codes(survey.grid, survey.space, other, code)
    }
  }
}

proof fn codes_join(survey: Survey, lists: [[u32]], bounds: [Size], count: Int) {
  require 0 <= count <= lists.size, bounds.size == lists.size + 1, bounds[0] == 0
  require every at in 0..lists.size {
    bounds[at] < bounds[at + 1]
      and survey.are_codes_of_window(lists[at], bounds[at], bounds[at + 1])
  }

  decreases count
  claim survey.are_codes_of_window(concatenated(lists, count), 0, bounds[count])

  if count > 0 {
    codes_join(survey, lists, bounds, count - 1)
    windows_join(
      survey,
      concatenated(lists, count - 1),
      lists[count - 1],
      bounds[count - 1],
      bounds[count],
    )
  }
}

proof fn grid_has_all_codes(survey: Survey, codes: [u32]) {
  spec (grid, space) = (survey.grid, survey.space)

  require survey.are_codes_of_window(codes, 0, grid.first_place(grid.row_count))

  claim is_rising(codes)
  claim every code: u32 { codes.has(code) == is_allowed(code, space, survey.givens) } by {
    if code < space.code_count {
      code_has_world(grid, space, code)
      rows_are_in_order(grid, grid.world_for(space, code) / 32, grid.row_count)
    }
  }
}

proof fn rows_join(
  survey: Survey,
  pieces: [Piece],
  places: [[u32]],
  words: [[u32]],
  bounds: [Size],
  count: Int,
) {
  require 0 <= count <= pieces.size,
    survey.are_pieces(pieces, bounds, :in_rows),
    places.size == pieces.size,
    words.size == pieces.size
  require every at in 0..pieces.size {
    places[at] == pieces[at].worlds.places.value and words[at] == pieces[at].worlds.words
  }

  decreases count

  spec (all_places, all_words) = (concatenated(places, count), concatenated(words, count))
  claim all_places.size == all_words.size
  claim every world: Int {
    stretch.is_in_words(world, all_places, all_words)
      == survey.is_in_window(world, 0, bounds[count])
  }

  if count > 0 { rows_join(survey, pieces, places, words, bounds, count - 1) }
}
