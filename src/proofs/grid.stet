// Why a grid's worlds are the space's codes, in the same order.
part of grid

pub proof fn rows_are_in_order(grid: Grid, place: Int, row: Int) {
  require place >= 0
  claim (grid.row_at(place) < row) == (place < grid.first_place(row))
  claim (grid.row_at(place) <= row) == (place < grid.first_place(row + 1))
}

pub proof fn row_is_wide_enough(grid: Grid, row: Int) {
  claim 32 * grid.first_place(row) + grid.axis.width <= 32 * grid.first_place(row + 1)
  claim row < 0 or grid.first_place(row) >= 0
}

pub spec fn Grid.world_for(self, space: Space, code: Int) -> Int {
  opaque
  row = code / @axis.radix
  32 * @first_place(row) + space.column_for(@axis, row, code % @axis.radix)
}

pub spec fn Grid.code_for(self, space: Space, world: Int) -> Int {
  row = @row_at(world / 32)
  row * @axis.radix + space.left_before(@axis, row, @column_of(world), @axis.variable)
}

pub proof fn code_has_world(grid: Grid, space: Space, code: Int) {
  require grid.is_for(space), 0 <= code < space.code_count

  spec world = grid.world_for(space, code)
  claim world < 1 << 37
  claim grid.is_world(space, world)
    and grid.assignment(space, world) == space.assignment(code)
    and grid.code_for(space, world) == code

  (row, digit) = (code / grid.axis.radix, code % grid.axis.radix)
  column = space.column_for(grid.axis, row, digit)
  prove 0 <= row < grid.row_count and code == row * grid.axis.radix + digit
  digits_are_columns(space, grid.axis, row, digit, column)
  row_is_wide_enough(grid, row)
  prove world == 32 * grid.first_place(row) + column
  assignment_in_row(space, grid.axis, row, digit)
}

pub proof fn world_has_code(grid: Grid, space: Space, world: Int) {
  require grid.is_for(space), grid.is_world(space, world)

  spec code = grid.code_for(space, world)
  claim 0 <= code < space.code_count
    and grid.world_for(space, code) == world
    and grid.assignment(space, world) == space.assignment(code)

  (row, column) = (grid.row_at(world / 32), grid.column_of(world))
  digit = space.left_before(grid.axis, row, column, grid.axis.variable)
  digits_are_columns(space, grid.axis, row, digit, column)
  assignment_in_row(space, grid.axis, row, digit)
}

pub proof fn worlds_rise_with_codes(grid: Grid, space: Space, code: Int, later: Int) {
  require grid.is_for(space), 0 <= code < later
  claim grid.world_for(space, code) < grid.world_for(space, later)

  (axis, row, later_row) = (grid.axis, code / grid.axis.radix, later / grid.axis.radix)
  if row == later_row {
    columns_rise(space, axis, row, code % axis.radix, later % axis.radix)
  }
}
