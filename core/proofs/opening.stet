// What has been checked of an index, part of the way through reading it.

part of opening

spec fn is_shelf(load: Load, number: Int, border_count: Int) -> Bool {
  load.shelf.inner_points.size == min(shelf_size, border_count - number * shelf_size)
    and load.is_within(shelf_size * max_points)
}

spec fn are_shelves(loads: [Load], border_count: Int) -> Bool {
  loads.size == border_count.ceil_div(shelf_size)
    and every number, load in loads { is_shelf(load, number, border_count) }
}

spec fn is_route(route: Route, sides: Int, repeats: Int) -> Bool {
  route.first_side < route.end_side <= sides and route.repeats < repeats
}

spec fn Districts.is_sound(self, border_count: Int) -> Bool {
  @uses.size == border_count <= max_points
    and 1 <= @repeats.size <= @routes.size + 1
    and @routes.size <= @sides.size <= u32.max_value()
    and (every side in @sides { side.border < border_count })
    and every route in @routes { is_route(route, @sides.size, @repeats.size) }
}
