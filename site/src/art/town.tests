import ../helpers { all_routes }

test "no prop stands among the crowd, and no tall one stands just in front of it" {
  route = each(all_routes)
  parade = route.parade()
  for prop in lay_out(parade.street, route.index()) {
    for spectator in parade.crowd {
      gap = prop.position - spectator.home
      expect gap.length() > 0.7
      if prop.kind is :house(_) | :tree(_) { expect not (gap.x.abs() < 2.0 and 0.0 < gap.y < 6.0) }
    }
  }
}
