// Small views that several screens use.

pub view AreaBadges(names: List<Text>) {
  <span class="area-badges">
    for name in names { <span class="badge">{name}</span> }
  </span>
}
