import ./grouping
import ./helpers
import ./parser
import ./reasoner

// Returns a line for each group that's left without the helpers, with its names and its parents.
fn groups_in(text: Str) -> List<Text> {
  stated = parser.parse(text)
  groups = grouping.group(reasoner.deduce(stated)).groups
  hide(stated, groups, helpers.find(stated)).values().map(group => {
    members = group.members.map(member => stated.text(member)).join(" = ")
    "{members} [{group.parents.map(parent => stated.text(parent)).join(", ")}]"
  })
}

test "children move up past each helper, and reach a parent only once" {
  text = """
    category Optics
    category Fragile
    category _Glass is Fragile and Optics
    category _Coated is _Glass
    category _Round is Optics
    category Lens is _Coated and _Round
    category _Used
    category Junk is _Used
    """
  expect groups_in(text) == ["Optics []", "Fragile []", "Lens [Optics, Fragile]", "Junk []"]
}

test "a group goes by its first remaining name, and is ordered by it" {
  text = """
    category _Glass
    category Gift
    category Lens means _Glass
    category レンズ means Lens
    category Zoom is _Glass and Gift
    """
  expect groups_in(text) == ["Gift []", "Lens = レンズ []", "Zoom [Gift, Lens]"]
}

test "a child doesn't move up to a parent that it's already further below" {
  text = """
    category Item
    category Optics is Item
    category Lens is Optics
    category _Glass is Item
    category _Round is Lens
    category Zoom is _Glass and {each("Lens", "_Round")}
    """
  expect groups_in(text) == ["Item []", "Optics [Item]", "Lens [Optics]", "Zoom [Lens]"]
}
