type OneOfSix = Int where 0 <= it < 6

test "within two links means just that" (pairs: List<(OneOfSix, OneOfSix)>) {
  var graph = CellGraph(6)
  for (a, b) in pairs {
    if a != b { graph.link(a, b) }
  }

  wider = graph.within_two_links()
  for a in 0..6 {
    for b in 0..6 {
      share_a_neighbor = any middle in 0..6 { graph.has(a, middle) and graph.has(middle, b) }
      expect wider.has(a, b) == (a != b and (graph.has(a, b) or share_a_neighbor))
    }
  }
}
