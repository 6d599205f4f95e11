import ./samples { random_cluster }
import ./seeing { boxes, name_at, names_in, wires }

test "each stuck block is drawn once, and wired to each of its groups" {
  plan = Plan(random_cluster(u64(each(0..200))))
  figure = draw(plan, 900)

  var stuck = List<Text>(), ties = List<List<Text>>()
  for id, block in plan.cluster.blocks {
    if plan.fates[id] != :stuck { continue }
    stuck.push(block.name)
    for group in plan.cluster.groups {
      if group.members.has(id) { ties.push([block.name, group.name]) }
    }
  }

  expect boxes(figure, [:stuck]).flat_map(area => names_in(figure, area)).sorted() == stuck.sorted()

  // A sample's blocks begin with b, so they sort before its groups.
  drawn = wires(figure, [:binds])
    .map(((start, end)) => { [name_at(figure, start), name_at(figure, end)].sorted() })

  expect drawn.sorted() == ties.sorted()
}
