import ./figure { Stroke }
import ./samples { cluster_of, random_cluster }
import ./seeing { boxes, expect_nothing_hidden, holds, name_at, names_in, wires }

test "each repair is in its wave's band, with its group, its reads and its block" {
  plan = Plan(random_cluster(u64(each(0..200))))
  cluster = plan.cluster
  figure = draw(plan)
  bands = boxes(figure, [:band])
  expect bands.size == plan.waves.size and bands.map(band => band.x).is_sorted()

  for index, wave in plan.waves {
    cards = boxes(figure, [:panel]).filter(area => holds(bands[index], area))
    expected = wave.repairs.map(repair => {
      group = cluster.groups[repair.group]
      blocks = group.members.filter(member => member != repair.block) + [repair.block]
      "{group.name} {blocks.map(block => cluster.blocks[block].name).join(" ")}"
    })

    expect cards.map(area => names_in(figure, area).join(" ")).sorted() == expected.sorted()
  }
}

test "a wire leads from each rebuilt block to the next wave's repairs that read it" {
  plan = Plan(random_cluster(u64(each(0..200))))
  figure = draw(plan)
  var expected = List<(Text, Text)>()
  for wave in plan.waves {
    for source in wave.repairs.flat_map(repair => repair.reads) {
      name = plan.cluster.blocks[source.block].name
      if plan.fates[source.block] is :rebuilt(number, _, _) and number == wave.number - 1 {
        expected.push((name, name))
      }
    }
  }

  drawn = wires(figure, [:unlocks])
  ends = drawn.map(((start, end)) => (name_at(figure, start), name_at(figure, end)))
  expect ends.sorted() == expected.sorted()
}

fn blocks_read_by(figure: Figure, strokes: [Stroke]) -> List<Text> {
  wires(figure, strokes).map(((start, _)) => name_at(figure, start))
}

test "the wires of the reads agree with the totals" {
  plan = Plan(random_cluster(u64(each(0..200))))
  figure = draw(plan)
  fetched = plan.fetched.blocks.map(block => plan.cluster.blocks[block].name)
  crossed = plan.fetched.across_racks.map(block => plan.cluster.blocks[block].name)
  expect blocks_read_by(figure, [:cross_rack, :same_rack]).sorted() == fetched.sorted()
  expect Set.of(blocks_read_by(figure, [:cross_rack, :cross_rack_again])) == Set.of(crossed)
}

test "a large first wave is spread out, and isn't one tall column" {
  var text = "rack S: s; failed: A" + each("", "; rack A: late; group last: late b0 b7")
  for id in 0..100 { text.add("; rack A: b{id}; group g{id}: b{id} s") }

  figure = draw(Plan(cluster_of(text)))
  first_band = boxes(figure, [:band])[0]
  expect first_band.height <= first_band.width <= 2 * first_band.height
  expect boxes(figure, [:panel]).count(area => holds(first_band, area)) == 100
  expect_nothing_hidden(figure)
}
