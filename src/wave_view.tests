import ./expected { Expected }
import ./samples { cluster_of, each_cluster }
import ./seeing { boxes, chip_at, expect_nothing_hidden, holds, wires }

test "a wire leads from each rebuilt block to the next wave's repairs that read it" {
  cluster = each_cluster(200)
  truth = Expected(cluster)
  var wanted = List<(Text, Text)>()
  for step in truth.steps {
    for source in step.sources {
      if truth.fates[source] is :rebuilt(wave, _, _) and wave == step.wave - 1 {
        wanted.push((truth.target_chip(source), truth.chip(source)))
      }
    }
  }

  figure = draw(Plan(cluster))
  drawn = wires(figure, [:unlocks])
  ends = drawn.map(((start, end)) => (chip_at(figure, start), chip_at(figure, end)))
  expect ends.sorted() == wanted.sorted()
}

test "a large first wave is spread out, and isn't one tall column" {
  var text = "rack S: s; failed: A" + each("", "; rack A: late; group last: late b0 b7")
  for id in 0..100 { text.add("; rack A: b{id}; group g{id}: b{id} s") }

  figure = draw(Plan(cluster_of(text)))
  first_band = boxes(figure, [:band])[0]
  expect first_band.height <= first_band.width <= 2 * first_band.height
  expect boxes(figure, [:panel]).count(area => holds(first_band, area)) == 100
  expect_nothing_hidden(figure)
}
