import ./notebook { Source }
import ./samples { reading, run, saved, whole }

fn mixed(sources: List<Source>, own: List<Setting> = []) -> List<Text> {
  family = Lineage([
    run("trunk", 30, saves: [10, 20], reads: [reading("dx", "0.5"), reading("dt", "1", hour: 15)]),
    run("early", 5, from: saved("trunk", 10), reads: [reading("dx", "5e-1"), reading("dt", "2")]),
    run("late", 7, from: saved("trunk", 20), reads: [reading("dt", "2.0")]),
  ])
  values =
    mixtures(family, Figure { name: "f", sources, settings: own }, []).flat_map(it => it.values)
  values.map(it => "{it.setting.name}={it.setting.value} in {it.readers.join(", ")}")
}

test "a value that changes along one line of runs is a mixture" {
  expect mixed([whole("late")]) == ["dt=1 in trunk", "dt=2.0 in late"]
}

test "another spelling, or a reading after the branch, isn't" {
  expect mixed([whole("early")]).is_empty()
}

test "a figure's sources can disagree with each other, or with the figure" {
  expect mixed([whole("early"), whole("late")]) == ["dt=1 in trunk", "dt=2 in early, late"]
  expect mixed([whole("early")], own: [Setting { name: "dx", value: "9" }])
    == ["dx=0.5 in trunk, early", "dx=9 in f"]
}
