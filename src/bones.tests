import ./analysis { Alternative, Rival }

fn ranked(trials: [Trial]) -> List<Bone> {
  bones: List<design.Name> = ["molar", "Molar", "ear", "ear"]
  to_examine(trials, bones.map(bone => Feature { name: "shape", bone, states: ["flat", "round"] }))
}

fn trial(specimen: Size, feature: Size, saving: Int) -> Trial {
  rival: Rival? = if saving == 0 { none } else { Rival { position: 1, changes: 10 - saving } }
  Trial { alternative: Alternative { feature, specimen, reading: :missing }, changes: 10, rival }
}

test "only important disputes put a bone on the list" {
  expect ranked([trial(0, 0, 0)]).is_empty()
  expect ranked([trial(0, 2, 0), trial(0, 3, 1)])
    == [Bone { specimen: 0, name: "ear", features: [3] }]
}

test "a specimen's bone with more important disputes comes first, however it's capitalized" {
  expect ranked([trial(0, 0, 2), trial(1, 0, 1), trial(1, 1, 1), trial(1, 2, 1)]) == [
    Bone { specimen: 1, name: "molar", features: [0, 1] },
    Bone { specimen: 0, name: "molar", features: [0] },
    Bone { specimen: 1, name: "ear", features: [2] },
  ]
}

test "a dispute counts once, by its strongest alternative" {
  bones = ranked([trial(0, 0, 1), trial(0, 0, 1), trial(0, 0, 1), trial(1, 0, 2), trial(1, 0, 1)])
  expect bones.map(bone => bone.specimen) == [1, 0] and bones[1].features == [0]
}
