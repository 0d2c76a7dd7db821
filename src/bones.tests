import ./analysis { Alternative }

fn ranked(trials: [Trial]) -> List<Bone> {
  bones: List<design.Name> = ["molar", "molar ", "ear", "ear"]
  to_examine(trials, bones.map(bone => Feature { name: "shape", bone, states: ["flat", "round"] }))
}

fn trial(specimen: Size, feature: Size, rules_out: Size) -> Trial {
  alternative = Alternative { feature, specimen, reading: :missing }
  Trial { alternative, changes: 10, rival: none, rules_out }
}

test "only disputes that rule out a tree put a bone on the list" {
  expect ranked([trial(0, 0, 0)]).is_empty()
  expect ranked([trial(0, 2, 0), trial(0, 3, 1)])
    == [Bone { specimen: 0, name: "ear", features: [3] }]
}

test "a specimen's bone with more disputes to examine comes first, whatever spaces are around its name" {
  expect ranked([trial(0, 0, 2), trial(1, 0, 1), trial(1, 1, 1), trial(1, 2, 1)]) == [
    Bone { specimen: 1, name: "molar", features: [0, 1] },
    Bone { specimen: 0, name: "molar", features: [0] },
    Bone { specimen: 1, name: "ear", features: [2] },
  ]
}

test "a dispute counts once, by its strongest alternative" {
  bones = ranked([trial(0, 0, 1), trial(0, 0, 1), trial(0, 0, 1), trial(1, 0, 2), trial(1, 0, 1)])
  expect bones.map(bone => bone.specimen) == [1, 0] and bones[1].features == [0]
}

type Place = Int where 0 <= it < 4
type RuledOut = Int where 0 <= it <= 2

test "bones are ranked by their disputes, the trees ruled out, their specimen and first feature" (
  tried: List<(Place, Place, RuledOut)>,
) {
  ranks = ranked(tried.map(it => trial(it.0, it.1, it.2))).map(bone => {
    highest = bone.features.map(feature => {
      tried.filter(it => it.0 == bone.specimen and it.1 == feature).map(it => Int(it.2)).max()
        else panic("a listed dispute was tried")
    })

    (-highest.size, -highest.sum(), bone.specimen, bone.features[0])
  })

  expect ranks.is_sorted()
  expect ranks.sum(rank => -rank.0)
    == Set.of(tried.filter(it => it.2 > 0).map(it => (it.0, it.1))).size
}

// Each row has the ways to write one bone's name.
const spellings: List<List<design.Name>> = [
  ["M1", "M1 ", " M1", "\u{a0}M1\u{3000}"],
  ["m1", " m1 "],
  ["M 1"],
  ["M¹"],
  ["M₁"],
  ["Épine", "E\u{301}pine", "E\u{301}pine "],
  ["épine", "e\u{301}pine"],
  ["Epine"],
  ["Fuß"],
  ["Fuss"],
  ["ệ", "e\u{323}\u{302}", "e\u{302}\u{323}"],
]

test "two features share a bone just if its names differ only in outer spaces or how accents were typed" {
  names = spellings.flat_map(row => row)
  (a, b) = (names[each(0..names.size)], names[each(0..names.size)])
  features = [a, b].map(bone => Feature { name: "shape", bone, states: ["flat", "round"] })
  listed = to_examine([trial(0, 0, 1), trial(0, 1, 1)], features)
  if spellings.any(row => row.has(a) and row.has(b)) {
    expect listed == [Bone { specimen: 0, name: a, features: [0, 1] }]
  } else {
    expect listed == [
      Bone { specimen: 0, name: a, features: [0] },
      Bone { specimen: 0, name: b, features: [1] },
    ]
  }
}
