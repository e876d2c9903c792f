// 0
// ├─ 1
// │  └─ 2
// │     ├─ 3
// │     ├─ 4
// │     ├─ 5
// │     └─ 6
// ├─ 7
// │  ├─ 8
// │  └─ 9
// └─ 10
fn sample() -> Tree { Tree.new([0, 0, 1, 2, 2, 2, 2, 0, 7, 7, 0]) }

test "a fork counts the copies that it saves and the leaves that it burdens" {
  forks = between(sample(), [3, 4, 6, 7])
  expect forks == [
    Fork { node: 0, parent: none, copies_saved: 1, leaves_burdened: 1 },
    Fork { node: 2, parent: 0, copies_saved: 2, leaves_burdened: 1 },
  ]

  expect find(forks, 2) == 1 and find(forks, 1) is none and find(forks, 3) is none
}

test "it takes two users to make a fork" {
  expect between(sample(), []).is_empty() and between(sample(), [4]).is_empty()
  expect between(sample(), [3, 8])
    == [Fork { node: 0, parent: none, copies_saved: 1, leaves_burdened: 5 }]
}
