import ./samples { Panel, Person, post, sample_chamber }

fn judge(posts: [Post]) -> List<Problem> { problems(sample_chamber(), Set.of(posts)) }

fn ann_in_charge() -> List<Post> {
  [post(:ann, :finance), post(:ann, :finance, :chair), post(:ann, :tax), post(:ann, :tax, :chair)]
}

test "an arrangement may be empty, or reach each limit" {
  expect judge([]).is_empty()
  expect judge(ann_in_charge() + [post(:bo, :finance), post(:cy, :finance, :substitute)]).is_empty()
}

test "each kind of post has its own places" {
  committee_id = Panel.health.id()
  expect judge(Person.all.map(person => post(person, :health)))
    == [:over_places(OverPlaces { committee_id, kind: :member, filled: 3, places: 2 })]
  expect judge([post(:ann, :health, :substitute), post(:bo, :health, :substitute)])
    == [:over_places(OverPlaces { committee_id, kind: :substitute, filled: 2, places: 1 })]

  members = [post(:ann, :health), post(:bo, :health)]
  expect judge(members + members.map(place => place.with_kind(:chair)))
    == [:over_places(OverPlaces { committee_id, kind: :chair, filled: 2, places: 1 })]
}

test "every post counts toward a workload" {
  expect judge(ann_in_charge() + [post(:ann, :health, :substitute)])
    == [:over_workload(OverWorkload { member_id: Person.ann.id(), workload: 5, workload_limit: 4 })]
}

test "a substitute can't chair a committee or join its subcommittee" {
  held = each(post(:ann, :finance, :chair), post(:ann, :tax), post(:ann, :tax, :substitute))
  expect judge([post(:ann, :finance, :substitute), held])
    == [:missing_place(MissingPlace { post: held, needs: post(:ann, :finance) })]
}

test "a subcommittee's chair sits on the subcommittee" {
  chair = post(:ann, :tax, :chair)
  expect judge([post(:ann, :finance), chair])
    == [:missing_place(MissingPlace { post: chair, needs: post(:ann, :tax) })]
}

test "a member isn't also a substitute" {
  substitute = post(:ann, :health, :substitute)
  expect judge([post(:ann, :health), substitute]) == [:member_and_substitute(substitute)]
}
