import json
import tasks
import server/scenarios
import server/test_db
import ./scenes {
  ann, bo, di, finance, health, new_committee, prefer, sign_in, tax, whip, with_chamber,
  with_small_chamber,
}

with scenarios

test "a member's preferences are replaced whole, and keep their order" {
  with_chamber(() => {
    (client, path) = (sign_in("Ann", ann), "/members/{ann}/preferences")
    expect prefer(bo, [tax]).status() == 204
    expect client.get(path).json_at("committee_ids") == "[]"
    expect client.put(path, `{"committee_ids":[3,1,2]}`).status() == 204
    expect whip().get(path).json_at("committee_ids") == "[3,1,2]"

    expect prefer(ann, [finance, health]).status() == 204
    expect prefer(ann, [tax, tax]).text_at("code") == "repeated_committee"
    expect prefer(ann, [9]).text_at("code") == "unknown_committee"
    expect client.get(path).json_at("committee_ids") == "[1,3]"

    expect prefer(ann, []).status() == 204
    expect client.get(path).json_at("committee_ids") == "[]"
    expect whip().get("/members/{bo}/preferences").json_at("committee_ids") == "[2]"
  })
}

test "a member lists up to 50 committees, and a longer list leaves theirs as it was" {
  with_small_chamber(() => {
    ids = (
      List.filled_by(49, _ => new_committee("Another", places: 1)) + [finance, health]
    ).reversed()
    expect prefer(di, ids[..50]).status() == 204
    expect prefer(di, ids).status() == 400
    expect whip().get("/members/{di}/preferences").json_at("committee_ids")
      == json.encode(ids[..50])
  })
}

test "a member can't read or set another's preferences, and only members have any" {
  with_chamber(() => {
    client = sign_in("Ann", ann)
    expect client.get("/members/{bo}/preferences").status() == 403
    expect client.put("/members/{bo}/preferences", `{"committee_ids":[]}`).status() == 403
    expect prefer(1, [finance]).status() == 404
  })
}

test "setting preferences stores no idempotency key" {
  with_chamber(() => {
    client = sign_in("Ann", ann).with_header("idempotency-key", "k")
    expect client.put("/members/{ann}/preferences", `{"committee_ids":[1]}`).status() == 204
    expect test_db.rows("select 1 from acted_once").size == 0
  })
}

test "two lists that are sent at once for a member who has none are both accepted" {
  other: List<Int> = each([finance, health], [health, finance])
  with_small_chamber(() => {
    (client, path) = (sign_in("Di", di), "/members/{di}/preferences")
    statuses = simulate(
      only: [],
      () => tasks.all(
        () => client.put(path, `{"committee_ids":[1,3]}`).status(),
        () => prefer(di, other).status(),
      ),
    )
    expect statuses == (204, 204)
    saved = client.get(path).json_at("committee_ids")
    expect saved == "[1,3]" or saved == "[{other[0]},{other[1]}]"
  })
}

type Choice = Int where 1 <= it <= 3
type Wishes = List<Choice> where it.size <= 3

fn without_repeats(wishes: Wishes) -> List<Int> { Set.of(wishes).map(id => Int(id)) }

test "of any lists that are sent at once, one is saved whole" (before: Wishes, given: [Wishes; 3]) {
  set_time_limit(5m)
  with_chamber(() => {
    expect prefer(di, without_repeats(before)).status() == 204
    lists = given.map(wishes => without_repeats(wishes))
    expect tasks.map(lists, list => prefer(di, list).status()) == [204, 204, 204]
    saved = whip().get("/members/{di}/preferences").json_at("committee_ids")
    expect lists.any(list => json.encode(list) == saved)
  })
}
