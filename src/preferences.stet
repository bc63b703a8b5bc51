// The committees that each member would like to sit on. Only they and the office see those.
import error
import json { Json }
import server/db { Tx }
import server/http
import server/verbs { Verbs }
import ./access { Bearer, Staff, User }
import ./chamber { CommitteeId, Preference }
import ./committees
import ./members

pub fn add_routes(edit router: http.Router<Bearer>) {
  router.query("GET /members/:id/preferences", show_preferences)

  // It's safe to repeat, and a member could fill the database with keys if they were kept.
  router.change("PUT /members/:id/preferences", set_preferences, key: :ignored)
}

// The first is the member's first choice.
type Choices = List<CommitteeId> where it.size <= 50
data Preferences is Json { committee_ids: Choices }

fn show_preferences(user: User, edit tx: Tx, id: Int) -> Preferences {
  rows = access.preferences_of(user, id)
  _ = members.find(edit tx, id)
  Preferences {
    committee_ids: tx.all<CommitteeId>("select committee_id from {rows} order by rank"),
  }
}

fn set_preferences(user: User, edit tx: Tx, id: Int, new: Preferences) {
  rows = access.preferences_of(user, id)
  member_id = members.find(edit tx, id)
  committees.require_known(edit tx, new.committee_ids)
  if Set.of(new.committee_ids).size < new.committee_ids.size {
    fail error.bad_request("A committee is listed twice.", code: "repeated_committee")
  }

  listed = List.filled_by(new.committee_ids.size, at => {
    Preference { member_id, committee_id: new.committee_ids[at], rank: at + 1 }
  })

  // After the delete, a row can only conflict with a list that's saved at the same moment. With
  // `on_conflict`, Postgres then has this transaction run again, since it's serializable, so no row
  // is skipped. Without that, it may refuse the row as a duplicate.
  tx.execute("delete from {rows} where member_id = {member_id}")
  _ = tx.insert_all(rows, listed, on_conflict: "do nothing")
}

pub fn load_all(staff: Staff, edit tx: Tx) -> List<Preference> {
  tx.all<Preference>("select * from {access.all_preferences(staff)}")
}
