// The whip adds accounts for the office.
import json { Json }
import sql { Row }
import server/db { Tx }
import server/http { Created }
import server/row
import server/verbs { Verbs }
import ./access { Whip }

pub fn add_routes(edit router: http.Router<Text>) { router.change("POST /accounts", add_account) }

pub type Name = Text where it.char_count() <= 200 and not it.is_blank()
pub data Added is Json, Row { id: Int }

type OfficeRole = staff | whip
OfficeRole is Row

data NewAccount is Json { name: Name, role: OfficeRole }

fn add_account(whip: Whip, edit tx: Tx, new: NewAccount) -> Created<Added> {
  Created(row.required(tx.execute_one<Added>("""
    insert into {access.accounts(whip)} (name, role) values ({new.name}, {new.role}) returning id
    """)))
}
