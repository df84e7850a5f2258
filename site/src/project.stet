// Everything that's saved: the two lists as they were pasted, and what has been decided.
import json { Json }
import ./reading/paste { Unreadable, read_list }
import ./rules/ledger { Ledger }
import ./rules/rows { Row }

pub data Lists { county: Text, plan: Text, survey: Text }
pub Lists is Json

pub fn Lists.rows(self) -> List<Row> fails Unreadable {
  read_list(:plan, @plan).rows + read_list(:survey, @survey).rows
}

pub data Project { lists: Lists, ledger: Ledger }
pub Project is Json
