// Short ways to write profiles in the tests.
import ../rules/rows { Finding, Row }
import ./profile { Profile }

pub fn planned(line: Int, name: Str, address: Str = "1 Elm St") -> Profile {
  Profile(Row { id: "P{line}", name, address, finding: :promised(100) })
}

pub fn surveyed(
  line: Int,
  name: Str,
  address: Str = "1 Elm St",
  finding: Finding = :counted(80),
) -> Profile {
  Profile(Row { id: "S{line}", name, address, finding })
}
