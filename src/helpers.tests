import scan
import ./queries { Query }

pub fn query(text: Str) -> Query {
  var input = scan.new(text)
  queries.parse(edit input)
}
