// Gathers the rows of the records by visitor. A row that went astray would give too many days.
import ./names
import ./old_counter { Crossing }

pub data Visitor { name: Text, crossings: List<Crossing> = [] }

pub fn Visitor.is_named(self, name: Str) -> Bool { names.key(@name) == names.key(name) }

// Rows with the same key are one visitor's. A first-time visitor's row has no crossing.
pub type Row { pub readonly name: Text, pub readonly key: Text, pub readonly crossing: Crossing? }

pub fn Row.new(name: Str, crossing: Crossing?) -> Row {
  claim result.name == name and result.key == names.key(name) and result.crossing == crossing

  Row { name, key: names.key(name), crossing }
}

spec fn crossings_of(rows: [Row], key: Str) -> [Crossing] {
  rows.filter_map(row => if row.key == key { row.crossing } else { none })
}

pub type Roster { pub readonly by_key: Map<Text, Visitor>, pub readonly rows: ProofOnly<List<Row>> }
  // No row is left without a visitor, and no visitor is made up.
  claim every row in @rows { @by_key.has(row.key) }
  claim every key, visitor in @by_key {
    any row in @rows { row.key == key and row.name == visitor.name }
  }

  // A visitor has the crossings of their own rows, each once and in order, and nobody else's.
  claim every key, visitor in @by_key { visitor.crossings == crossings_of(@rows, key) }

pub fn Roster.new() -> Roster {
  claim result.rows.is_empty()

  Roster { by_key: Map(), rows: proof_only([]) }
}

pub fn Roster.add(edit self, row: Row) {
  claim @rows == old @rows + [row]

  edit visitor = @by_key.get_or_insert(row.key, Visitor { name: row.name })
  if row.crossing is some(crossing) { visitor.crossings.push(crossing) }
  @rows = proof_only(@rows + [row])
}
