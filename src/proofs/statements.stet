// The lemmas which show that a walk of one artisan's entries adds up to what the whole history
// says.
part of statements

// What these rows of the history add to a figure.
spec fn in_rows(
  history: History,
  rows: SpecMap<(Text, Text), Event>,
  scope: Scope,
  column: Column,
) -> Int {
  history.entries().sum(((id, event)) => if rows.has(id) { share(event, scope, column) } else { 0 })
}

proof fn others_add_nothing(history: History, rows: SpecMap<(Text, Text), Event>, scope: Scope) {
  require every (id, event) in history.entries() {
    if event.artisan == scope.artisan and event.entry is not none { rows.has(id) }
  }

  claim every column: Column {
    in_rows(history, rows, scope, column) == in_history(history, scope, column)
  }
}

proof fn one_row_less(
  history: History,
  rows: SpecMap<(Text, Text), Event>,
  rest: SpecMap<(Text, Text), Event>,
  id: (Text, Text),
  event: Event,
  scope: Scope,
) {
  require history.row(id) == event, rows.has(id)
  require every other: (Text, Text) { rest.has(other) == (rows.has(other) and other != id) }
  claim every column: Column {
    in_rows(history, rows, scope, column)
      == in_rows(history, rest, scope, column) + share(event, scope, column)
  }
}
