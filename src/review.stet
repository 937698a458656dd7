// What needs an editor's attention.
import server/backend { Staff }
import ../share/conflicts { Conflicts }
import ./access
import ./state { State }

export query rule_conflicts(_: Staff, db: State) -> Conflicts {
  conflicts.find(access.current_list(db))
}

pub data Counts { proposals: Int, conflicts: Int }

export query counts(editor: Staff, db: State) -> Counts {
  Counts {
    proposals: access.waiting_proposals(db, editor).size,
    conflicts: conflicts.find(access.current_list(db)).count(),
  }
}
