// What needs an editor's attention.
import server/backend { Staff }
import ../share/conflicts { Conflicts }
import ./access
import ./state { State }

export query rule_conflicts(_: Staff, db: State) -> Conflicts {
  claim succeeds and result == conflicts.find(access.current_list(db))

  conflicts.find(access.current_list(db))
}

pub data Counts { proposals: Int, conflicts: Int }

export query counts(editor: Staff, db: State) -> Counts {
  spec found = conflicts.find(access.current_list(db))
  claim if succeeds {
    result.conflicts == Set.of(found.trips.map(it => it.rule.id)).size + found.blocked.size
  }

  Counts {
    proposals: access.waiting_proposals(db, editor).size,
    conflicts: conflicts.find(access.current_list(db)).count(),
  }
}
