// Gives the page what it needs to check a draft. The draft itself never comes here.
import server/backend { User }
import ../share/word_list { WordList }
import ./access
import ./state { State }

export query current_list(_: User, db: State) -> WordList {
  // Whoever asks, and whatever has been proposed, it's just the saved rules and exceptions.
  claim succeeds and access.is_saved_list(db, result)

  access.current_list(db)
}
