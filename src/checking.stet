// Gives the page what it needs to check a draft. The draft itself never comes here.
import server/backend { User }
import ../share/word_list { WordList }
import ./access
import ./state { State }

export query current_list(user: User, db: State) -> WordList {
  WordList { rules: access.rules(db, user), exceptions: access.exceptions(db, user) }
}
