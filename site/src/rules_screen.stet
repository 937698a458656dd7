// The list of rules.
import ../../src/rules
import ./layout { Layout }

view RulesScreen() at "/" in Layout {
  live all_rules = await Server.rules.list()

  <header>
    <h1>"Word list"</h1>
    <button on.click={Server.sign_out("/")}>"Sign out"</button>
  </header>
  <ul class="list">
    for rule in @all_rules { <li>"{rule.advice.avoid} → {rule.advice.prefer}"</li> }
  </ul>
}
