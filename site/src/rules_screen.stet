// The list of rules.
import ../../src/rules
import ./layout { Heading, Shell }

view RulesScreen() at "/" in Shell {
  live all_rules = await Server.rules.list()

  <main class="flow">
    <Heading title="Word list" about="What we avoid, what we write in its place, and why."/>
    <ul class="list">
      for rule in @all_rules { <li>"{rule.advice.avoid} → {rule.advice.prefer}"</li> }
    </ul>
  </main>
}
