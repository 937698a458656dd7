import test_tabs { css }
import server/scenarios { TestClient, wait }
import ./account { joined, signed_in }
import ./checking
import ./main { play }
import ./rules { add_rule }

with scenarios

pub fn approved_phrases(reader: TestClient) -> List<Text> {
  reader.send(Server.checking.current_list()).exceptions.map(exception => Text(exception.phrase))
}

test "only an editor adds or removes an exception, and no phrase is there twice" {
  play(() => {
    (editor, writer) = (signed_in("admin"), joined("wren"))
    expect writer.send(Server.exceptions.add("Chairman Mao")) fails e and e.kind is :forbidden
    editor.send(Server.exceptions.add(" Chairman\n\nMao"))
    expect editor.send(Server.exceptions.add("CHAIRMAN MAO")) fails e
      and e.message == "That phrase is already an exception."

    seen = Seen.of(writer.send(Server.checking.current_list()).exceptions[0])
    expect writer.send(Server.exceptions.remove(seen)) fails e and e.kind is :forbidden
    expect approved_phrases(writer) == ["Chairman Mao"]
  })
}

test "a late Remove doesn't take away an exception that has been approved again since" {
  play(() => {
    editor = signed_in("admin")
    editor.send(Server.exceptions.add("Chairman Mao"))
    seen = Seen.of(editor.send(Server.checking.current_list()).exceptions[0])
    editor.send(Server.exceptions.remove(seen))
    wait(1m)
    editor.send(Server.exceptions.add("Chairman Mao"))
    expect editor.send(Server.exceptions.remove(seen)) fails e and e.code == "changed_elsewhere"
  })
}

test "each exception is listed with the rules that it holds off" with test_tabs {
  play(() => {
    editor = signed_in("admin")
    _ = (add_rule(editor, "manpower", "staff"), add_rule(editor, "chairman", "chair"))
    tab = editor.open_tab("/exceptions")
    expect tab.is_visible("There are no exceptions yet")
    for phrase in ["Manpower Group", "Acme"] {
      tab.type("Phrase to protect", phrase)
      tab.click("Add exception")
    }

    expect tab.texts(css("td .wording")) == ["Acme", "Manpower Group"]
    expect tab.texts(css("td .held-off")) == ["No rule at present", "manpower"]
    tab.click("Remove Acme")
    tab.click("Remove exception")

    writers_tab = joined("wren").open_tab("/exceptions")
    expect writers_tab.texts(css("td .wording")) == ["Manpower Group"]
    expect not writers_tab.is_visible(each("Add exception", "Remove Manpower Group"))
  })
}
